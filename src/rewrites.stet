// Rewrites call paths as the user asks, so that a change to the code's shape doesn't hide the
// changes to its blocks.
import ./call_paths { is_in_name }
import ./patterns { Patterns, no_patterns }

pub table Misuse | message: LogLine {
  not_a_name     | "--rename takes OLD=NEW, and each is a name of letters, digits and _"
  old_twice      | "--rename can't have the same name as OLD twice"
  old_and_new    | "--rename can't have a name as both an OLD and a NEW"
  bad_pattern    | "--skip takes a pattern for one frame, so it can't be empty or hold a semicolon"
}

pub type Rewrites {
  new_names: Map<Text, Text> = Map(),
  skips: Patterns = no_patterns,

  // What `rewritten` has returned. Many call paths share a frame, and this saves trying every
  // pattern on it each time.
  known_frames: Map<Text, Text> = Map(),
}

pub const no_rewrites = Rewrites {}

pub fn Rewrites.new(renames: [(Text, Text)], patterns: [Text] = []) -> Rewrites {
  var new_names = Map<Text, Text>()
  for (old_name, new_name) in renames {
    if not (is_name(old_name) and is_name(new_name)) { fail Misuse.not_a_name }
    if new_names.put(old_name, new_name) is not none { fail Misuse.old_twice }
  }

  if new_names.any((_, new_name) => new_names.has(new_name)) { fail Misuse.old_and_new }
  Rewrites { new_names, skips: Patterns.parse(patterns) else fail Misuse.bad_pattern }
}

fn is_name(text: Str) -> Bool { not text.is_empty() and text.chars.all(is_in_name) }

// The call path's offsets and addresses have to be dealt with first.
pub fn Rewrites.apply(edit self, take path: Text) -> Text {
  if @new_names.is_empty() and @skips.is_empty() { return path }

  var result = ""
  for frame in path.split(';') {
    if @known_frames.get(frame) is some(known) {
      result.add(known)
    } else {
      rewritten = @rewritten(frame)
      result.add(rewritten)
      @known_frames[frame] = rewritten
    }
  }

  if result.pop() is none { "(skipped)" } else { result }
}

// Returns the frame with a semicolon after it, or nothing if it's skipped.
fn Rewrites.rewritten(self, frame: Str) -> Text {
  renamed = @renamed(frame)
  if @skips.matches(renamed) { "" } else { renamed + ";" }
}

fn Rewrites.renamed(self, text: Str) -> Text {
  var result = "", start: Size = 0, end: Size = 0  // The name so far is in `start..end`.
  for char in text.chars {
    if not is_in_name(char) {
      result.add(@new_name(text[start..end]))
      result.push_char(char)
      start = end + char.utf8_size()
    }

    end += char.utf8_size()
  }

  result + @new_name(text[start..])
}

fn Rewrites.new_name(self, name: Str) -> Str { @new_names.get(name) else name }
