// Rewrites call paths as the user asks, so that a change to the code's shape doesn't hide the
// changes to its blocks.
import ./call_paths { is_in_name }

pub table Misuse | message: LogLine {
  not_a_name     | "--rename takes OLD=NEW, and each is a name of letters, digits and _"
  old_twice      | "--rename can't have the same name as OLD twice"
  old_and_new    | "--rename can't have a name as both an OLD and a NEW"
}

pub type Rewrites { new_names: Map<Text, Text> = Map() }

pub const no_rewrites = Rewrites {}

pub fn Rewrites.new(renames: [(Text, Text)]) -> Rewrites {
  var new_names = Map<Text, Text>()
  for (old_name, new_name) in renames {
    if not (is_name(old_name) and is_name(new_name)) { fail Misuse.not_a_name }
    if new_names.put(old_name, new_name) is not none { fail Misuse.old_twice }
  }

  if new_names.any((_, new_name) => new_names.has(new_name)) { fail Misuse.old_and_new }
  Rewrites { new_names }
}

fn is_name(text: Str) -> Bool { not text.is_empty() and text.chars.all(is_in_name) }

// The call path's offsets and addresses have to be dealt with first.
pub fn Rewrites.apply(self, take path: Text) -> Text {
  if @new_names.is_empty() { path } else { @renamed(path) }
}

fn Rewrites.renamed(self, text: Str) -> Text {
  var result = "", start: Size = 0, end: Size = 0  // The name so far is in `start..end`.
  for char in text.chars {
    if not is_in_name(char) {
      result.add(@new_name(text[start..end]))
      result.push_char(char)
      start = end + char.utf8_size()
    }

    end += char.utf8_size()
  }

  result + @new_name(text[start..])
}

fn Rewrites.new_name(self, name: Str) -> Str { @new_names.get(name) else name }
