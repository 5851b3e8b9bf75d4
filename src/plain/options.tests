// What the options do to a call path, as README.md describes them.
import ./call_paths { is_in_name }

pub data Options {
  renames: List<(Text, Text)> = [],
  patterns: List<Text> = [],  // To skip.
  only: List<Text> = [],
  last: Int? = none,
}

pub fn Options.rewritten(self, path: Str) -> Text {
  var frames = path.split(';').map(frame => @renamed(frame))
  for pattern in @patterns { frames.retain(frame => not matches(pattern, frame)) }
  if frames.is_empty() { "(skipped)" } else { frames.join(";") }
}

pub fn Options.chooses(self, path: Str) -> Bool {
  @only.is_empty() or @only.any(pattern => path.split(';').any(frame => matches(pattern, frame)))
}

pub fn Options.printed(self, path: Str) -> Text {
  frames = path.split(';').list()
  frames.last_items(@last else frames.size).join(";")
}

fn matches(pattern: [u8], text: [u8]) -> Bool {
  first = pattern.first() else return text.is_empty()
  if first != '*' {
    return text.first() == first and matches(pattern[1..], text[1..])
  }

  matches(pattern[1..], text) or (not text.is_empty() and matches(pattern, text[1..]))
}

// Cuts the frame into names and what's between them.
fn Options.renamed(self, frame: Str) -> Text {
  var result = ""
  for chars in frame.char_list().chunks_by(char => is_in_name(char)) {
    word = chars.map(char => "{char}").join("")
    result.add(@renames.first_where(rename => rename.0 == word)?.1 else word)
  }

  result
}
