// What the options do to a call path, from the ticket's words.
import ./call_paths { is_in_name }

pub data Options { renames: List<(Text, Text)> = [] }

pub fn Options.rewritten(self, path: Str) -> Text {
  path.split(';').map(frame => @renamed(frame)).join(";")
}

// Cuts the frame into names and what's between them.
fn Options.renamed(self, frame: Str) -> Text {
  var result = ""
  for chars in frame.char_list().chunks_by(char => is_in_name(char)) {
    word = chars.map(char => "{char}").join("")
    result.add(@renames.first_where(rename => rename.0 == word)?.1 else word)
  }

  result
}
