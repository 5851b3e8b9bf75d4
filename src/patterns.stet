// A pattern matches a frame in full. `*` stands for any text, and every other character for itself.
import glob

pub type Patterns { wildcards: List<Text> }  // As glob spells them.

const paths_per_part = 16_384

pub const no_patterns = Patterns { wildcards: [] }

// Returns none if one of them is empty or holds a semicolon.
pub fn Patterns.parse(texts: [Text]) -> Patterns? {
  if texts.any(text => text.is_empty() or text.has(';')) { return none }
  Patterns { wildcards: texts.map(text => as_wildcard(text)) }
}

// Only `*` is special in a pattern, but glob has two more.
fn as_wildcard(pattern: Str) -> Text { pattern.replace(`\`, `\\`).replace("?", `\?`) }

pub fn Patterns.is_empty(self) -> Bool { @wildcards.is_empty() }

// Whether any of them does.
pub fn Patterns.matches(self, frame: Str) -> Bool {
  @wildcards.any(wildcard => glob.matches_wildcard(wildcard, frame))
}

pub spec fn Patterns.match_a_frame(self, path: Str) -> Bool {
  opaque

  any frame in path.split(';').remaining() { @matches(frame) }
}

// Returns, for each call path, whether one of its frames matches.
pub fn Patterns.match_paths(self, paths: [Text]) -> List<Bool> {
  claim result.size == paths.size and every at, path in paths { result[at] == @match_a_frame(path) }

  var found = List.filled(paths.size, false)
  found.parallel_chunks(paths_per_part, (first, edit part) => {
    var known = Map<Text, Bool>()  // Many call paths share a frame, so each is tried just once.
    for at in 0..part.size { part[at] = @matches_path(paths[first + at], edit known) }
  })

  found
}

fn Patterns.matches_path(self, path: Str, edit known: Map<Text, Bool>) -> Bool {
  proved require every frame, answer in known { answer == @matches(frame) }
  claim every frame, answer in known { answer == @matches(frame) }
  claim result == @match_a_frame(path)

  for frame in path.split(';') {
    if known.get_or_insert_by(frame, () => @matches(frame)) { return true }
  }

  false
}
