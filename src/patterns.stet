// A pattern matches a frame in full. `*` stands for any text, and every other character for itself.
import glob

pub type Patterns { wildcards: List<Text> }  // As glob spells them.

pub const no_patterns = Patterns { wildcards: [] }

// Returns none if one of them is empty or holds a semicolon.
pub fn Patterns.parse(texts: [Text]) -> Patterns? {
  if texts.any(text => text.is_empty() or text.has(';')) { return none }
  Patterns { wildcards: texts.map(text => as_wildcard(text)) }
}

// Only `*` is special in a pattern, but glob has two more.
fn as_wildcard(pattern: Str) -> Text { pattern.replace(`\`, `\\`).replace("?", `\?`) }

pub fn Patterns.is_empty(self) -> Bool { @wildcards.is_empty() }

// Whether any of them does.
pub fn Patterns.matches(self, frame: Str) -> Bool {
  @wildcards.any(wildcard => glob.matches_wildcard(wildcard, frame))
}
