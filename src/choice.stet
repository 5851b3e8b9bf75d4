// For --only, this chooses the lines of the account that are about one part of the program.
import ./account { Entry }
import ./patterns { Patterns }

pub spec fn is_chosen(entry: Entry, paths: [Text], only: Patterns) -> Bool {
  only.is_empty()
    or entry.cause is :timing
    or (paths.get(entry.path) is some(path) and only.match_a_frame(path))
}

// Returns the entries that `only` chooses and those that it doesn't, each in the order that they
// were in. With no patterns, they're all chosen. `paths` has the whole call paths, by PathId.
pub fn split(
  take entries: List<Entry>,
  paths: [Text],
  only: Patterns,
) -> (List<Entry>, List<Entry>) {
  claim result.0 == entries.filter(entry => is_chosen(entry, paths, only))
  claim result.1 == entries.filter(entry => not is_chosen(entry, paths, only))

  if only.is_empty() { return (entries, []) }

  matches = only.match_paths(paths)
  var chosen = List<Entry>(), unchosen = List<Entry>()
  for entry in entries {
    // The timing line belongs to no one call path.
    if entry.cause is :timing or matches[entry.path] {
      chosen.push(entry)
    } else {
      unchosen.push(entry)
    }
  }

  (chosen, unchosen)
}
