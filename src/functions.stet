// Adds up the account by function, once the blocks have been matched by their whole call paths.
import ./account { Cause, Entry }

// Makes one line of those that have the same word for their cause and the same text in `paths`,
// which is indexed by PathId. The entries have to be ranked, since the first gives the example.
pub fn add_up(entries: [Entry], paths: [Str]) -> List<Entry> {
  var lines = Map<(Str, Cause, Bool), Entry>()
  for entry in entries {
    key = (paths[entry.path], entry.cause, entry.is_gain())
    if edit lines.get(key) is some(line) { line.join(entry) } else { lines[key] = entry }
  }

  var ranked = lines.values()
  ranked.sort_by(line => (line.rank(), paths[line.path], Int(line.cause), not line.is_gain()))
  ranked
}
