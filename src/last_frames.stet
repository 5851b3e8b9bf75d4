// For --last, this cuts call paths to their last frames, and adds up the lines that are then alike.
// The blocks have already been matched by their whole call paths.
import ./account { Cause, Entry }

pub type FrameCount = Int where it >= 1, "has to be at least 1"

// Cuts a call path to its last `count` frames, if there's a count.
pub fn last_frames(path: Str, count: FrameCount?) -> Str {
  var callers = path
  for _ in 0..(count else return path) {
    callers = callers[..callers.bytes.find_last(';') else return path]
  }

  path[callers.size + 1..]
}

// The bytes that are listed under one word, such as "larger" or "smaller".
pub spec fn word_total(entries: [Entry], cause: Cause, is_gain: Bool) -> Int {
  entries.sum(entry => if entry.cause == cause and entry.is_gain() == is_gain {
    entry.bytes
  } else {
    0
  })
}

// Makes one line of those that have the same word for their cause and the same text in `paths`,
// which is indexed by PathId. The entries have to be ranked, since the first gives the example.
pub fn add_up(entries: [Entry], paths: [Str]) -> List<Entry> {
  // No byte is lost, or moves to another cause.
  claim result.sum(line => line.bytes) == entries.sum(entry => entry.bytes)
  claim every cause: Cause {
    every is_gain: Bool {
      word_total(result, cause, is_gain) == word_total(entries, cause, is_gain)
    }
  }

  // They're ranked by the size of their effect.
  claim every at, line in result {
    every earlier in 0..at { result[earlier].bytes.abs() >= line.bytes.abs() }
  }

  var lines = Map<(Str, Cause, Bool), Entry>()
  for done, entry in entries {
    invariant every key, line in lines { key.1 == line.cause and key.2 == line.is_gain() }
    invariant every cause: Cause {
      every is_gain: Bool {
        word_total(lines.values(), cause, is_gain) == word_total(entries[..done], cause, is_gain)
      }
    }

    key = (paths[entry.path], entry.cause, entry.is_gain())
    if edit lines.get(key) is some(line) { line.join(entry) } else { lines[key] = entry }
  }

  var ranked = lines.values()
  ranked.sort_by(line => (line.rank(), paths[line.path], Int(line.cause), not line.is_gain()))
  ranked
}
