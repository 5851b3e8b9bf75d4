// How each call path changed between the traces, and so how far sizes decide its partners.
//
// Order alone pairs the wrong blocks when threads race, or when one is inserted among others. So
// there, a size that a call path asks for equally often in both traces is a landmark, and blocks
// with the same landmarks are paired first. But if many blocks were resized, equal sizes may be
// chance.
import ./matching { Matching }
import ./size_changes { SizeChange, compare_sizes }

pub data PathChange {
  sizes: SizeChange,
  is_racing: Bool,       // Whether either trace has it on several threads.
  has_same_count: Bool,  // Of buffers.
}

// Returns one for each PathId.
pub fn compare_paths(matching: Matching) -> List<PathChange> {
  (old_counts, new_counts) = (matching.before.buffer_counts(), matching.after.buffer_counts())
  racing = matching.racing_paths()
  var changes = List<PathChange>()
  for path, sizes in take compare_sizes(matching.before, matching.after) {
    has_same_count = old_counts[path] == new_counts[path]
    changes.push(PathChange { sizes, is_racing: racing.has(path), has_same_count })
  }

  changes
}

// What decides the partners of a call path's buffers, and whether landmarks help to tell apart its
// buffers and the steps of each.
pub table MatchedBy | marks_buffers: Bool | marks_steps: Bool {
  // Their order alone, whatever the rounds say.
  order             | false               | false
  // Their sizes, which have to be the same, whatever the rounds say.
  exact_sizes       | true                | true
  // The rounds, unless they pair buffers whose landmarks differ.
  checked_landmarks | true                | true
  // The rounds, which landmarks help to pair.
  landmarks         | true                | true
  // The rounds. Landmarks only find a buffer's extra steps, since a change of steps could make one
  // buffer look like another.
  step_landmarks    | false               | true
  // The rounds, with no help from sizes.
  rounds            | false               | false
}

pub inline fn PathChange.matched_by(self) -> MatchedBy {
  matched_by(@sizes, @is_racing, @has_same_count)
}

// This alone says when sizes decide. Where one thread starts as many buffers in both traces, none
// can have raced or been inserted, so they never do.
inline table matched_by(sizes: SizeChange, is_racing: Bool, has_same_count: Bool) -> MatchedBy {
  :same                 | false | true  => :order
  :some_sizes(_)        | false | true  => :step_landmarks
  _                     | false | true  => :rounds
  :same or :reordered   | true  | true  => :exact_sizes
  :same or :reordered   | true  | false => :landmarks
  :same or :reordered   | false | false => :rounds
  :some_sizes(_)        | _     | _     => :landmarks
  :few_resized(_)       | _     | _     => :checked_landmarks
  :resized or :unshared | _     | _     => :rounds
}
