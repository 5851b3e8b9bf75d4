// Splits the change in peak use into its causes.
//
// Each byte at one build's peak is either something that the other build wouldn't have held, or is
// common to both. The first kind is a gain at the new peak, and a loss at the old one. If the peaks
// fall at different points of the job, their common bytes differ too, and that's put down to
// timing.
import ./matching { Matching }
import ./shares { Share }
import ./tally { Example, Excess, Tallies }
import ./trace { PathId }

pub table Cause | gain: Str       | loss: Str {
  presence      | "new"           | "gone"
  frequency     | "more frequent" | "less frequent"
  size          | "larger"        | "smaller"
  lifetime      | "freed later"   | "freed earlier"
  timing        | "timing"        | "timing"
}

pub data Entry {
  cause: Cause,
  path: PathId,                 // For timing, this is just the path that contributes most.
  bytes: Int,                   // The effect on the peak.
  gain: Excess = Excess {},     // In the new build.
  loss: Excess = Excess {},     // In the old one.
  sizes: (Int, Int) = (0, 0),   // For a change in size, an example's in the old build and the new.
  counts: (Int, Int) = (0, 0),  // For a change in number, all the blocks in each build.
  path_count: Size = 1,         // How many call paths' lines it stands for. `path` is the first's.
}

pub fn Entry.is_gain(self) -> Bool {
  if @bytes == 0 { @gain.blocks >= @loss.blocks } else { @bytes > 0 }
}

pub fn Entry.label(self) -> Str {
  if @is_gain() { @cause.gain } else { @cause.loss }
}

// The lowest comes first, and ties are left to the call path.
pub fn Entry.rank(self) -> (Int, Int, Int) {
  (-@bytes.abs(), -@bytes, -(Int(@gain.blocks) + @loss.blocks))
}

pub fn Entry.join(edit self, other: Entry) {
  @bytes += other.bytes
  @gain.join(other.gain)
  @loss.join(other.loss)
  @counts = (@counts.0 + other.counts.0, @counts.1 + other.counts.1)
  @path_count += other.path_count
}

// The bytes of the entries that have a cause and a call path.
pub spec fn listed(entries: [Entry], cause: Cause, path: Int) -> Int {
  entries.sum(entry => if entry.cause == cause and entry.path == path { entry.bytes } else { 0 })
}

// Returns the changes, with those that affect the peak most coming first.
pub fn explain(matching: Matching) -> List<Entry> {
  // The gains and losses add up exactly to the difference between the bytes held at the two peaks.
  claim result.sum(entry => entry.bytes)
    == matching.after.usage.peak_bytes - matching.before.usage.peak_bytes

  // A call path's lines for the number and the size of its blocks have exactly those blocks' bytes,
  // so none of them can pass as timing.
  claim every path: PathId {
    listed(result, :presence, path) + listed(result, :frequency, path)
      == Share.unmatched(path).bytes(matching)
  }

  claim every path: PathId {
    listed(result, :size, path) == Share.resized(path).bytes(matching)
  }

  // They're ranked by the size of their effect.
  claim every at, entry in result {
    every earlier in 0..at { result[earlier].bytes.abs() >= entry.bytes.abs() }
  }

  var entries = changes(matching, tally.tally_paths(matching))
  proof shares.the_whole_is_the_difference(matching)
  entries.sort_by(entry => (entry.rank(), entry.path))
  entries
}

fn changes(matching: Matching, tallies: Tallies) -> List<Entry> {
  proved require tallies.gains.size == matching.after.paths.size

  // Each line has its own tally's bytes. None is worked out from the others.
  claim result.sum(entry => entry.bytes) == tallies.bytes(:whole)
  claim every path: PathId { lists_path(result, tallies, path) }

  var entries = List<Entry>()
  old_counts = matching.before.block_counts()
  for path, count in matching.after.block_counts() {
    invariant entries.sum(entry => entry.bytes)
      == tally.explained(tallies.gains[..path]) - tally.explained(tallies.losses[..path])
    invariant every other: PathId {
      if other < path { lists_path(entries, tallies, other) } else { is_unlisted(entries, other) }
    }

    (gain, loss) = (tallies.gains[path], tallies.losses[path])
    count_cause: Cause = if gain.unmatched.blocks == count { :presence } else { :frequency }
    var unmatched = change(count_cause, path, gain.unmatched, loss.unmatched)
    unmatched.counts = (old_counts[path], count)
    add_change(edit entries, unmatched)

    var resized = change(:size, path, gain.larger, loss.larger)
    if resized.is_change() {
      resized.sizes = example_sizes(matching, resized.is_gain(), gain.example, loss.example)
    }

    add_change(edit entries, resized)
    add_change(edit entries, change(:lifetime, path, gain.longer_lived, loss.longer_lived))
  }

  timing = tallies.timing.sum()
  if timing != 0 {
    add_change(edit entries, Entry {
      cause: :timing,
      path: most_shifted(tallies, timing.sign()),
      bytes: timing,
    })
  }

  entries
}

spec fn lists_path(entries: [Entry], tallies: Tallies, path: PathId) -> Bool {
  listed(entries, :presence, path) + listed(entries, :frequency, path)
      == tallies.bytes(:unmatched(path))
    and listed(entries, :size, path) == tallies.bytes(:resized(path))
    and listed(entries, :lifetime, path)
      == tallies.bytes(:common(path)) - (tallies.timing.get(path) else 0)
}

spec fn is_unlisted(entries: [Entry], path: PathId) -> Bool {
  listed(entries, :presence, path) == 0
    and listed(entries, :frequency, path) == 0
    and listed(entries, :size, path) == 0
    and listed(entries, :lifetime, path) == 0
}

fn change(cause: Cause, path: Int, gain: Excess, loss: Excess) -> Entry {
  Entry { cause, path: PathId(path), bytes: gain.peak_bytes - loss.peak_bytes, gain, loss }
}

fn Entry.is_change(self) -> Bool { @bytes != 0 or @gain.blocks > 0 or @loss.blocks > 0 }

fn add_change(edit entries: List<Entry>, entry: Entry) {
  claim entries.sum(each => each.bytes) == (old entries).sum(each => each.bytes) + entry.bytes
  claim every cause: Cause {
    every path: PathId {
      listed(entries, cause, path) - listed(old entries, cause, path)
        == if entry.cause == cause and entry.path == path { entry.bytes } else { 0 }
    }
  }

  if entry.is_change() { entries.push(entry) }
}

fn example_sizes(matching: Matching, is_gain: Bool, gain: Example, loss: Example) -> (Int, Int) {
  (before, after) = if is_gain { (gain.partner, gain.id) } else { (loss.id, loss.partner) }
  (matching.before.size(before), matching.after.size(after))
}

// Returns the call path whose unexplained bytes go furthest in the direction of `sign`.
fn most_shifted(tallies: Tallies, sign: Int) -> PathId {
  PathId(tallies.timing.find_max_by(shift => shift * sign) else panic("some path holds the bytes"))
}
