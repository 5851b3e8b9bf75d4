// Splits the change in peak use into its causes.
//
// Each byte at one build's peak is either something that the other build wouldn't have held, or is
// common to both. The first kind is a gain at the new peak, and a loss at the old one. If the peaks
// fall at different points of the job, their common bytes differ too, and that's put down to
// timing.
import ./matching { Matching }
import ./tally { Example, Excess, Tallies }
import ./trace { PathId }

pub table Cause | gain: Str       | loss: Str {
  presence      | "new"           | "gone"
  frequency     | "more frequent" | "less frequent"
  size          | "larger"        | "smaller"
  lifetime      | "freed later"   | "freed earlier"
  timing        | "timing"        | "timing"
}

pub data Entry {
  cause: Cause,
  path: PathId,                // For timing, this is just the path that contributes most.
  bytes: Int,                  // The effect on the peak.
  gain: Excess = Excess {},    // In the new build.
  loss: Excess = Excess {},    // In the old one.
  sizes: (Int, Int) = (0, 0),  // For a change in size, an example's in the old build and the new.
}

pub fn Entry.is_gain(self) -> Bool {
  if @bytes == 0 { @gain.blocks >= @loss.blocks } else { @bytes > 0 }
}

pub fn Entry.label(self) -> Str {
  if @is_gain() { @cause.gain } else { @cause.loss }
}

// Returns the changes, with those that affect the peak most coming first.
pub fn explain(matching: Matching) -> List<Entry> {
  // The gains and losses add up exactly to the difference between the two peaks.
  claim result.sum(entry => entry.bytes)
    == matching.after.usage.peak_bytes - matching.before.usage.peak_bytes

  tallies = tally.tally_paths(matching)
  var entries = changes(matching, tallies)
  rest = matching.after.usage.peak_bytes
    - matching.before.usage.peak_bytes
    - entries.sum(entry => entry.bytes)
  if rest != 0 {
    entries.push(Entry { cause: :timing, path: most_shifted(tallies, rest.sign()), bytes: rest })
  }

  entries.sort_by(
    entry => (
      -entry.bytes.abs(),
      -entry.bytes,
      -(Int(entry.gain.blocks) + entry.loss.blocks),
      entry.path,
    )
  )

  entries
}

fn changes(matching: Matching, tallies: Tallies) -> List<Entry> {
  var entries = List<Entry>()
  for path, count in matching.after.block_counts() {
    (gain, loss) = (tallies.gains[path], tallies.losses[path])
    count_cause: Cause = if gain.unmatched.blocks == count { :presence } else { :frequency }
    if change(count_cause, path, gain.unmatched, loss.unmatched) is some(entry) {
      entries.push(entry)
    }

    if change(:size, path, gain.larger, loss.larger) is some(entry) {
      sizes = example_sizes(matching, entry.is_gain(), gain.example, loss.example)
      entries.push(Entry { ..entry, sizes })
    }

    if change(:lifetime, path, gain.longer_lived, loss.longer_lived) is some(entry) {
      entries.push(entry)
    }
  }

  entries
}

fn change(cause: Cause, path: Int, gain: Excess, loss: Excess) -> Entry? {
  if gain.blocks == 0 and loss.blocks == 0 { return none }
  Entry { cause, path: PathId(path), bytes: gain.peak_bytes - loss.peak_bytes, gain, loss }
}

fn example_sizes(matching: Matching, is_gain: Bool, gain: Example, loss: Example) -> (Int, Int) {
  (before, after) = if is_gain { (gain.partner, gain.id) } else { (loss.id, loss.partner) }
  (matching.before.size(before), matching.after.size(after))
}

// Returns the call path whose unexplained bytes go furthest in the direction of `sign`.
fn most_shifted(tallies: Tallies, sign: Int) -> PathId {
  shifts = List.filled_by(tallies.growth.size, path => {
    tallies.growth[path]
      - (tallies.gains[path].explained_bytes() - tallies.losses[path].explained_bytes())
  })

  PathId(shifts.find_max_by(shift => shift * sign) else panic("some path holds the bytes"))
}
