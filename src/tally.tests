import ./helpers { matching_of }
import ./jobs { job_traces }

test "the tallies are the same in any number of parts" (seed: u32, parts: u8) {
  (before, after) = job_traces(seed, 40)
  matching = matching_of(before, after)
  expect tally_in_parts(matching, 2 + Int(parts) % 15) == tally_paths(matching)
}
