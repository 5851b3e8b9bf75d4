import ./helpers { parse_text }
import ./jobs { job_traces }
import ./path_changes { compare_paths }
import ./plain/landmarks as plain_landmarks
import ./plain/program as plain
import ./plain/trace as plain_trace

fn expect_plain_signatures(old_text: Str, new_text: Str) {
  matching = Matching(parse_text(old_text), parse_text(new_text))
  var plain_before = plain.read_trace(old_text), plain_after = plain.read_trace(new_text)
  plain_trace.share_paths(edit plain_before, edit plain_after)
  landmarks = Landmarks(matching, compare_paths(matching))
  expected = plain_landmarks.Landmarks(plain_before, plain_after)
  (old_counts, new_counts) = (matching.before.block_counts(), matching.after.block_counts())
  for block in plain_before.blocks + plain_after.blocks {
    if old_counts[block.path] > 0 and new_counts[block.path] > 0 {
      expect landmarks.signature(block.path, block.size) == expected.signature(block)
    }
  }
}

test "a job's signatures are the plain version's" (seed: u32) {
  (before, after) = job_traces(seed, 60)
  expect_plain_signatures(before, after)
}

fn one_path(sizes: [Int]) -> Text {
  List.filled_by(sizes.size, id => "alloc t {id + 1} {sizes[id]} a\n").join("")
}

test "sizes on either side of the table's end are told apart" {
  sizes = [1, 63, 64, 5000, 65_534, 65_535, 65_536, 1 << 40].list()
  (first, second) = (sizes[each(0..8)], sizes[each(0..8)])
  expect_plain_signatures(one_path(sizes), one_path(sizes + [first, second]))
  expect_plain_signatures(one_path(sizes + [first]), one_path(sizes + [second]))
}
