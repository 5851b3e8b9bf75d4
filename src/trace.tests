import ./helpers { Step, parse_text, trace_text }

fn path_names(trace: Trace) -> List<Text> {
  List.filled_by(trace.block_count(), id => trace.paths[trace.path(id)])
}

test "sharing the paths leaves each block with its own" (first: List<Step>, second: List<Step>) {
  var before = parse_text(trace_text(first)), after = parse_text(trace_text(second))
  names = (path_names(before), path_names(after))
  share_paths(edit before, edit after)
  expect (path_names(before), path_names(after)) == names
  expect before.paths == after.paths and Set.of(before.paths).size == before.paths.size
}
