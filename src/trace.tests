import ./helpers { Event, parse_text, sketch, trace_text }

fn path_names(trace: Trace) -> List<Text> {
  List.filled_by(trace.block_count(), id => trace.paths[trace.path(id)])
}

test "sharing the paths leaves each block with its own" (first: List<Event>, second: List<Event>) {
  var before = parse_text(trace_text(first)), after = parse_text(trace_text(second))
  names = (path_names(before), path_names(after))
  share_paths(edit before, edit after)
  expect (path_names(before), path_names(after)) == names
  expect before.paths == after.paths and Set.of(before.paths).size == before.paths.size
}

test "a buffer is a block and the reallocs that follow from it at the same call path" {
  trace = parse_text("""
    alloc t 1 8 a+0x1
    alloc t 2 8 a
    free t 2
    realloc u 1 2 16 a+0x2
    realloc t 9 3 8 a
    realloc t 2 2 32 a
    realloc t 2 4 64 b
    realloc t 4 5 128 a

    """)
  var steps = List<BlockId>()
  trace.each_step(0, id => steps.push(id))
  expect steps == [0, 2, 4]
  expect trace.earlier_steps.list() == [0, 2] and trace.later_steps.list() == [2, 4]
}

test "the parts have each block once, in order" {
  trace = sketch("a1 a1 a1 a1 a1")
  expect trace.map_parts(2, (from, to) => (from, to)) == [(0, 2), (2, 4), (4, 5)]
  expect trace.map_parts(each(5, 6), (from, to) => (from, to)) == [(0, 5)]
  expect sketch("").map_parts(2, (from, to) => (from, to)).is_empty()
}
