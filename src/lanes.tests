import ./helpers { sketch }

fn blocks_by_lane(events: Str, is_shared: [Bool]) -> List<List<BlockId>> {
  lanes = Lanes(sketch(events), is_shared)
  lanes.list.map(lane => {
    var blocks = [lane.outline[0].block].list()
    while lanes.next(blocks[blocks.size - 1]) != no_block {
      blocks.push(lanes.next(blocks[blocks.size - 1]))
    }

    expect blocks.size == lane.size
    blocks
  })
}

test "a thread is joined to one that began alike and has finished" {
  events = "@1 a1 @2 a1 @1 x1 @3 n1 @4 a1 @5 b1 @2 x1"
  expect blocks_by_lane(events, [true, true, false, true]) == [[0, 2, 4], [1, 6], [5]]
}

test "a lane is followed across any number of other blocks" {
  gap = each(254, 255, 256, 700)
  expect blocks_by_lane("a1 {"n1 ".repeat(gap - 1)} a1", [true, false]) == [[0, BlockId(gap)]]
}

test "a lane has only the first step of each buffer" {
  events = "@1 a1 @2 >a2 x1 >a3 a1 @1 >a2 @3 >a3 @1 x1"
  expect blocks_by_lane(events, [true, true]) == [[0, 7], [2, 4]]
}
