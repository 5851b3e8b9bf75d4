import ./helpers { sketch }

test "a block is live at the point where it's freed, and not at the one where it's allocated" {
  usage = sketch("a5 b7 -a c4 -b -c d12 e0").usage
  expect usage.freed == [2, 3, 3, never_freed, never_freed]
  expect usage.peak == 2 and usage.peak_bytes == 12
}

test "a peak and a life can span batches" {
  var usage = Usage()
  expect usage.follow([batch.alloc, batch.alloc], [0, 1], [70_000, 1]) == 2
  expect usage.follow([batch.free, batch.release, batch.alloc], [no_block, 1, 2], [2]) == 3
  expect usage.follow([batch.free], [0], []) == 1
  expect usage.freed == [3, 2, never_freed] and usage.peak == 3 and usage.peak_bytes == 70_002
}

test "it stops at the allocation that's too much" {
  var usage = Usage()
  expect usage.follow([batch.alloc; 3], [0, 1, 2], [Int.max_value() - 1, 1, 1]) == 2
  expect usage.peak_bytes == Int.max_value()
}
