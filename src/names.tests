fn Names.found(edit self, name: [u8], is_long: Bool) -> u32 {
  text = concat([name, "what follows it in the text"])
  spans = [Span { start: 0, end: u16(name.size) }]
  var numbers = [u32(7)]
  if is_long {
    @find_long(text, spans, edit numbers)
  } else {
    @find_short(text, spans, edit numbers)
  }

  numbers[0]
}

test "names that differ in any one byte, or in size, get different numbers" {
  size = each(1, 7, 8, 9, 15, 16, 17, 63, 64, 65, 256, 257, 300)
  is_long = each(false, true)
  var names = Names()
  for is_known in [false, true, true] {
    for at in 0..size {
      var name = List.filled(size, u8(0))
      name[at] = 1
      expect names.found(name, is_long) == if is_known { u32(at) } else { unknown }
      expect names.found(concat([name, [0]]), is_long) == unknown
      expect names.add(name) == u32(at)
    }
  }

  expect names.found(List.filled(size, u8(0)), is_long) == unknown
}
