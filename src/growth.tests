// A buffer is compared with its counterpart, however many steps either took to grow.
import ./align { align }
import ./helpers { parse_text }
import ./report { report }

// Writes the lines that grow a buffer from `main;grow`. Each step moves it to the next address.
fn step_lines(sizes: [Int], address: Int) -> List<Text> {
  List.filled_by(sizes.size, step => {
    event = if step == 0 { "alloc t" } else { "realloc t {address + step - 1}" }
    "{event} {address + step} {sizes[step]} main;grow\n"
  })
}

// Grows the buffers one after another, and either keeps them all or frees each before the next.
fn grown(buffers: [List<Int>], are_freed: Bool = false) -> Text {
  var text = "", address = 1
  for sizes in buffers {
    text.add(step_lines(sizes, address).join(""))
    address += sizes.size
    if are_freed { text.add("free t {address - 1}\n") }
  }

  text
}

fn report_on(before: Str, after: Str) -> Text {
  report(align(parse_text(before), parse_text(after)), 20)
}

test "reserving room in a buffer makes it larger" {
  expect report_on(grown([[16, 32, 64]; 3]), grown([[100]; 3])) == """
    Before: 9 blocks on 1 thread, with a peak of 192 bytes in main;grow
    After: 3 blocks on 1 thread, with a peak of 300 bytes in main;grow

    Bytes  Cause          At peak  In the whole run                   Call path
     +108  larger               3  3 larger, such as 64 -> 100 bytes  main;grow
        0  less frequent        0  9 -> 3 blocks                      main;grow
     +108  in all

    """
}

test "more and larger steps make a buffer larger" {
  expect report_on(grown([[16, 32, 64]; 3]), grown([[24, 48, 96, 192]; 3])) == """
    Before: 9 blocks on 1 thread, with a peak of 192 bytes in main;grow
    After: 12 blocks on 1 thread, with a peak of 576 bytes in main;grow

    Bytes  Cause          At peak  In the whole run                   Call path
     +384  larger               3  9 larger, such as 64 -> 192 bytes  main;grow
        0  more frequent        0  9 -> 12 blocks                     main;grow
     +384  in all

    """
}

test "a buffer that's freed doesn't go on as the next one" {
  expect report_on(grown([[16, 32, 64]; 3], true), grown([[100]; 3], true)) == """
    Before: 9 blocks on 1 thread, with a peak of 64 bytes in main;grow
    After: 3 blocks on 1 thread, with a peak of 100 bytes in main;grow

    Bytes  Cause          At peak  In the whole run                   Call path
      +36  larger               1  3 larger, such as 64 -> 100 bytes  main;grow
        0  less frequent        0  9 -> 3 blocks                      main;grow
      +36  in all

    """
}

test "each buffer can take its own number of steps" {
  expect report_on(grown([[16, 32], [16], [16, 32, 64]]), grown([[40], [20], [24, 80]])) == """
    Before: 6 blocks on 1 thread, with a peak of 112 bytes in main;grow
    After: 4 blocks on 1 thread, with a peak of 140 bytes in main;grow

    Bytes  Cause          At peak  In the whole run                  Call path
      +28  larger               3  4 larger, such as 32 -> 40 bytes  main;grow
        0  less frequent        0  6 -> 4 blocks                     main;grow
      +28  in all

    """
}
