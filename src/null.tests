// Address 0 is null, and never holds a block.
import ./align { align }
import ./helpers { parse_text }
import ./report { report }

fn report_on(before: Str, after: Str) -> Text {
  report(align(parse_text(before), parse_text(after)), 1000)
}

test "allocations that failed are only counted" {
  before = "alloc t 10 40 main;load\nalloc t 20 8 main;save\n"
  after = """
    alloc t 10 40 main;load
    alloc u 0 1000000000 main;cache
    realloc t 10 (nil) 5000 main;load
    free t 99
    alloc t 20 8 main;save

    """
  expect report_on(before, after) == """
    Before: 2 blocks on 1 thread, with a peak of 48 bytes in main;save
    After: 2 blocks on 1 thread, with a peak of 48 bytes in main;save
      Ignored 1 free where there was no block.
      Ignored 2 allocations that failed.

    No change.

    """
}

test "a realloc to null and no bytes is a free" {
  before = "alloc t 10 5 a\nfree t 10\nalloc t 10 7 a\nfree t 10\n"
  after = """
    realloc t (nil) 10 5 a
    realloc t 10 0 0 a
    alloc t 10 7 a
    realloc t 10 (nil) 0 a
    free t (nil)

    """
  expect report_on(before, after) == """
    Before: 2 blocks on 1 thread, with a peak of 7 bytes in a
    After: 2 blocks on 1 thread, with a peak of 7 bytes in a

    No change.

    """
}
