// Where both builds peak at the same point of the job, a leak is never a matter of timing.
import ./helpers { table_of }

// Another thread logs after the sessions are opened, or before if they leak.
fn sessions(do_leak: Bool) -> Text {
  logs = "alloc b ffff 8 log\nfree b ffff\n".repeat(1000)
  opens = List.filled_by(1000, at => "alloc a {at + 1} {101 + at} session\n").join("")
  frees = List.filled_by(1000, at => "free a {at + 1}\n").join("")
  (if do_leak { logs + opens } else { opens + logs + frees }) + "alloc b ffff 5000000 summary\n"
}

test "a leak is freed later, even if its thread runs later" {
  ending = each("", "free b ffff\nalloc b ffff 8 bye\n")
  (before, after) = (sessions(false) + ending, sessions(true) + ending)
  expect table_of(before, after) == """
       Bytes  Cause        At peak  In the whole run   Call path
    +600,500  freed later    1,000  1,000 freed later  session
    +600,500  in all
    """
  expect table_of(after, before) == """
       Bytes  Cause          At peak  In the whole run     Call path
    -600,500  freed earlier    1,000  1,000 freed earlier  session
    -600,500  in all
    """
}
