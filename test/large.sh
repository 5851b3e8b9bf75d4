#!/bin/sh
# Runs $PROGRAM on millions of events. Work that grew with the number of pairs would never finish.
#
# Each function whose name starts with job_ is a job, which runs in an empty folder of its own. One
# that fails is named, and its files are left there. To run just some, name them:
#
#     cd tmp && PROGRAM=$PWD/allocdiff ../test/large.sh larger_batches late_leak
set -u
here=$(cd "$(dirname "$0")" && pwd)

# Prints the bytes and the cause of each line of the account, and fails if they don't add up.
account() {
  "$PROGRAM" "$@" > report
  tr -d , < report | awk -F '  +' '
    { sub(/^ +/, "") }
    $1 !~ /^[-+]?[0-9]+$/ { next }
    { print $1, $2 }
    $2 == "in all" { exit sum != $1 }
    { sum += $1 }
  '
}

# Expects the bytes and causes that are on standard input.
expect_account() {
  account "$@" > out
  diff - out
}

expect_no_change() {
  "$PROGRAM" "$@" | grep -qx 'No change.'
}

# All the cores reading parts of the files came to the last report, and so must one reading a pipe.
expect_same_from_pipe() {
  cat new | STET_CORES=1 "$PROGRAM" old /dev/stdin | diff report -
}

# Writes the donation site's trace, given its build and its number of workers.
donations() {
  awk -v build="$1" -v donations=250000 -v workers="$2" -f "$here/donations.awk"
}

# The two traces have 4.6 million events in all, and the new build has twice the threads.
job_donations() {
  donations old 4 > old
  donations new 8 > new
  expect_account old new <<END
+50000000 freed later
+24000000 more frequent
+8000000 larger
+6000000 new
+88000000 in all
END
  expect_same_from_pipe
}

# A wrapper and a new name hide those changes, until they're skipped and renamed.
job_skip_and_rename() {
  donations old 4 > old
  donations new 8 > new
  "$PROGRAM" old new > expected
  sed 's/serve;/serve;with_retry+0x5;/; s/receipt/make_receipt/' new > noisy
  "$PROGRAM" old noisy --frames | tail -n +4 > out
  diff - out <<END
Only before: receipt (250,000 blocks)
Only after: with_retry (2,250,000 blocks)
Only after: make_receipt (250,000 blocks)
Only after: score_fraud (250,000 blocks)
END
  "$PROGRAM" old noisy --skip 'with_*' --rename make_receipt=receipt | diff expected -
  cat noisy | "$PROGRAM" old /dev/stdin --skip 'with_*' --rename make_receipt=receipt | diff expected -

  # Only the lines under donate are listed, and the leak outside it still counts toward the total.
  expect_account old noisy --skip 'with_*' --rename make_receipt=receipt --only donate <<END
+24000000 more frequent
+8000000 larger
+6000000 new
+50000000 1 not chosen
+88000000 in all
END
}

# Of two bad lines that different cores may find, the first is named.
job_first_bad_line() {
  donations old 4 > old
  donations new 8 | sed '1234567s/^/x/; 1300000s/^/x/' > bad
  "$PROGRAM" old bad 2>&1 | grep -q 'bad:1234567: expected alloc'
}

job_same_build_on_other_threads() {
  donations old 4 > old
  donations old 7 > new
  expect_no_change old new
}

buffers() {
  awk -v requests=200000 -v doublings="$1" -v seed="$2" -f "$here/buffers.awk"
}

# Each of 200,000 buffers is reallocated twice more, from 32 bytes to 128, so each shows as larger.
job_more_steps() {
  buffers 1 1 > old
  buffers 3 2 > new
  expect_account old new <<END
+19200000 larger
0 more frequent
+19200000 in all
END
  grep -q '^Before: 600,000 blocks on 3 threads, with a peak of 6,400,000 bytes in ?;grow$' report
  grep -q '^After: 1,000,000 blocks on 3 threads, with a peak of 25,600,000 bytes in ?;grow$' report
  test "$(grep -c 'Ignored 200,000 frees' report)" = 2
  expect_same_from_pipe
  expect_account new old <<END
-19200000 smaller
0 less frequent
-19200000 in all
END
}

job_same_buffers_at_other_addresses() {
  buffers 3 3 > old
  buffers 3 2 > new
  expect_no_change old new
}

# Grows some buffers back to back, each through the given sizes.
back_to_back() {
  awk -v buffers="$1" -v sizes="$2" 'BEGIN {
    steps = split(sizes, size)
    for (buffer = 1; buffer <= buffers; buffer++) {
      printf "alloc t %x %d grow\n", buffer, size[1]
      for (step = 2; step <= steps; step++) printf "realloc t %x %x %d grow\n", buffer, buffer, size[step]
    }
  }'
}

job_reserved_room() {
  back_to_back 500000 '16 32 64' > old
  back_to_back 500000 100 > new
  expect_account old new <<END
+18000000 larger
0 less frequent
+18000000 in all
END
}

one_buffer() {
  awk -v step="$1" 'BEGIN {
    for (size = step; size <= 3000000; size += step) printf "realloc t %d 1 %d grow\n", (size > step), size
  }'
}

job_million_steps() {
  one_buffer 3 > old
  one_buffer 6 > new
  expect_account old new <<END
0 less frequent
0 in all
END
}

shuffled() {
  awk -v stride="$1" 'BEGIN {
    for (block = 1; block < 1000003; block++) {
      printf "alloc t%d %x %d row\n", block % 3, block, block * stride % 1000003
    }
  }'
}

# A million blocks of different sizes come in another order, on three threads. With so many, some
# sizes are bound to share a 32-bit hash.
job_shuffled_sizes() {
  shuffled 1 > old
  shuffled 7919 > new
  expect_no_change old new
}

# Reads a million rows of different sizes, and frees them after each batch.
batches() {
  awk -v size="$1" 'BEGIN {
    for (row = 0; row < 1000000; row++) {
      if (row % size == 0) print "alloc t 1 64 batch\nfree t 1"
      printf "alloc t %x %d row\n", row % size + 2, 100 + row * 7919 % 1000003
      if (row % size == size - 1) for (k = 0; k < size; k++) printf "free t %x\n", k + 2
    }
  }'
}

job_larger_batches() {
  batches 10 > old
  batches 100 > new
  account old new > out
  grep -q ' 900,000 freed later  *row$' report
  test "$(grep -cE 'larger|smaller|earlier' report)" = 0
}

# Keeps a million bodies of different sizes. The new build has one more, and one that's larger.
bodies() {
  awk -v is_new="$1" 'BEGIN {
    if (is_new) print "alloc t ffffff 50 body"
    for (body = 1; body <= 1000000; body++) {
      printf "alloc t %x %d body\n", body, 100 + 2 * (body * 7919 % 1000003) + (is_new && body == 1000000)
    }
  }'
}

job_extra_request_and_byte() {
  bodies 0 > old
  bodies 1 > new
  expect_account old new <<END
+50 more frequent
+1 larger
+51 in all
END
  grep -q ' 1 larger, such as' report
}

sessions() {
  awk -v do_leak="$1" '
    function logs() { for (k = 0; k < 500000; k++) print "alloc b ffffff 8 log\nfree b ffffff" }
    BEGIN {
      if (do_leak) logs()
      for (session = 1; session <= 500000; session++) printf "alloc a %x %d session\n", session, session
      if (!do_leak) { logs(); while (--session) printf "free a %x\n", session }
      print "alloc b ffffff 1000000000000 summary"
    }'
}

# Half a million sessions leak, on a thread that now runs after the logging.
job_late_leak() {
  sessions 0 > old
  sessions 1 > new
  expect_account old new <<END
+125000250000 freed later
+125000250000 in all
END
}

# Writes a million blocks with no pattern, given a seed and the numbers of threads and call paths.
noise() {
  awk -v seed="$1" -v threads="$2" -v paths="$3" 'BEGIN {
    srand(seed)
    for (block = 1; block <= 1000000; block++) {
      printf "alloc t%d %x %d f%d\n", rand() * threads, block, rand() * 5000, rand() * paths
      if (block > 100 && rand() < 0.5) printf "free t0 %x\n", block - 100
    }
  }'
}

expect_noise_to_add_up() {
  noise 1 "$@" > old
  noise 2 "$@" > new
  account old new > out
  grep -q 'in all' out
}

job_noise_at_one_call_path() { expect_noise_to_add_up 1 1; }
job_noise_on_one_thread() { expect_noise_to_add_up 1 1000; }
job_noise_on_many_threads() { expect_noise_to_add_up 200000 20; }

# Each trace has over 400,000 call paths, and most of them have a line.
job_options_on_many_call_paths() {
  expect_noise_to_add_up 4 500000

  # If they all end in one function, it has one line for each word, with all of that word's bytes.
  sed '/^alloc/s/$/;malloc/' old > old_malloc
  sed '/^alloc/s/$/;malloc/' new > new_malloc
  account old_malloc new_malloc --top 9999999 > lines
  awk '{ bytes = $1; $1 = ""; sums[$0] += bytes } END { for (word in sums) printf "%.0f%s\n", sums[word], word }' lines | sort > expected
  account old_malloc new_malloc --last 1 > out
  tr -d + < out | sort | diff expected -

  # Each call path that's new or gone has a frame of its own.
  "$PROGRAM" old new --frames > out
  test "$(grep -c '^Only before' out)" = "$(grep -c ' gone$' lines)"
  test "$(grep -c '^Only after' out)" = "$(grep -c ' new$' lines)"

  # --only lists just the lines that a search of the whole account finds.
  "$PROGRAM" old_malloc new_malloc --top 9999999 | grep -E ' timing |  f([0-9]*7|12[0-9]*);malloc$' | tr -s ' ' > expected
  account old_malloc new_malloc --top 9999999 --only 'f*7' --only 'f12*' > out
  grep ';malloc$' report | grep -vE '^(Before|After):' | tr -s ' ' | diff -b expected -
  test "$(wc -l < expected)" -gt 50000
}

[ $# -gt 0 ] || set -- $(sed -n 's/^job_\([a-z0-9_]*\)().*/\1/p' "$0")
status=0
for job; do
  rm -rf "job_$job"
  mkdir "job_$job"

  # The shell would ignore -e in a job that was part of a condition, so its status is tested after.
  (set -e; cd "job_$job"; "job_$job")
  if [ $? = 0 ]; then
    rm -r "job_$job"
  else
    echo "FAILED: $job, whose files are in $PWD/job_$job"
    status=1
  fi
done

exit $status
