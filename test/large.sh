#!/bin/sh
# Runs $PROGRAM on millions of events. Work that grew with the number of pairs would never finish.
set -eu
here=$(dirname "$0")

# Prints the bytes and the cause of each line of the account, and fails if they don't add up.
account() {
  "$PROGRAM" "$@" > report
  tr -d , < report | awk -F '  +' '
    { sub(/^ +/, "") }
    $1 !~ /^[-+]?[0-9]+$/ { next }
    { print $1, $2 }
    $2 == "in all" { exit sum != $1 }
    { sum += $1 }
  '
}

# The donation site has 4.6 million events in all, and its new build has twice the threads.
awk -v build=old -v donations=250000 -v workers=4 -f "$here/donations.awk" > old
awk -v build=new -v donations=250000 -v workers=8 -f "$here/donations.awk" > new
account old new > out
diff - out <<END
+50000000 freed later
+24000000 more frequent
+8000000 larger
+6000000 new
+88000000 in all
END

# All the cores reading parts of the files come to the same report as one reading a pipe.
cat new | STET_CORES=1 "$PROGRAM" old /dev/stdin | diff report -

# A wrapper and a new name hide those changes, until they're skipped and renamed.
sed 's/serve;/serve;with_retry+0x5;/; s/receipt/make_receipt/' new > noisy
"$PROGRAM" old noisy --frames | tail -n +4 > out
diff - out <<END
Only before: receipt (250,000 blocks)
Only after: with_retry (2,250,000 blocks)
Only after: make_receipt (250,000 blocks)
Only after: score_fraud (250,000 blocks)
END
"$PROGRAM" old noisy --skip 'with_*' --rename make_receipt=receipt | diff report -
cat noisy | "$PROGRAM" old /dev/stdin --skip 'with_*' --rename make_receipt=receipt | diff report -

# Only the lines under donate are listed, and the leak outside it still counts toward the total.
account old noisy --skip 'with_*' --rename make_receipt=receipt --only donate > out
diff - out <<END
+24000000 more frequent
+8000000 larger
+6000000 new
+50000000 1 not chosen
+88000000 in all
END

# Both ways of reading agree on which line is the first bad one.
sed '1234567s/^/x/; 1300000s/^/x/' new > bad
"$PROGRAM" old bad 2>&1 | grep -q 'bad:1234567: expected alloc'

# The same build shows no change on other threads.
awk -v build=old -v donations=250000 -v workers=7 -f "$here/donations.awk" > new
"$PROGRAM" old new | grep -qx 'No change.'

# Each of 200,000 buffers is reallocated twice more, from 32 bytes to 128, so each shows as larger.
buffers() {
  awk -v requests=200000 -v doublings="$1" -v seed="$2" -f "$here/buffers.awk"
}

buffers 1 1 > old
buffers 3 2 > new
account old new > out
diff - out <<END
+19200000 larger
0 more frequent
+19200000 in all
END
grep -q '^Before: 600,000 blocks on 3 threads, with a peak of 6,400,000 bytes in ?;grow$' report
grep -q '^After: 1,000,000 blocks on 3 threads, with a peak of 25,600,000 bytes in ?;grow$' report
test "$(grep -c 'Ignored 200,000 frees' report)" = 2
cat new | STET_CORES=1 "$PROGRAM" old /dev/stdin | diff report -
account new old > out
diff - out <<END
-19200000 smaller
0 less frequent
-19200000 in all
END

# The same buffers at other addresses show no change.
buffers 3 3 > old
"$PROGRAM" old new | grep -qx 'No change.'

# Grows some buffers back to back, each through the given sizes.
back_to_back() {
  awk -v buffers="$1" -v sizes="$2" 'BEGIN {
    steps = split(sizes, size)
    for (buffer = 1; buffer <= buffers; buffer++) {
      printf "alloc t %x %d grow\n", buffer, size[1]
      for (step = 2; step <= steps; step++) printf "realloc t %x %x %d grow\n", buffer, buffer, size[step]
    }
  }'
}

back_to_back 500000 '16 32 64' > old
back_to_back 500000 100 > new
account old new > out
diff - out <<END
+18000000 larger
0 less frequent
+18000000 in all
END

# One buffer can take a million steps.
one_buffer() {
  awk -v step="$1" 'BEGIN {
    for (size = step; size <= 3000000; size += step) printf "realloc t %d 1 %d grow\n", (size > step), size
  }'
}

one_buffer 3 > old
one_buffer 6 > new
account old new > out
diff - out <<END
0 less frequent
0 in all
END

# A million blocks of different sizes come in another order, on three threads. With so many, some
# sizes are bound to share a 32-bit hash.
shuffled() {
  awk -v stride="$1" 'BEGIN {
    for (block = 1; block < 1000003; block++) {
      printf "alloc t%d %x %d row\n", block % 3, block, block * stride % 1000003
    }
  }'
}

shuffled 1 > old
shuffled 7919 > new
"$PROGRAM" old new | grep -qx 'No change.'

# Reads a million rows of different sizes, and frees them after each batch.
batches() {
  awk -v size="$1" 'BEGIN {
    for (row = 0; row < 1000000; row++) {
      if (row % size == 0) print "alloc t 1 64 batch\nfree t 1"
      printf "alloc t %x %d row\n", row % size + 2, 100 + row * 7919 % 1000003
      if (row % size == size - 1) for (k = 0; k < size; k++) printf "free t %x\n", k + 2
    }
  }'
}

batches 10 > old
batches 100 > new
account old new > out
grep -q ' 900,000 freed later  *row$' report
test "$(grep -cE 'larger|smaller|earlier' report)" = 0

# Keeps a million bodies of different sizes. The new build has one more, and one that's larger.
bodies() {
  awk -v is_new="$1" 'BEGIN {
    if (is_new) print "alloc t ffffff 50 body"
    for (body = 1; body <= 1000000; body++) {
      printf "alloc t %x %d body\n", body, 100 + 2 * (body * 7919 % 1000003) + (is_new && body == 1000000)
    }
  }'
}

bodies 0 > old
bodies 1 > new
account old new > out
diff - out <<END
+50 more frequent
+1 larger
+51 in all
END
grep -q ' 1 larger, such as' report

# Half a million sessions leak, on a thread that now runs after the logging.
sessions() {
  awk -v do_leak="$1" '
    function logs() { for (k = 0; k < 500000; k++) print "alloc b ffffff 8 log\nfree b ffffff" }
    BEGIN {
      if (do_leak) logs()
      for (session = 1; session <= 500000; session++) printf "alloc a %x %d session\n", session, session
      if (!do_leak) { logs(); while (--session) printf "free a %x\n", session }
      print "alloc b ffffff 1000000000000 summary"
    }'
}

sessions 0 > old
sessions 1 > new
account old new > out
diff - out <<END
+125000250000 freed later
+125000250000 in all
END

# Writes a million blocks with no pattern, given a seed and the numbers of threads and call paths.
noise() {
  awk -v seed="$1" -v threads="$2" -v paths="$3" 'BEGIN {
    srand(seed)
    for (block = 1; block <= 1000000; block++) {
      printf "alloc t%d %x %d f%d\n", rand() * threads, block, rand() * 5000, rand() * paths
      if (block > 100 && rand() < 0.5) printf "free t0 %x\n", block - 100
    }
  }'
}

for shape in '1 1' '1 1000' '200000 20' '4 500000'; do
  noise 1 $shape > old
  noise 2 $shape > new
  account old new > out
  grep -q 'in all' out
done

# The last of those has over 400,000 call paths in each trace, and a line for most of them. If they
# all end in one function, it has one line for each word, with all of that word's bytes.
sed '/^alloc/s/$/;malloc/' old > old_malloc
sed '/^alloc/s/$/;malloc/' new > new_malloc
account old_malloc new_malloc --top 9999999 > lines
awk '{ bytes = $1; $1 = ""; sums[$0] += bytes } END { for (word in sums) printf "%.0f%s\n", sums[word], word }' lines | sort > expected
account old_malloc new_malloc --last 1 > out
tr -d + < out | sort | diff expected -

# Each call path that's new or gone there has a frame of its own.
"$PROGRAM" old new --frames > out
test "$(grep -c '^Only before' out)" = "$(grep -c ' gone$' lines)"
test "$(grep -c '^Only after' out)" = "$(grep -c ' new$' lines)"

# --only lists just the lines that a search of the whole account finds.
"$PROGRAM" old_malloc new_malloc --top 9999999 | grep -E ' timing |  f([0-9]*7|12[0-9]*);malloc$' | tr -s ' ' > expected
account old_malloc new_malloc --top 9999999 --only 'f*7' --only 'f12*' > out
grep ';malloc$' report | grep -vE '^(Before|After):' | tr -s ' ' | diff -b expected -
test "$(wc -l < expected)" -gt 50000
