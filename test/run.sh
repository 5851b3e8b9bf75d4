#!/bin/sh
# Tests the output and exit codes of the built program, $PROGRAM. It runs in an empty folder.
set -eu

# Runs a command, saves what it prints in the files out and err, and checks its exit code.
expect_exit() {
  expected_code=$1
  shift
  code=0
  "$@" > out 2> err || code=$?
  if [ "$code" != "$expected_code" ]; then
    echo "$*: expected exit code $expected_code, but got $code: $(cat err)"
    exit 1
  fi
}

expect_text() {
  grep -qF -- "$2" "$1" || { echo "expected '$2' in $1, but got: $(cat "$1")"; exit 1; }
}

printf 'alloc t 0x10 100 main;load\n' > old
printf 'alloc t 0x20 164 main;load\n' > new
expect_exit 0 "$PROGRAM" old new
expect_text out '+64  larger'

# A trace can come through a pipe, as it does from a decompressor.
mv out expected
cat new | "$PROGRAM" old /dev/stdin > out
diff expected out

# Two readers of one pipe would each get a part of it, whatever names it goes by.
for name in /dev/stdin /dev/fd/0; do
  expect_exit 2 sh -c 'cat old | "$PROGRAM" /dev/stdin "$0"' "$name"
  expect_text err 'the same pipe'
done

# A file can be read twice, even an empty one.
: > empty
for name in old empty; do
  expect_exit 0 "$PROGRAM" "$name" "$name"
  expect_text out 'No change.'
done

echo 'alloc t 0x10' > bad
expect_exit 1 "$PROGRAM" old bad
expect_text err 'bad:1: expected a size'

# A job that's killed stops in the middle of a line.
printf 'alloc t 0x10 100 main;lo' > cut
for command in '"$PROGRAM" old cut' '"$PROGRAM" cut old' 'cat cut | "$PROGRAM" old /dev/stdin'; do
  expect_exit 1 sh -c "$command"
  expect_text err ':1: the trace was cut short'
  test ! -s out
done

# This file holds less than its size says, so it has to be read in order too.
short=/sys/devices/system/cpu/online
if [ -r "$short" ]; then
  expect_exit 1 "$PROGRAM" old "$short"
  expect_text err 'online:1: expected alloc'
fi

# A report that's lost isn't a success.
if [ -w /dev/full ]; then
  expect_exit 3 sh -c '"$PROGRAM" old new > /dev/full'
  expect_text err 'the output is incomplete'
fi

expect_exit 2 "$PROGRAM" old missing
expect_text err 'no such file or folder'

expect_exit 0 "$PROGRAM" --help
expect_text out usage
