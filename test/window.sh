#!/bin/sh
# A window has the lines that `tail` and `head` would give, from a file or a pipe.
set -eu
. "$(dirname "$0")/common.sh"

length=100000
make_traces -n $length
grep -v '^#' text > lines

# These begin and end on each side of a block's edge, which comes every 16384 accesses.
while read -r skip count; do
  window="--skip $skip --count $count"
  "$PROGRAM" dump small part $window
  tail -n +$((skip + 1)) lines | head -n "$count" > expected
  sed '1d;$d' part | cmp - expected

  "$PROGRAM" dump - - $window < raw | cmp - part
  dd if=small bs=1001 status=none | "$PROGRAM" dump - - $window | cmp - part

  # README.md has these two ways to save a window as a compressed trace.
  "$PROGRAM" restore small - $window | "$PROGRAM" compress - cut
  "$PROGRAM" dump cut - | cmp - part
  "$PROGRAM" dump raw - $window | "$PROGRAM" import - imported
  "$PROGRAM" dump imported - | cmp - part
done <<END
0 $length
0 16384
16383 2
16384 16385
16385 49151
99999 1
500 0
END

# A window that's short, or whose trace is damaged further on, doesn't pass for a whole trace.
expect_unfinished() {
  expected=$1 reader=$2
  shift 2
  expect_exit "$expected" "$PROGRAM" "$@" > sent 2> message
  expect_exit 1 "$PROGRAM" "$reader" sent output 2> /dev/null
  [ ! -e output ]
}

for commands in "compress restore" "import dump"; do
  cat small | expect_unfinished 2 $commands - - --skip 99999 --count 2
  grep -q " $length accesses" message
  head -c -1 small | expect_unfinished 1 $commands - - --count 2
done

# A pipe gets a window's accesses while the rest of the trace is still being read. This trace is
# endless.
"$PROGRAM" generate - -w chases -n 1000000000000 2> /dev/null |
  "$PROGRAM" compress - - 2> /dev/null |
  timeout 3 "$PROGRAM" dump - - --skip 5000000 --count 3 | cat > early
"$PROGRAM" generate - -w chases -n 5000003 | "$PROGRAM" dump - - --skip 5000000 | sed '$d' |
  cmp - early
