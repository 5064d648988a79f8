#!/bin/sh
# A text file that grows while it's being imported is a failure to read, however it's opened.
set -eu
. "$(dirname "$0")/common.sh"

# These are far longer than what `import` can hold while its output is full.
make_traces -n 1000000
mv text closed
sed '$d' closed > open
sed 1d open > plain
head -c -5 plain > mid_line
{ cat plain; echo 1 R 0; } > bad_end

# Each of these runs the command on `live`, and writes to standard output.
named() { "$PROGRAM" "$@" live -; }
redirected() { "$PROGRAM" "$@" - - < live; }
by_stream_name() { "$PROGRAM" "$@" /dev/stdin - < live; }
also_writable() { "$PROGRAM" "$@" - - <> live; }
partly_read() { { read -r _; "$PROGRAM" "$@" - -; } < live; }

add() { printf %s "$1" >> live; }
add_line() { echo "$1" >> live; }
add_and_replace() { add_line "$1"; cp "$from" new; mv new live; }

# Makes the change once the run has begun to write. It has to exit with this code.
try() {
  from=$1 run=$2 change=$3 expected=$4
  what="$run on $from, $change"
  cp "$from" live
  attempt $run 2> message | { dd bs=1 count=1 status=none; eval "$change"; cat; } > sent
  expect_code "$expected" "$what"

  if "$PROGRAM" check sent > /dev/null 2>&1; then is_whole=1; else is_whole=0; fi
  [ $is_whole = $((expected == 0)) ] || fault "$what: the end is wrongly marked, or unmarked"
}

try_growth() {
  try "$1" "$2 import --raw" "$3" 3
  grep -q 'the input changed' message || fault "$what: it doesn't say why"
}

for way in named redirected by_stream_name also_writable partly_read; do
  try_growth plain $way "add_line '0 R 0'"
  try_growth plain $way "add '0 R'"
  try_growth plain $way "add_and_replace '0 R 0'"
  try_growth mid_line $way "add_line '0000'"
  try_growth open $way "tail -n 1 closed >> live"
  try bad_end "$way import --raw" "add_line '0 R 0'" 1
  try plain "$way import --raw" "truncate -s -28 live" 3
  try plain "$way import --raw" "touch live" 0
  try plain "$way import --raw" "rm live" 0
done

# What's added isn't judged. That takes knowing where the file ended, which a run doesn't if it
# began partway through.
for way in named redirected by_stream_name also_writable; do
  try_growth plain $way "add_line 'no access'"
  try_growth closed $way "add_line ''"
done

# A trace marks its own end, so it's read up to the size that it had.
try small "named restore" "add more" 0

# If it shrinks, the trace isn't taken to be damaged.
try raw "named dump" "truncate -s -28 live" 3
grep -q "^mtrace: \"live\": it's busy$" message || fault "$what: $(cat message)"
