#!/bin/sh
# Real files come back byte for byte. Cut short or changed, they're refused, and nothing is saved.
set -eu
. "$(dirname "$0")/common.sh"

expect_refused() {
  expect_exit 1 "$PROGRAM" "$@" 2> message
  grep -q 'the input is refused' message
  [ ! -e output ]
}

# Tries the command, and check, on damaged copies of the file.
try_damage() {
  command=$1 file=$2
  size=$(wc -c < "$file")
  for at in 0 9 $((size / 2)) $((size - 17)) $((size - 16)) $((size - 1)); do
    head -c "$at" "$file" > short
    byte=$(od -An -tu1 -j "$at" -N1 "$file")
    { cat short; printf "\\$(printf %o $((byte ^ 4)))"; tail -c +$((at + 2)) "$file"; } > changed
    for damaged in short changed; do
      expect_refused check $damaged
      expect_refused "$command" $damaged output
    done
  done
}

make_traces -n 1000000
"$PROGRAM" restore small back
cmp raw back

try_damage compress raw
try_damage restore small
try_damage dump small

# What reached a pipe before the damage was found doesn't pass for a whole trace.
{ cat small; echo; } | "$PROGRAM" restore - - 2> /dev/null | expect_refused check -

# The sound blocks before the damage are all sent, and nothing else is.
size=$(wc -c < small)
head -c $((size - 1)) small | "$PROGRAM" restore - - 2> /dev/null | cat > sent
head -c -16 raw | cmp - sent

# The same goes for a dump, whose closing line is the end.
"$PROGRAM" dump small dumped
cmp text dumped
{ cat small; echo; } | "$PROGRAM" dump - - 2> /dev/null | cat > sent
sed '$d' text | cmp - sent
expect_refused import sent output

{ cat text; echo; } | "$PROGRAM" import - - --raw 2> /dev/null | cat > sent
head -c -16 raw | cmp - sent
