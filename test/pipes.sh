#!/bin/sh
# A trace is the same whether it comes from a file, from standard input or through a named pipe.
set -eu
. "$(dirname "$0")/common.sh"

make_traces -n 300000
mkfifo in out

try_sources() {
  command=$1 from=$2 to=$3
  "$PROGRAM" "$command" - - < "$from" | cmp - "$to"
  cat "$from" | "$PROGRAM" "$command" /dev/stdin /dev/stdout | cmp - "$to"

  # This arrives in pieces that have nothing to do with its blocks.
  dd if="$from" bs=1001 status=none | "$PROGRAM" "$command" - - | cmp - "$to"

  timeout 20 dd if="$from" of=in bs=1001 status=none &
  timeout 20 "$PROGRAM" "$command" in out &
  cmp out "$to"
  wait
}

try_sources compress raw small
try_sources restore small raw
try_sources dump small text
try_sources import text small

# Standard input is read from where it stands, so this drops the heading and the first access.
{ read -r _; read -r _; "$PROGRAM" import - -; } < text | "$PROGRAM" check - > summary
grep -q '^compressed trace, 299999 accesses' summary

# Damage is reported at once, even if the other end of the pipe stays open.
for name in - /dev/stdin; do
  { head -c 24 raw; head -c 196608 /dev/zero; sleep 2; } |
    expect_exit 1 timeout 1.5 "$PROGRAM" check $name 2> /dev/null

  { printf '400000 R 10\n400001 R 10\n'; sleep 2; } |
    expect_exit 1 timeout 1.5 "$PROGRAM" import $name imported 2> /dev/null
done

# Two runs that meet on their pipe's CPU do so quietly, and the writer still sees the reader go.
{ "$PROGRAM" generate - -n 3000000 | "$PROGRAM" check - > summary; } 2> messages
grep -q '^raw trace, 3000000 accesses' summary
[ ! -s messages ]

timeout 20 "$PROGRAM" generate - -n 1000000000000 2> messages |
  timeout 0.5 "$PROGRAM" check - || true
[ "$(cat messages)" = "mtrace: \"standard output\": it's closed" ]
