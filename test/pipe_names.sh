#!/bin/sh
# An output that's a pipe behaves the same way by any name.
set -eu
. "$(dirname "$0")/common.sh"

make_traces -n 300000
mkdir random
(cd random; make_traces -w random -n 300000)
mkfifo pipe
ln -s pipe link

# Attempts a command with the output that this name leads to, which is always `pipe`.
write_to() {
  name=$1
  shift
  case $name in
    - | /dev/stdout) attempt "$PROGRAM" "$@" "$name" > pipe ;;
    /dev/fd/3) attempt "$PROGRAM" "$@" "$name" 3> pipe ;;
    *) attempt "$PROGRAM" "$@" "$name" ;;
  esac 2> /dev/null
}

# These have all of a trace's blocks, but not its end.
head -c -16 raw > raw_blocks
head -c -16 small > small_blocks
sed '$d' text > text_blocks

# This has the lines of one full block and one more, and that block.
head -n 16386 text > text_start
"$PROGRAM" generate - -n 16384 | "$PROGRAM" compress - - | head -c -16 > first_block

# Each block is passed on while the next is still awaited. The input stays open until the pipe's
# reader has had the blocks, or has given up.
try_waiting() {
  name=$1 command=$2 from=$3 expected=$4
  {
    timeout 5 head -c "$(wc -c < "$expected")" pipe > early &
    cat "$from"
    wait
  } | write_to "$name" "$command" -
  cmp -s "$expected" early || fault "$command $name: blocks were held back"
}

# A reader that goes away is a failure to write.
try_closing() {
  timeout 20 head -c 1 pipe > /dev/null &
  write_to "$@"
  wait
  expect_code 3 "$*"
}

for name in - /dev/stdout /dev/fd/3 pipe link; do
  try_waiting $name compress raw_blocks small_blocks
  try_waiting $name restore small_blocks raw_blocks
  try_waiting $name dump small_blocks text_blocks
  try_waiting $name import text small_blocks
  try_waiting $name import text_start first_block
  try_closing $name generate -n 1000000
  try_closing $name compress random/raw
  try_closing $name restore random/small
  try_closing $name dump random/small
  try_closing $name import random/text
done
