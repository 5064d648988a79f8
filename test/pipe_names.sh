#!/bin/sh
# An output that's a pipe behaves the same way by any name.
set -eu

"$PROGRAM" generate raw -n 300000
"$PROGRAM" compress raw small
"$PROGRAM" generate random -w random -n 300000
"$PROGRAM" compress random large
mkfifo pipe
ln -s pipe link

# Runs a command with the output that this name leads to, which is always `pipe`. Leaves its exit
# code in `code`.
write_to() {
  name=$1
  shift
  code=0
  case $name in
    - | /dev/stdout) "$PROGRAM" "$@" "$name" > pipe || code=$? ;;
    /dev/fd/3) "$PROGRAM" "$@" "$name" 3> pipe || code=$? ;;
    *) "$PROGRAM" "$@" "$name" || code=$? ;;
  esac 2> /dev/null
  echo $code > code
}

# Each block is passed on while the next is still awaited. The input stops short of its end, and
# stays open until the pipe's reader has had the blocks, or has given up.
try_waiting() {
  name=$1 command=$2 from=$3 to=$4
  head -c -16 "$to" > expected
  {
    timeout 5 head -c "$(wc -c < expected)" pipe > early &
    head -c -16 "$from"
    wait
  } | write_to "$name" "$command" -
  cmp -s expected early || echo "$command $name: blocks were held back"
}

# A reader that goes away is a failure to write.
try_closing() {
  timeout 20 head -c 1 pipe > /dev/null &
  write_to "$@"
  wait
  [ "$(cat code)" = 3 ] || echo "$*: exit code $(cat code)"
}

for name in - /dev/stdout /dev/fd/3 pipe link; do
  try_waiting $name compress raw small
  try_waiting $name restore small raw
  try_closing $name generate -n 1000000
  try_closing $name compress random
  try_closing $name restore large
done > faults

cat faults
[ ! -s faults ]
