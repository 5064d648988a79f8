#!/bin/sh
# A run never changes the trace that it's reading, however its input and its output are named.
set -eu
. "$(dirname "$0")/common.sh"

make_traces -n 100000
"$PROGRAM" check raw > summary

# Each line is an operand that leads to this file, and the redirection that it needs.
ways_to_read() {
  printf '%s\n' "$1" "./$1" "link_$1" "hard_$1"
  printf '%s\n' "- < $1" "- <> $1" "/dev/stdin < $1" "/dev/fd/3 3< $1"
}

ways_to_print() { printf '%s\n' ">> $1" "1<> $1" ">> hard_$1"; }

ways_to_write() {
  printf '%s\n' "$1" "./$1" "link_$1" "/dev/stdout >> $1"
  ways_to_print "$1" | sed 's/^/- /'
}

# Runs the command line on a new `in` and an empty `out`. It has to exit with this code, and leave
# `in` as it was.
try() {
  original=$1 expected=$2 line=$3
  cp "$original" in
  : > out
  for file in in out; do
    ln -sf $file link_$file
    ln -f $file hard_$file
  done

  attempt eval "\"\$PROGRAM\" $line" 2> message
  cmp -s "$original" in || echo "$line: it changed its input"
  expect_code "$expected" "$line"
}

# The command refuses to write to its input, and yet it writes to another file in the same way.
try_all() {
  command=$1 from=$2 to=$3 ways=$4
  ways_to_read in | while read -r input; do
    $ways in | while read -r output; do try "$from" 2 "$command $input $output"; done
    $ways out | while read -r output; do
      try "$from" 0 "$command $input $output"
      cmp -s "$to" out || echo "$line: wrong output"
    done
  done
}

try_all compress raw small ways_to_write
try_all restore small raw ways_to_write
try_all dump small text ways_to_write
try_all import text small ways_to_write
try_all check raw summary ways_to_print

# What's written to a socket isn't read back from it, so one can be both streams, as under inetd.
command -v python3 > /dev/null || exit 0
python3 - <<'END'
import os, socket, subprocess

ours, theirs = socket.socketpair()
run = subprocess.Popen([os.environ["PROGRAM"], "restore", "-", "-"], stdin=theirs, stdout=theirs)
theirs.close()
ours.settimeout(20)
ours.sendall(open("small", "rb").read())
ours.shutdown(socket.SHUT_WR)
assert ours.makefile("rb").read() == open("raw", "rb").read() and run.wait() == 0
END
