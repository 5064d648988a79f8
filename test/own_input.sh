#!/bin/sh
# A run never changes the trace that it's reading, however its input and its output are named.
set -eu
. "$(dirname "$0")/common.sh"

make_traces -n 100000
. "$(dirname "$0")/ways.sh"

# The command writes to another file in the very ways that it refuses for its input. A hard link is
# left out, since a save replaces it, and nothing reaches the file's other names.
writes_another() (
  start=$1 from=$2 to=$3 ways=$4
  $ways | grep -vxF '"$hard_output"' | while read -r writing; do
    : > other
    ln -f other also_other
    expect_written "$to" "$from" in "$start $writing"
  done
)

# It makes no difference that a file has another name.
touch in
ln in also_in

each_command refuses_output "would replace the input" in in
each_command writes_another

# What's written to a socket isn't read back from it, so one can be both streams, as under inetd.
command -v python3 > /dev/null || exit 0
python3 - <<'END'
import os, socket, subprocess

ours, theirs = socket.socketpair()
run = subprocess.Popen([os.environ["PROGRAM"], "restore", "-", "-"], stdin=theirs, stdout=theirs)
theirs.close()
ours.settimeout(20)
ours.sendall(open("small", "rb").read())
ours.shutdown(socket.SHUT_WR)
assert ours.makefile("rb").read() == open("raw", "rb").read() and run.wait() == 0
END
