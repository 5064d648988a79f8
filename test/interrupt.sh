#!/bin/sh
# A run that's stopped by a signal or a closed pipe ends soon, and leaves no file behind.
set -eu
. "$(dirname "$0")/common.sh"

endless=1000000000000

# Stops the program after a moment. It exits with 143 for SIGTERM, or 137 if it had to be killed.
expect_stopped() { expect_exit 143 timeout --preserve-status --kill-after 4 0.3 "$PROGRAM" "$@"; }

mkdir folder
echo old > folder/kept
ln -s folder/kept link

expect_stopped generate folder/kept -n $endless
expect_stopped generate link -n $endless
expect_stopped generate /dev/null -n $endless
expect_stopped generate - -n $endless > /dev/null
"$PROGRAM" generate - -n $endless | expect_stopped compress - folder/new
"$PROGRAM" generate - -n $endless | expect_stopped check -
sleep 1 | expect_stopped restore - folder/new
"$PROGRAM" generate - -n $endless | expect_stopped dump - folder/new
"$PROGRAM" generate - -n $endless | expect_stopped dump - folder/new --skip $endless
"$PROGRAM" generate - -n $endless | expect_stopped dump - folder/kept --count 1
yes '0 R 0' | expect_stopped import - folder/new
yes '# no accesses' | expect_stopped import - folder/new
{ echo '# mtrace text'; sleep 1; } | expect_stopped import - folder/kept

[ "$(ls -A folder)" = kept ]
[ "$(cat folder/kept)" = old ]

# Whatever a command is waiting to write to, it stops without a word. Nothing has `unopened` open.
# This script holds `unread` open, and the first run fills it.
make_traces -w random -n 300000
mkfifo unopened unread
exec 3<> unread
for command in "generate -n $endless" "compress raw" "restore small" "dump small" "import text"; do
  for output in unopened unread /dev/fd/3 /dev/stdout -; do
    expect_stopped $command $output > unread 2> messages
    [ ! -s messages ] || { cat messages; exit 1; }
  done
done

exec 3>&-

[ "$("$PROGRAM" generate - -n $endless | head -c 8)" = MTRACE1R ]

# A result that couldn't be printed is a failure to write, like any other.
"$PROGRAM" generate - -n 1 | expect_exit 3 "$PROGRAM" check - > /dev/full 2> message

# So is a trace that couldn't be written.
for command in "generate -n 300000" "compress raw" "restore small" "dump small" "import text"; do
  for output in /dev/full /dev/stdout -; do
    expect_exit 3 "$PROGRAM" $command $output > /dev/full 2> message
    grep -q 'the disk is full' message
  done
done
