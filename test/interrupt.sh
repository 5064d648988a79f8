#!/bin/sh
# A run that's stopped by a signal or a closed pipe ends soon, and leaves no file behind.
set -eu

endless=1000000000000

# Stops the program after a moment. It exits with 143 for SIGTERM, or 137 if it had to be killed.
expect_stopped() {
  code=0
  timeout --preserve-status --kill-after 4 0.3 "$PROGRAM" "$@" || code=$?
  [ "$code" = 143 ] || { echo "$*: exit code $code"; exit 1; }
}

mkdir folder
echo old > folder/kept

expect_stopped generate folder/kept -n $endless
expect_stopped generate /dev/null -n $endless
expect_stopped generate - -n $endless > /dev/null
"$PROGRAM" generate - -n $endless | expect_stopped compress - folder/new
"$PROGRAM" generate - -n $endless | expect_stopped check -
sleep 1 | expect_stopped restore - folder/new

[ "$(ls -A folder)" = kept ]
[ "$(cat folder/kept)" = old ]

# Nothing ever opens this to read it.
mkfifo unread
expect_stopped generate unread -n $endless

[ "$("$PROGRAM" generate - -n $endless | head -c 8)" = MTRACE1R ]

# A result that couldn't be printed is a failure to write, like any other.
code=0
"$PROGRAM" generate - -n 1 | "$PROGRAM" check - > /dev/full 2> message || code=$?
[ "$code" = 3 ]
