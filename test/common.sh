# What the scripts share. Once a script has read this file, whatever it prints is a fault. It goes
# on after a fault, and fails with all of them when it ends.

faults=$PWD/faults
exec 5>&1 >> "$faults"
trap '[ ! -s "$faults" ] || { cat "$faults" >&5; exit 1; }' EXIT

# This works even where standard output is redirected.
fault() { printf '%s\n' "$*" >> "$faults"; }

# Makes one trace as `raw`, `small` (compressed) and `text`, with these options for `generate`.
make_traces() {
  "$PROGRAM" generate raw "$@"
  "$PROGRAM" compress raw small
  "$PROGRAM" dump raw text
}

# Runs a command that may fail. Its exit code goes in the file `code`, which outlasts a pipeline.
attempt() {
  if "$@"; then echo 0 > code; else echo $? > code; fi
}

# expect_code CODE WHAT: the last attempt exited with this code.
expect_code() { [ "$(cat code)" = "$1" ] || fault "$2: exit code $(cat code), not $1"; }

# expect_exit CODE COMMAND...: runs the command, which has to exit with this code.
expect_exit() (
  expected=$1
  shift
  attempt "$@"
  expect_code "$expected" "$*"
)
