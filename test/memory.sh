#!/bin/sh
# Memory doesn't grow with the trace, even if the output's reader is slow or the blocks are tiny.
set -eu

if ! /usr/bin/time -f %M -o peak true || ! command -v python3 > /dev/null; then
  echo "it needs GNU time and python3" > "$SKIP_FILE"
  exit 0
fi

# These are in KB. Whether every batch gets used depends on the timing, which is worth about 2 MB.
most_growth=5000
most_memory=32000

# Notes the program's peak. If it fails, `peak` also says so, and then isn't a number.
measured() { /usr/bin/time -f %M -o peak "$PROGRAM" "$@"; }

# Given this long, a queue with no bound would take in most of the trace.
slow_reader() { sleep 0.7; cat > /dev/null; }

accesses() { "$PROGRAM" generate - -w "$1" -n $(($2 * 1000000)); }

# Each case takes the scale of its trace.
generate_to_slow_reader() { measured generate - -n $(($1 * 1000000)) | slow_reader; }
compress_to_slow_reader() { accesses random "$1" | measured compress - - | slow_reader; }
restore_to_slow_reader() {
  accesses mixed "$1" | "$PROGRAM" compress - - | measured restore - - | slow_reader
}
compress_to_file() { accesses chases "$1" | measured compress - output; }
check_tiny_blocks() { measured check "tiny$1.raw" > /dev/null; }
compress_tiny_blocks() { measured compress "tiny$1.raw" - | slow_reader; }
restore_tiny_blocks() { cat "tiny$1.mtz" | measured restore /dev/stdin - | slow_reader; }
dump_to_slow_reader() { accesses mixed "$1" | measured dump - - | slow_reader; }
dump_window() {
  accesses mixed "$1" | measured dump - - --skip "$1"00000 --count "$1"00000 | slow_reader
}
import_to_slow_reader() {
  accesses random "$1" | "$PROGRAM" dump - - | measured import - - | slow_reader
}
import_comments() {
  { yes '# a comment' | head -n "$1"000000; echo 0 R 0; } | measured import - output
}

# The line is refused, so `peak` has a line about that first.
import_endless_line() {
  head -c "$1"0000000 /dev/zero | tr '\0' '#' | measured import - output 2> message || true
  grep -q 'line 1: it has more than 4096 bytes' message
  sed -i 1d peak
}

short=2 long=30
for scale in $short $long; do
  python3 "$(dirname "$0")/tiny_blocks.py" $((scale * 50000)) > tiny$scale.raw
  "$PROGRAM" compress tiny$scale.raw tiny$scale.mtz
done

for case in generate_to_slow_reader compress_to_slow_reader restore_to_slow_reader \
  compress_to_file check_tiny_blocks compress_tiny_blocks restore_tiny_blocks \
  dump_to_slow_reader dump_window import_to_slow_reader import_comments import_endless_line
do
  $case $short
  short_peak=$(cat peak)
  $case $long
  long_peak=$(cat peak)
  echo "$case: $short_peak KB, and $long_peak KB for a longer trace"

  [ "$long_peak" -le $((short_peak + most_growth)) ]
  [ "$long_peak" -le $most_memory ]
done
