#!/bin/sh
# Imported traces that the predictor handles badly take the sizes that README.md gives under "Traces
# that shrink less", and still come back. large.sh has the sizes of the generated workloads.
set -eu

# Two instructions take turns to read distant arrays. The first is at 400000.
while read -r second size; do
  awk -v second="$second" 'BEGIN {
    for (i = 0; i < 1000000; i++)
      printf "00400000 R 00000001%08x\n00%s R 00000002%08x\n", 8 * i, second, 16 * i
  }' > text

  "$PROGRAM" import text small
  [ "$(wc -c < small)" = "$size" ] || { echo "$second: $(wc -c < small) bytes"; exit 1; }
  "$PROGRAM" dump small - | sed '1d;$d' | cmp - text
done <<END
400a18 12002491
400a1c 2518
400000 12002487
END
