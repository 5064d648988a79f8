#!/bin/sh
# A run never changes the trace that it's reading.
set -eu

"$PROGRAM" generate original -n 100000
cp original in

code=0
"$PROGRAM" compress in - >> in || code=$?
cmp original in
[ "$code" = 2 ]
