#!/bin/sh
# README.md's first example, run just as it's shown, prints what README.md says that it does.
set -eu

# Prints the indented block that has this number.
block() { awk -v RS= -v number="$1" '/^    / && ++seen == number' "$(dirname "$0")/../README.md"; }

# Each system's `wc` pads its numbers in its own way.
unpadded() { sed 's/^ *//'; }

mkdir bin
ln -s "$PROGRAM" bin/mtrace
block 1 > commands
PATH=$PWD/bin:$PATH sh -e commands > printed
block 2 | unpadded > expected
[ -s expected ]
unpadded < printed | diff expected -
