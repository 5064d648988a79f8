#!/bin/sh
# Runs a billion accesses of each workload through every command. PROGRAM names the built program.
set -eu

ACCESSES=1000000000 exec "$(dirname "$0")/../test/large.sh"
