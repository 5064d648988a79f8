#!/bin/sh
# Runs each workload through every command, in pipes. ACCESSES sets the length of the traces.
set -eu

accesses=${ACCESSES:-20000000}

# Each workload is listed with the most that it may take, in bytes for a thousand accesses. Raw
# records take 12,000.
while read -r workload limit; do
  generate() { "$PROGRAM" generate - -w "$workload" -n "$accesses"; }

  # check fails unless the stream is whole, so these also catch a failure earlier in their pipes.
  original=$(generate | "$PROGRAM" check -)
  restored=$(generate | "$PROGRAM" compress - - | "$PROGRAM" restore - - | "$PROGRAM" check -)
  imported=$(generate | "$PROGRAM" dump - - | "$PROGRAM" import - - | "$PROGRAM" check -)
  window="--skip $((accesses - 20001)) --count 20000"
  cut=$(generate | "$PROGRAM" compress - - | "$PROGRAM" restore - - $window | "$PROGRAM" check -)
  closing=$(generate | "$PROGRAM" dump - - $window | tail -n 1)
  size=$(generate | "$PROGRAM" compress - - | wc -c)
  echo "$workload: $size bytes, $restored"

  [ "$restored" = "$original" ]
  [ "$imported" = "compressed ${original#raw }" ]
  [ "${restored%, checksum *}" = "raw trace, $accesses accesses" ]
  [ "${cut%, checksum *}" = "raw trace, 20000 accesses" ]
  [ "$closing" = "# end, ${cut#raw trace, }" ]
  [ $((size * 1000 / accesses)) -le "$limit" ]
done <<END
sweeps 2
loops 30
chases 30
mixed 40
random 12001
END

# A file of this length is synced several times while it's being written.
"$PROGRAM" generate raw -n 6000000
"$PROGRAM" generate - -n 6000000 | cmp - raw
rm raw
