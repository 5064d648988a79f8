#!/bin/sh
# A run never changes or removes its input, even if that's a file that a killed run left. The files'
# names come from real kills.
set -eu
. "$(dirname "$0")/common.sh"

make_traces -n 1000
. "$(dirname "$0")/ways.sh"

reason="the output's unfinished file"

hidden_in() { LC_ALL=C find "$1" -name '.*' -type f; }

# Kills this many runs while they're all saving the same file, in a new folder.
kill_saves() {
  folder=$1 name=$2 count=$3 runs=
  mkdir "$folder"
  for run in $(seq "$count"); do
    yes '# no end' | "$PROGRAM" import - "$folder/$name" &
    runs="$runs $!"
    waits=0
    while [ "$(hidden_in "$folder" | wc -l)" -lt "$run" ]; do
      [ $((waits += 1)) -lt 3000 ] || { kill -KILL $runs; exit 1; }
      sleep 0.01
    done
  done

  kill -KILL $runs
  wait
}

# try_names LEFT OUTPUT: tries the ways that don't need the output to be there, without and with it.
try_names() (
  left=$1 output=$2
  rm -f "$output"
  for _ in without with; do
    for reading in '"$input"' '- < "$input"' hard_input; do
      expect_refused "$reason" raw "$left" "$output" "compress $reading \"\$output\""
      expect_refused "$reason" raw "$left" "$output" "compress $reading output_link"
      expect_written small raw "$left" "compress $reading other"
    done

    echo old > "$output"
  done
)

kill_saves plain k 1
left=$(hidden_in plain)
echo old > plain/k
each_command refuses_output "$reason" "$left" plain/k

# If both are named by hard links from another folder, nothing shows that they belong together, and
# the save removes nothing.
cp raw "$left"
ln -f "$left" hard_input
ln -f plain/k other
"$PROGRAM" compress hard_input other
cmp raw "$left"
cmp small other
rm hard_input other

# A save that doesn't read the file still clears it away.
"$PROGRAM" compress raw plain/k
[ "$(ls -A plain)" = k ] || fault "the unfinished file wasn't cleared away"

# Saves that overlap each leave a file, and a long name is shortened.
number=0
for name in k .k 'a b' "$(printf '\377k')" "$(printf 'a%.0s' $(seq 255))" \
  "a$(printf '\303\251%.0s' $(seq 120))" "${left#*/}"
do
  kill_saves "$((number += 1))" "$name" 2
  output=$number/$name
  hidden_in $number | while IFS= read -r left; do
    try_names "$left" "$output"

    # The same name in another folder is another output, and so is one that's nearly the same.
    mkdir -p elsewhere
    for another in "elsewhere/$name" "${output%?}x"; do
      "$PROGRAM" compress "$left" "$another" || fault "$left: $another was refused"
    done
  done
done
