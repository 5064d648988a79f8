#!/bin/sh
# A run never changes or removes its input, even if that's a file that a killed run left. The files'
# names come from real kills.
set -eu
. "$(dirname "$0")/common.sh"

make_traces -n 1000
"$PROGRAM" check raw > summary

hidden_in() { LC_ALL=C find "$1" -name '.*' -type f; }

# Kills this many runs while they're all saving the same file, in a new folder.
kill_saves() {
  folder=$1 name=$2 count=$3 runs=
  mkdir "$folder"
  for run in $(seq "$count"); do
    yes '# no end' | "$PROGRAM" import - "$folder/$name" &
    runs="$runs $!"
    waits=0
    while [ "$(hidden_in "$folder" | wc -l)" -lt "$run" ]; do
      [ $((waits += 1)) -lt 3000 ] || { kill -KILL $runs; exit 1; }
      sleep 0.01
    done
  done

  kill -KILL $runs
  wait
}

# Each line is an operand that leads to $left or $output, and the redirection that it needs.
ways_to_read='"$left"
"$PWD/folder_link/${left#*/}"
left_link
hard_left
- < "$left"
- <> "$left"
- < hard_left
/dev/stdin < left_link
/dev/fd/3 3< "$left"'

ways_to_print='>> "$output"
1<> output_link
>> hard_output'

ways_to_write='"$output"
"$PWD/folder_link/../folder_link/${output#*/}"
output_link
hard_output
/dev/stdout >> "$output"
'$(echo "$ways_to_print" | sed 's/^/- /')

# Runs the command line with a copy of $from in $left. It has to exit with this code and leave that
# as it was. If it's refused, the output stays as it was too.
try() {
  expected=$1 line=$2
  rm -f "$left" "$output" hard_left hard_output plain/hard_output other
  cp "$from" "$left"
  [ $has_output = no ] || echo old > "$output"
  ln -sfn "${left%/*}" folder_link
  ln -sf "$left" left_link
  ln -sf "$output" output_link
  case $line in *hard_left*) ln "$left" hard_left ;; esac
  case $line in *hard_output*) ln "$output" "${line##* }" ;; esac

  attempt eval "\"\$PROGRAM\" $line" 2> message
  cmp -s "$from" "$left" || echo "$left, $line: it harmed its input"
  expect_code "$expected" "$left, $line"
  if [ "$expected" = 2 ]; then
    grep -q "the output's unfinished file" message || echo "$left, $line: it doesn't say why"
    if [ $has_output = no ]; then [ ! -e "$output" ]; else [ "$(cat "$output")" = old ]; fi ||
      echo "$left, $line: it changed its output"
  else
    [ ! -s message ] && cmp -s "$to" other || echo "$left, $line: wrong output"
  fi
}

try_all() {
  command=$1 from=$2 to=$3 ways=$4 other=$5
  echo "$ways_to_read" | while read -r input; do
    echo "$ways" | while read -r way; do
      # One of the two names has to lead to the folder that the files are in.
      case $input$way in *hard_left*hard_output*) way="${way%hard_output}plain/hard_output" ;; esac
      try 2 "$command $input $way"
    done

    try 0 "$command $input $other"
  done
}

# This covers the ways that don't need the output to be there.
try_names() {
  from=raw to=small
  for has_output in no yes; do
    for input in '"$left"' '- < "$left"' 'hard_left'; do
      try 2 "compress $input \"\$output\""
      try 2 "compress $input output_link"
      try 0 "compress $input other"
    done
  done
}

kill_saves plain k 1
left=$(hidden_in plain) output=plain/k has_output=yes
try_all compress raw small "$ways_to_write" other
try_all restore small raw "$ways_to_write" other
try_all dump small text "$ways_to_write" '- > other'
try_all import text small "$ways_to_write" other
try_all check raw summary "$ways_to_print" '> other'

# If neither does, nothing shows that they belong together, and the save removes nothing.
cp raw "$left"
ln -f "$left" hard_left
ln -f "$output" other
"$PROGRAM" compress hard_left other
cmp raw "$left"
cmp small other

# A save that doesn't read the file still clears it away.
"$PROGRAM" compress raw plain/k
[ "$(ls -A plain)" = k ] || echo "the unfinished file wasn't cleared away"

# Saves that overlap each leave a file, and a long name is shortened.
number=0
for name in k .k 'a b' "$(printf '\377k')" "$(printf 'a%.0s' $(seq 255))" \
  "a$(printf '\303\251%.0s' $(seq 120))" "${left#*/}"
do
  kill_saves "$((number += 1))" "$name" 2
  output=$number/$name
  hidden_in $number | while IFS= read -r left; do
    try_names

    # The same name in another folder is another output, and so is one that's nearly the same.
    mkdir -p elsewhere
    for another in "elsewhere/$name" "${output%?}x"; do
      "$PROGRAM" compress "$left" "$another" || echo "$left: $another was refused"
    done
  done
done
