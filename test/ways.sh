# Tries the ways in which a command line can lead to a file, for the scripts about a run's input.
# It needs common.sh, and the files from its make_traces.

"$PROGRAM" check raw > summary
mkdir folder
ln -s folder folder_link

# Each line is an operand and the redirection that it needs. `try` gives meaning to the names.
ways_to_read() {
  cat <<'END'
"$input"
./"$input"
"$PWD/input_folder/${input##*/}"
input_link
hard_input
- < "$input"
- <> "$input"
- < hard_input
/dev/stdin < "$input"
/dev/stdin < input_link
/dev/fd/3 3< "$input"
END
}

ways_to_print() {
  cat <<'END'
>> "$output"
1<> "$output"
1<> output_link
>> "$hard_output"
END
}

ways_to_write() {
  cat <<'END'
"$output"
./"$output"
"$PWD/folder_link/../output_folder/${output##*/}"
output_link
"$hard_output"
/dev/stdout >> "$output"
END
  ways_to_print | sed 's/^/- /'
}

# try CODE FROM INPUT OUTPUT LINE: copies FROM to INPUT, makes the links that the command line
# names, and runs it. It has to exit with this code, and leave INPUT as it was.
try() (
  expected=$1 from=$2 input=$3 output=$4 line=$5
  cp "$from" "$input"
  case $line in *input_folder*) ln -sfn "$(dirname "$input")" input_folder ;; esac
  case $line in *output_folder*) ln -sfn "$(dirname "$output")" output_folder ;; esac
  case $line in *input_link*) ln -sf "$input" input_link ;; esac
  case $line in *output_link*) ln -sf "$output" output_link ;; esac

  # If both are named by hard links, one of those has to be in the folder that the files are in.
  hard_output=hard_output
  case $line in *hard_input*hard_output*) hard_output=$(dirname "$output")/hard_output ;; esac
  case $line in *hard_input*) ln "$input" hard_input ;; esac
  case $line in *hard_output*) ln "$output" "$hard_output" ;; esac

  attempt eval "\"\$PROGRAM\" $line" 2> message
  expect_code "$expected" "$input, $line"
  cmp -s "$from" "$input" || fault "$input, $line: it harmed its input"
  case $line in *hard_*) rm -f hard_input "$hard_output" ;; esac
)

state_of() { if [ -e "$1" ]; then cksum < "$1"; else echo missing; fi; }

# expect_refused REASON FROM INPUT OUTPUT LINE: the run says why, and leaves OUTPUT as it was.
expect_refused() (
  reason=$1 from=$2 input=$3 output=$4 line=$5
  cp "$from" "$input"  # It may be the output too.
  before=$(state_of "$output")
  try 2 "$from" "$input" "$output" "$line"
  grep -q "$reason" message || fault "$input, $line: it doesn't say why"
  [ "$(state_of "$output")" = "$before" ] || fault "$input, $line: it changed its output"
)

# expect_written TO FROM INPUT LINE: the run's output is `other`, which ends up the same as TO.
expect_written() (
  to=$1 from=$2 input=$3 line=$4
  try 0 "$from" "$input" other "$line"
  [ ! -s message ] && cmp -s "$to" other || fault "$input, $line: wrong output"
  rm -f other
)

# each_command VISIT ARGUMENT...: for each command and each way to read, calls VISIT with the
# arguments and five more. Those are the start of the command line, the file that it reads, the file
# that it should write, its ways to name the output, and a plain way to write `other`.
each_command() {
  ways_to_read | while read -r reading; do
    "$@" "compress $reading" raw small ways_to_write other
    "$@" "restore $reading" small raw ways_to_write other
    "$@" "dump $reading" small text ways_to_write '- > other'
    "$@" "import $reading" text small ways_to_write other
    "$@" "check $reading" raw summary ways_to_print '> other'
  done
}

# For each_command, with REASON INPUT OUTPUT. The command refuses every way to write OUTPUT, and yet
# it writes a new file.
refuses_output() (
  reason=$1 input=$2 output=$3 start=$4 from=$5 to=$6 ways=$7 plainly=$8
  $ways | while read -r writing; do
    expect_refused "$reason" "$from" "$input" "$output" "$start $writing"
  done

  expect_written "$to" "$from" "$input" "$start $plainly"
)
