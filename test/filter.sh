#!/bin/sh
# README.md's way to filter a trace, run just as it's shown, replaces stores.mtz only if all of its
# steps succeed.
set -eu
. "$(dirname "$0")/common.sh"

# This is the indented block that names stores.mtz.
awk -v RS= '/^    / && /stores\.mtz/' "$(dirname "$0")/../README.md" > recipe

mkdir bin work
ln -s "$PROGRAM" bin/mtrace
"$PROGRAM" generate - -n 40000 | "$PROGRAM" compress - sound
"$PROGRAM" generate old -n 5

# Runs the recipe on this trace. It has to leave no other file.
filter() {
  cp "$1" work/trace.mtz
  cp old work/stores.mtz
  attempt env PATH="$PWD/bin:$PATH" sh -c 'cd work && sh ../recipe' 2> message
  [ "$(echo $(ls -A work))" = "stores.mtz trace.mtz" ] || { ls -A work; exit 1; }
  cmp "$1" work/trace.mtz
}

expect_failure() {
  filter "$1"
  cmp -s old work/stores.mtz || fault "$2: stores.mtz was replaced"
  [ "$(cat code)" != 0 ] || fault "$2: it didn't fail"
}

filter sound
expect_code 0 "a sound trace"
"$PROGRAM" dump sound - | grep ' W ' > expected
"$PROGRAM" dump work/stores.mtz - | sed '1d;$d' | cmp - expected
[ "$(wc -l < expected)" = 13509 ]

head -c -60 sound > cut
expect_failure cut "a trace that's cut short"

"$PROGRAM" generate empty -n 0
expect_failure empty "a trace with no stores"

# Each step in turn fails or is killed, having done none, part or all of its work. A stand-in for
# its program does that.
rm bin/mtrace
for step in "mtrace dump" "grep" "mtrace import"; do
  for work in : 'real "$@" | head -n 1000' 'head -n 1000 | real "$@"' 'real "$@"'; do
    for ending in 'exit 2' 'kill -KILL $$'; do
      for program in "$PROGRAM mtrace" "$(command -v grep) grep"; do
        name=${program##* }
        cat > "bin/$name" <<END
#!/bin/sh
real() { '${program% *}' "\$@"; }
case "$name \$1" in "$step"*) $work; $ending ;; esac
real "\$@"
END
        chmod +x "bin/$name"
      done

      expect_failure sound "$step, $work, $ending" < /dev/null
    done
  done
done
