#!/bin/sh
# Runs the built program on README.md's examples, and on real pipes and links.
set -eu
project=$(dirname "$0")/..
cp "$project"/examples/* .

# Runs a command, keeps what it prints in the file out, and checks its exit code.
expect_exit() {
  expected=$1
  shift
  code=0
  "$@" > out 2> err || code=$?
  [ "$code" = "$expected" ] || { echo "$*: exit code $code, not $expected: $(cat err)"; exit 1; }
}

# Prints what README.md shows after a command.
shown_after() {
  awk -v command="\$ tmp/main $1" '/^```/ { on = 0 } on; $0 == command { on = 1 }' "$project/README.md"
}

# README.md shows each example's file, in the block after the line that ends with its name.
for file in *.wanted *.machine; do
  awk -v name="examples/$file:" '
    named && /^```/ { if (on) exit; on = 1; next }
    on
    $NF == name { named = 1 }
  ' "$project/README.md" | diff - "$file"
done

expect_exit 0 "$PROGRAM" station.wanted station.machine
shown_after 'examples/station.wanted examples/station.machine' | diff - out
expect_exit 3 "$PROGRAM" fight.wanted fight.machine
shown_after 'examples/fight.wanted examples/fight.machine' | diff - out
expect_exit 0 "$PROGRAM" web.wanted web.machine
shown_after 'examples/web.wanted examples/web.machine' | diff - out
expect_exit 0 "$PROGRAM" database.wanted database.machine
shown_after 'examples/database.wanted examples/database.machine' | diff - out

# Without its pauses, that one is stuck.
grep -v pauses database.wanted > forgot
expect_exit 1 "$PROGRAM" forgot database.machine
grep -qx '  FAILED to write /etc/db.conf (line 1): "locked"' out

# A model that's settled in place, even through a link, needs nothing more.
ln -s station.machine link
expect_exit 0 "$PROGRAM" station.wanted link --out link
expect_exit 0 "$PROGRAM" station.wanted station.machine
grep -qx 'Settled in 1 pass.' out

# An empty machine can be settled, and one can come from a pipe.
expect_exit 0 "$PROGRAM" station.wanted /dev/null
cat station.machine | expect_exit 0 "$PROGRAM" station.wanted /dev/stdin

# The description is safe from --out under any name.
ln -s station.wanted alias
expect_exit 2 "$PROGRAM" station.wanted station.machine --out alias
cmp station.wanted "$project/examples/station.wanted"

printf 'setting a = \377\n' > binary
expect_exit 2 "$PROGRAM" binary station.machine

# A reader that leaves early ends the run, and the model stays as it was. The run prints far more
# than a pipe holds, so it can't have finished first.
echo 'fail start uplink 100000 times' > slow
cp slow slow.before
{ "$PROGRAM" station.wanted slow --out slow || echo $? > piped; } | head -n 1 > out
[ "$(cat piped)" = 141 ]
cmp slow slow.before
