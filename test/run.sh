#!/bin/sh
# Tests the output and exit codes of the built program, $PROGRAM. It runs in an empty folder.
set -eu

# Runs a command, saves what it prints in the files out and err, and checks its exit code.
expect_exit() {
  expected_code=$1
  shift
  code=0
  "$@" > out 2> err || code=$?
  if [ "$code" != "$expected_code" ]; then
    echo "$*: expected exit code $expected_code, but got $code: $(cat err)"
    exit 1
  fi
}

expect_text() {
  grep -qF -- "$2" "$1" || { echo "expected '$2' in $1, but got: $(cat "$1")"; exit 1; }
}

expect_exit 0 "$PROGRAM" --seed 1
mv out printed.svg
expect_exit 0 "$PROGRAM" --seed 1 --out saved.svg
cmp printed.svg saved.svg

# The only seven pieces that this cube can have are Soma's, which fit in many ways.
expect_exit 1 "$PROGRAM" 3x3x3 --pieces 7 --max-cuts 1000000000 --time-limit 1s
expect_text err 'a higher --time-limit'

# This seed's puzzle comes after more cuts than the usual limit allows.
expect_exit 0 "$PROGRAM" 6x2x2 --pieces 6 --seed 4 --max-cuts 30000
expect_text err 'cut 23,570 fits'
mv out late.svg
expect_exit 0 "$PROGRAM" $(sed 's/^cubecut //; s/:.*//' err)
cmp out late.svg

# It stops reading a plan that's far too long, so the writer never gets to its end.
{ yes '#' | head -c 5000000 && touch all_read; } | expect_exit 2 "$PROGRAM" --plan /dev/stdin
[ ! -e all_read ] || { echo "it read all of a huge plan"; exit 1; }

# An empty folder can be named in any of these ways, and gets pages that others may read.
umask 022
mkdir slash dot linked here
ln -s linked link
for name in slash/ dot/. link; do expect_exit 0 "$PROGRAM" --seed 1 --pages "$name"; done
(cd here && "$PROGRAM" --seed 1 --pages . 2> ../err)
for name in dot linked here; do diff -r slash "$name"; done
[ -L link ] && ls -l slash/puzzle-001.svg | grep -q '^-rw-r--r--' || { ls -lR; exit 1; }
expect_exit 3 "$PROGRAM" --seed 1 --pages saved.svg/pages
expect_text err "isn't a folder"

expect_exit 0 "$PROGRAM" --help
expect_text out usage
for option in "--pages FOLDER" --paper "--cube SIZE" "--last N"; do expect_text out "$option"; done
