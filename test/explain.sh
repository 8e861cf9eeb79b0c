#!/bin/sh
# Asks the built program, $PROGRAM, for its usage and for a walkthrough of each grade.
set -eu

"$PROGRAM" --help | grep -q usage

for grade in easy medium hard; do
  "$PROGRAM" explain 1 --grade $grade > $grade.txt
  grep -q "No. 1 · $grade · walking" $grade.txt
done

# Each grade's own reasoning shows up in its walkthrough, and not in an easier one.
grep -q 'only a few shapes' hard.txt
grep -qE 'finished without|only later pieces' medium.txt
if grep -q 'only a few shapes' medium.txt easy.txt; then exit 1; fi
if grep -qE 'finished without|only later pieces' easy.txt; then exit 1; fi

# A number names the same puzzle in every release, so that a printed page can still be explained.
expect_answer() {
  [ "$(tail -n 11 "$1" | cksum)" = "$2" ] || { echo "$1 is a different puzzle now"; exit 1; }
}

expect_answer easy.txt '1063678234 431'
expect_answer medium.txt '3877991036 473'
expect_answer hard.txt '3985138318 506'
