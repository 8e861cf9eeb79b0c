#!/bin/sh
# Runs the built program, $PROGRAM, in an empty folder.
set -eu

"$PROGRAM" --help | grep -q usage

for grade in easy medium hard; do
  "$PROGRAM" explain 1 --grade $grade > $grade.txt
  grep -q "No. 1 · $grade · walking" $grade.txt
done

# Each grade's own reasoning shows up in its walkthrough, and not in an easier one.
grep -q 'only a few shapes' hard.txt
grep -qE 'finished without|only later pieces' medium.txt
if grep -q 'only a few shapes' medium.txt easy.txt; then exit 1; fi
if grep -qE 'finished without|only later pieces' easy.txt; then exit 1; fi
