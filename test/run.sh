#!/bin/sh
# Runs the built program, $PROGRAM, in an empty folder.
set -eu

"$PROGRAM" --help | grep -q usage

for grade in easy medium hard; do
  "$PROGRAM" explain 1 --grade $grade > $grade.txt
  grep -q "No. 1 · $grade · walking" $grade.txt
done

# Each grade's own reasoning shows up in its walkthrough, and not in an easier one.
grep -q 'only a few shapes' hard.txt
grep -qE 'finished without|only later pieces' medium.txt
if grep -q 'only a few shapes' medium.txt easy.txt; then exit 1; fi
if grep -qE 'finished without|only later pieces' easy.txt; then exit 1; fi

# A number names the same puzzle in every release, so that a printed page can still be explained.
expect_answer() {
  [ "$(tail -n 11 "$1" | cksum)" = "$2" ] || { echo "$1 is a different puzzle now"; exit 1; }
}

expect_answer easy.txt '1063678234 431'
expect_answer medium.txt '3877991036 473'
expect_answer hard.txt '3985138318 506'

# Every pose at the largest grade, the largest number, and a number that the program picks.
"$PROGRAM" make pages --number 0 --count 4 --grade hard > saved
"$PROGRAM" make pages --number 9223372036854775807 >> saved
"$PROGRAM" make pages >> saved
[ "$(ls pages)" = "$(sort saved)" ]
[ "$(wc -l < saved)" -eq 12 ]

# A viewer shows nothing at all of an SVG file that isn't well formed.
python3 -c 'import sys, xml.dom.minidom as dom; [dom.parse(name) for name in sys.argv[1:]]' pages/*
