#!/bin/sh
# Runs the built program, $PROGRAM, in an empty folder.
set -eu

"$PROGRAM" --help | grep -q usage

for grade in easy medium hard; do
  "$PROGRAM" explain 1 --grade $grade > $grade.txt
  grep -q "No. 1 · $grade · walking" $grade.txt
done

# Each grade's own reasoning shows up in its walkthrough, and not in an easier one.
grep -q 'only a few shapes' hard.txt
grep -qE 'finished without|only later pieces' medium.txt
if grep -q 'only a few shapes' medium.txt easy.txt; then exit 1; fi
if grep -qE 'finished without|only later pieces' easy.txt; then exit 1; fi

# A number names the same puzzle in every release, so that a printed page can still be explained.
expect_answer() {
  [ "$(tail -n 11 "$1" | cksum)" = "$2" ] || { echo "$1 is a different puzzle now"; exit 1; }
}

expect_answer easy.txt '1063678234 431'
expect_answer medium.txt '3877991036 473'
expect_answer hard.txt '3985138318 506'

# A hint that compares shapes lists them. This puzzle is too slow to make in src/main.tests.
"$PROGRAM" hint 9 -g hard 1:A8 2:K10-N10 4:N5-N7 6:G1,H1 7:D10 10:C7-C9 11:I1,J1 12:G2-I2,G3,H3,J3 \
  13:L1-N1,L2,M2,M3,N3,M4 14:H7-H9 15:K6,K7 16:A5 > hint.txt
diff hint.txt - <<'END'
Right so far. Squares to go: 46.
The 1st piece has only a few shapes. Of those that leave the others room, and no square out of their reach, all have A7, and none has B7.
  A7 A8 B8: fits
  B7 A8 B8: strands A7
  A8 B8 B9: no room for the 10th piece
END

# Order and repeats don't matter, even with about as many marks as a command line can hold.
"$PROGRAM" hint 1 -p standing 12:F8-H9 9:B1 > hint.txt
"$PROGRAM" hint 1 -p standing $(yes '9:B1 12:h9-f8' | head -n 20000) | diff hint.txt -

# Every pose at the largest grade, the largest number, and a number that the program picks.
"$PROGRAM" make pages --number 0 --count 4 --grade hard > saved
"$PROGRAM" make pages --number 9223372036854775807 >> saved
"$PROGRAM" make pages >> saved
[ "$(ls pages)" = "$(sort saved)" ]
[ "$(wc -l < saved)" -eq 12 ]

# A viewer shows nothing at all of an SVG file that isn't well formed.
python3 -c 'import sys, xml.dom.minidom as dom; [dom.parse(name) for name in sys.argv[1:]]' pages/*
