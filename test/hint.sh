#!/bin/sh
# Asks the built program, $PROGRAM, for hints.
set -eu

# A hint that compares shapes lists them. This puzzle is too slow to make in src/main.tests.
"$PROGRAM" hint 9 -g hard 1:A8 2:K10-N10 4:N5-N7 6:G1,H1 7:D10 10:C7-C9 11:I1,J1 12:G2-I2,G3,H3,J3 \
  13:L1-N1,L2,M2,M3,N3,M4 14:H7-H9 15:K6,K7 16:A5 > hint.txt
diff hint.txt - <<'END'
No. 9 · hard · walking
Right so far. Squares to go: 46.
The 1st piece has only a few shapes. Of those that leave the others room, and no square out of their reach, all have A7, and none has B7.
  A7 A8 B8: fits
  B7 A8 B8: strands A7
  A8 B8 B9: no room for the 10th piece
END

# Here the way on in a hard puzzle is a medium step, so its page has to teach that.
"$PROGRAM" hint 6 --grade hard 1:B8,B9,A10-B11,C11 2:A3,A4-B6,C6 3:A1-B2,B3 4:E1-J1,F2 \
  5:C10-E10,D11-G11 6:F9,I9,F10-J10,H11-J11 7:A7-A9,B7 8:K5-M5 9:M1 10:C4,C5,D5,D6 11:M2-M4 12:L4 \
  13:L6,M6,M7 14:H3,G4,H4 15:K10,K11 16:D1,D2,E2 17:M8,J9-M9,L10,M10 18:G8-H9 19:C8,C9-E9 > hint.txt
diff hint.txt - <<'END'
No. 6 · hard · resting
Right so far. Squares to go: 11.
The 9th piece can't be finished without L1 K2.
END
"$PROGRAM" make pages --number 6 --grade hard > saved
grep -q 'be finished without' pages/buffalo-6-hard-resting.svg || { echo "its page doesn't say so"; exit 1; }

# Order and repeats don't matter, even with about as many marks as a command line can hold.
"$PROGRAM" hint 1 -p standing 12:F8-H9 9:B1 > hint.txt
"$PROGRAM" hint 1 -p standing $(yes '9:B1 12:h9-f8' | head -n 20000) | diff hint.txt -
