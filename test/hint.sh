#!/bin/sh
# Asks the built program, $PROGRAM, for hints.
set -eu

# A hint that compares shapes lists them. This puzzle is too slow to make in src/main.tests.
"$PROGRAM" hint 9 -g hard 1:A8 2:K10-N10 4:N5-N7 6:G1,H1 7:D10 10:C7-C9 11:I1,J1 12:G2-I2,G3,H3,J3 \
  13:L1-N1,L2,M2,M3,N3,M4 14:H7-H9 15:K6,K7 16:A5 > hint.txt
diff hint.txt - <<'END'
No. 9 · hard · walking
Right so far. Squares to go: 46.
The 1st piece has only a few shapes. Of those that leave the others room, and no square out of their reach, all have A7, and none has B7.
  A7 A8 B8: fits
  B7 A8 B8: strands A7
  A8 B8 B9: no room for the 10th piece
END

# Order and repeats don't matter, even with about as many marks as a command line can hold.
"$PROGRAM" hint 1 -p standing 12:F8-H9 9:B1 > hint.txt
"$PROGRAM" hint 1 -p standing $(yes '9:B1 12:h9-f8' | head -n 20000) | diff hint.txt -
