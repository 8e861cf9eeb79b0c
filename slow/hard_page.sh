#!/bin/sh
# No. 6, hard, resting takes minutes to make in the tests' unoptimized build, so run this by hand:
#   stet build && PROGRAM=$PWD/tmp/main slow/hard_page.sh
set -eu

folder=$(mktemp -d)
trap 'rm -r "$folder"' EXIT
cd "$folder"

# Here the way on in a hard puzzle is a medium step, so its page has to teach that.
"$PROGRAM" hint 6 --grade hard 1:B8,B9,A10-B11,C11 2:A3,A4-B6,C6 3:A1-B2,B3 4:E1-J1,F2 \
  5:C10-E10,D11-G11 6:F9,I9,F10-J10,H11-J11 7:A7-A9,B7 8:K5-M5 9:M1 10:C4,C5,D5,D6 11:M2-M4 12:L4 \
  13:L6,M6,M7 14:H3,G4,H4 15:K10,K11 16:D1,D2,E2 17:M8,J9-M9,L10,M10 18:G8-H9 19:C8,C9-E9 > hint.txt
diff hint.txt - <<'END'
No. 6 · hard · resting
Right so far. Squares to go: 11.
The 9th piece can't be finished without L1 K2.
END
"$PROGRAM" make pages --number 6 --grade hard > saved
grep -q 'be finished without' pages/buffalo-6-hard-resting.svg || { echo "its page doesn't say so"; exit 1; }
