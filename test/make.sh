#!/bin/sh
# Has the built program, $PROGRAM, make the puzzles that are too slow for src/main.tests.
set -eu

"$PROGRAM" make pages -n 40 -c 2 -g medium -p curled > saved
"$PROGRAM" make pages -n 0 --grade hard --pose curled >> saved
diff saved - <<'END'
buffalo-40-medium-curled.svg
buffalo-40-medium-curled-answer.svg
buffalo-41-medium-curled.svg
buffalo-41-medium-curled-answer.svg
buffalo-0-hard-curled.svg
buffalo-0-hard-curled-answer.svg
END

# The other poses at the largest grade, the largest number, and a number that the program picks.
"$PROGRAM" make pages --number 0 --count 4 --grade hard >> saved
"$PROGRAM" make pages --number 9223372036854775807 >> saved
"$PROGRAM" make pages -n 9223372036854775807 -g hard -p curled >> saved
"$PROGRAM" make pages >> saved
[ "$(ls pages)" = "$(sort saved)" ]
[ "$(wc -l < saved)" -eq 20 ]

# A viewer shows nothing at all of an SVG file that isn't well formed.
python3 -c 'import sys, xml.dom.minidom as dom; [dom.parse(name) for name in sys.argv[1:]]' pages/*
