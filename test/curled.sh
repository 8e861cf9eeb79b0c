#!/bin/sh
# Has the built program, $PROGRAM, make the curled puzzles that are too slow for src/main.tests.
set -eu

"$PROGRAM" make pages -n 40 -c 2 -g medium -p curled > saved
"$PROGRAM" make pages -n 0 --grade hard --pose curled >> saved
diff saved - <<'END'
buffalo-40-medium-curled.svg
buffalo-40-medium-curled-answer.svg
buffalo-41-medium-curled.svg
buffalo-41-medium-curled-answer.svg
buffalo-0-hard-curled.svg
buffalo-0-hard-curled-answer.svg
END

# The largest number, at the largest grade.
"$PROGRAM" make pages -n 9223372036854775807 -g hard -p curled >> saved
[ "$(ls pages)" = "$(sort saved)" ]

python3 -c 'import sys, xml.dom.minidom as dom; [dom.parse(name) for name in sys.argv[1:]]' pages/*
