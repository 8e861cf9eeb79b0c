# Let the Buffalo Go

Makes printable pencil puzzles about taking a potter's mold off a clay buffalo, as A4 pages in SVG.

Each piece of the mold has one thumbprint, which gives its size, the way that it pulls and its turn to
leave. You pencil in the seams, so that every piece slides straight out without striking the buffalo or
a piece that's still waiting. On the answer page the pieces lie apart around the hollow, and hoofprints
lead down to the Mekong.

## Running it

    stet build                                       # writes tmp/main
    tmp/main make tmp/pages                          # one easy puzzle and its answer page
    tmp/main make tmp/pages --number 22 --count 4 --grade hard
    tmp/main make tmp/pages --grade medium --pose sleeping
    tmp/main explain 22 --grade hard                 # the reasoning, step by step

`make` saves files such as `buffalo-22-hard-resting.svg` and `buffalo-22-hard-resting-answer.svg`. Print
them from a browser. A puzzle takes from a tenth of a second to a few seconds to make. The poses are
standing, walking, resting and sleeping. A number, a grade and a pose always give the same puzzle, and
all three are on its pages.

| Grade | The hardest reasoning that it needs |
|-|-|
| easy | Which piece can get to a square, given sizes, arrows, the buffalo and the turns |
| medium | A square that a piece can't be finished without, or clay that only later pieces can get |
| hard | Comparing the last four or fewer shapes of one piece, to see which leave the others room, and no square that none of them can get |

## What's proved, checked and tested

**Proved:**
- **No other set of seams works** for any puzzle that's made (src/promises.stet). Each step of reasoning,
  of every kind, is true of every answer (src/solver.stet), and reasoning that finishes ends at the
  answer's pieces. That a person could find those steps, without guessing, is only tested.
- The check of an answer accepts exactly those that keep the rules (src/puzzle.stet): no piece strikes
  the buffalo or a waiting piece, however far it's pulled; every square of clay is in exactly one piece;
  and each piece is joined up, holds its thumbprint and has that size.
- The sets that all this rests on hold, count, combine, slide and flood the right squares
  (src/grid.stet).

The proofs are about the puzzle in memory, and about calls that return. Turning a pose into squares,
drawing the pages, wording the reasoning and reading the command line are only tested.

**Checked on every puzzle** before it can be drawn or explained. The program stops if one fails.
- Its answer keeps the rules, and reasoning no harder than its grade finds every seam.
- A medium or hard one uses its own kind of reasoning at least three times, and in every puzzle the
  turns rule something out at least twice.
- Its pieces have from 3 squares to 8, 9 or 11, and those under the belly wait for another piece.
- The reasoning of an easier grade gets stuck, and its buffalo and clay are those of its pose.

It's proved that no puzzle gets around these. The proofs take the solver's word for which reason a step
used, and for each reason's grade, and they take the pose's word for which squares are under the belly.

**Only tested,** mostly on the 14 puzzles in src/samples.tests, which are No. 1 of each grade and pose
and two rare ones:
- That a number, a grade and a pose still give the same pieces, thumbprints and arrows.
- That the search for a puzzle ends, and that nothing panics.
- That no step is a guess: a model of a person with a pencil (src/pencil.tests) gets each sentence of
  `explain` from the ones before it, by the reason that it gives. It also follows 1,000 small molds.
- That a harder reason is only used when the simpler ones are stuck, and that a medium or hard page names
  all the reasoning of its own grade.
- That a horn hooks over a square that can only go sideways.
- That the pages show the puzzle and its answer: the clay, the thumbprints, the letters and numbers
  around the grid, the key's seams and turns, and the squares that the buffalo and its hollow cover.
- That no piece overlaps another, the hollow or the hoofprints.
- That following the sentences of `explain` pencils in the whole answer, and that its table agrees.
- That gray pencil has a contrast of at least 4.5 to 1 on the darkest wash.

In case the proofs misstate the rules, a separate search of all shapes also confirms the steps on 1,000
small molds, and the one answer of each sample and of easy puzzles with generated numbers.

The tests read the SVG and don't render it. How it looks, with its filters, was only checked by eye, in
Chromium.
