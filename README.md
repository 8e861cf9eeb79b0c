# Let the Buffalo Go

Makes printable pencil puzzles about taking a potter's mold off a clay buffalo, as A4 pages in SVG.

Each piece of the mold has one thumbprint, which gives its size, the way that it pulls and its turn to
leave. You pencil in the seams, so that every piece slides straight out without striking the buffalo or
a piece that's still waiting. On the answer page the pieces lie apart around the hollow, and hoofprints
lead down to the Mekong.

## Running it

    stet build                                       # writes tmp/main
    tmp/main make tmp/pages                          # one easy puzzle and its answer page
    tmp/main make tmp/pages --number 22 --count 4 --grade hard
    tmp/main make tmp/pages --grade medium --pose sleeping
    tmp/main explain 22 --grade hard                 # the reasoning, step by step

`make` saves files such as `buffalo-22-hard-resting.svg` and `buffalo-22-hard-resting-answer.svg`. Print
them from a browser. A puzzle takes from a tenth of a second to a few seconds to make. The poses are
standing, walking, resting and sleeping. A number, a grade and a pose always give the same puzzle, and
all three are on its pages.

| Grade | The hardest reasoning that it needs |
|-|-|
| easy | Which piece can get to a square, given sizes, arrows, the buffalo and the turns |
| medium | A square that a piece can't be finished without, or clay that only later pieces can get |
| hard | Comparing the last four or fewer shapes of one piece, to see which leave the others room |

## What's proved, checked and tested

**Checked on every puzzle.** Its answer goes through a check of the rules before it can be drawn. It's
only kept if step-by-step reasoning of its grade finds every seam, and the clay under the belly waits.

**Proved** of any answer that passes the check (src/puzzle.stet): no piece strikes the buffalo or a
waiting piece, however far it's pulled; every square of clay is in exactly one piece; and each piece
holds its thumbprint and has that size. The sets of squares that this rests on, including how they're
counted, are only tested. So is the part of the check that says a piece is all joined up.

**Only tested:**
- That there's just one answer. It follows if every step of reasoning is sound, and a separate search of
  all shapes confirms the steps on 1,000 small molds, and the answer for each grade and pose.
- That the reasoning of an easier grade gets stuck, and that the search for a puzzle ends.
- That a horn hooks over a square that can only go sideways.
- That the pages show the puzzle and its answer, with no piece overlapping another or the hoofprints.
- That gray pencil has a contrast of at least 4.5 to 1 on the darkest wash.

The drawings in art/ were only checked by eye, in Chromium, against the squares in src/poses.stet.
