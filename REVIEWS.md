# Reviews

## 2027-01-07, at 0fefbf8 (after the curled pose)

**No bug found.** What was tried, on the built program, with checkers that share none of its code:
- **1,721 puzzles** of every grade and pose, with numbers from 0 to near the largest, read back from their
  pages. A search of all shapes found just one answer for each, the one on its answer page. No piece
  overlapped another, the hollow or the hoofprints, or left the sheet. No hoofprint touched the key, and
  no turn's type was under 2.5 mm. Nothing panicked.
- **Time,** making four at once: curled took no longer on average than the other poses of its grade. The
  slowest of all was No. 41, hard, resting, at 8 s.
- **130 of those puzzles, solved by `explain` and by hints,** from a blank page and from scattered right
  marks, in about 10,600 calls. Every step followed by the reason that it gave, no hint had a step to
  spare, and the shapes, verdicts and squares to go were right. Random wrong marks were listed exactly.
- **Odd command lines:** empty, huge, signed, accented and doubled marks, the edges of `--number` and
  `--count`, and odd folder names.
- **Saving:** a linked folder, a page that's a link or a folder (refused, exit 1), a page cut short
  (replaced), four `make`s into one folder at once, and a full or closed standard output.
- **By eye,** in Chromium: every pose, curled facing both ways and in each color, and the tightest answer
  pages. A puzzle page printed to PDF takes one sheet. No printer or other renderer was tried.

**For the owner to decide:** should `hint` say which puzzle it checked? Leaving out `--pose` or `--grade`
checks the marks against another puzzle, and nothing in the reply shows that. On No. 5, easy, curled,
`4:A1-C1` is right, but `hint 5 4:A1-C1` says "The 4th piece doesn't have A1 B1 C1." That's as the hint
ticket asks, and the page's own command has both options. But a curled puzzle always needs `--pose`, so
the slip is now easier to make.

## 2027-01-07, at 542eee8 (a second look, where the first didn't)

**No bug found.** What was tried:
- **Grades,** on 1,800 puzzles with random numbers, 120 of each grade and pose. A separate solver, with
  README's kinds of reasoning, read them from their pages. It finished each at its grade, and no medium or
  hard one at the grade below. No easy one fell to sizes and arrows alone. No two were alike, none
  panicked, and the slowest took 6.4 s.
- **About 42,000 hints from awkward marks,** on 133 of those, through a copy of the command that takes many
  sets of marks at once: one square, one piece, all but one piece, the farthest squares, a blank patch,
  and the places where simpler reasoning sticks. Each ended on the step that `explain`'s order gives, with
  no leap and no spare step. The longest reply had 8 lines.
- **Pages that were printed earlier:** 90 puzzles are the same from builds of 391df85 (the first README)
  and ecc7270 (before hints), and so is `explain` from the second. A page's bytes were the same with
  `--count`, and on one core in another locale.
- **Stopping `make`,** by Ctrl-C, a kill or a limit on file size, left only whole pages. A failed save kept
  the old page.
- **Slips of the hand:** options after marks, repeated or misspelled options, a missing number, and marks
  such as `4th:A1`, `4:A1,` and `4:A1 B1`. Of a repeated option the last counts. The given cases pass.
- **Printing** to PDF on US Letter, in Chromium: a puzzle page and two answer pages take one sheet each.

**For the owner to decide:**
1. **Should a hard page also name the medium reasoning?** It only says to sketch a piece's few shapes.
   With that (four shapes or fewer) and the easy steps, 297 of 600 hard puzzles get stuck. No. 6, hard,
   resting sticks with 11 squares to go. The way on is "The 9th piece can't be finished without L1 K2",
   which only a medium page teaches, and that piece then has 17 shapes. README promises only a page's own
   grade, but someone who's handed just a hard page isn't told all that they'll need.
2. **Is a medium puzzle still medium if careful counting solves it?** README's easy reasoning is "which
   piece can get to a square, given sizes". The solver counts only the way from the thumbprint, and not the
   squares that a piece must spend to join up what it already has. If a piece can get a square only when
   some shape of its size has it, the easy steps finish 196 of 600 medium puzzles. No. 6, medium, resting
   needs that just once: the 9th piece has two squares left to join E2 to C3, so it can't get F2 or E4.
   No hard puzzle fell to medium reasoning in this way.
3. **Should the rules keep a margin in any font?** With neither Palatino nor Liberation Serif installed,
   and DejaVu Serif in their place, the first line of the rules ends about 3 mm from the sheet's right
   edge. It stays on the sheet, but a printer may clip it. No printer was tried.
