# Reviews

## 2027-01-07, at 0fefbf8 (after the curled pose)

**No bug found.** What was tried, on the built program, with checkers that share none of its code:
- **1,721 puzzles** of every grade and pose, with numbers from 0 to near the largest, read back from their
  pages. A search of all shapes found just one answer for each, the one on its answer page. No piece
  overlapped another, the hollow or the hoofprints, or left the sheet. No hoofprint touched the key, and
  no turn's type was under 2.5 mm. Nothing panicked.
- **Time,** making four at once: curled took no longer on average than the other poses of its grade. The
  slowest of all was No. 41, hard, resting, at 8 s.
- **130 of those puzzles, solved by `explain` and by hints,** from a blank page and from scattered right
  marks, in about 10,600 calls. Every step followed by the reason that it gave, no hint had a step to
  spare, and the shapes, verdicts and squares to go were right. Random wrong marks were listed exactly.
- **Odd command lines:** empty, huge, signed, accented and doubled marks, the edges of `--number` and
  `--count`, and odd folder names.
- **Saving:** a linked folder, a page that's a link or a folder (refused, exit 1), a page cut short
  (replaced), four `make`s into one folder at once, and a full or closed standard output.
- **By eye,** in Chromium: every pose, curled facing both ways and in each color, and the tightest answer
  pages. A puzzle page printed to PDF takes one sheet. No printer or other renderer was tried.

**For the owner to decide:** should `hint` say which puzzle it checked? Leaving out `--pose` or `--grade`
checks the marks against another puzzle, and nothing in the reply shows that. On No. 5, easy, curled,
`4:A1-C1` is right, but `hint 5 4:A1-C1` says "The 4th piece doesn't have A1 B1 C1." That's as the hint
ticket asks, and the page's own command has both options. But a curled puzzle always needs `--pose`, so
the slip is now easier to make.
