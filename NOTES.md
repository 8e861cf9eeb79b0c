# Notes

## Rules that must always hold
1. The printed answer works, and no other set of seams does. Every piece has its thumbprint's size, is in
   one piece, and slides out on its turn without striking the buffalo or a piece that's still waiting.
2. I never have to guess, and the grade tells me the hardest reasoning that I'll need, as README.md defines
   it. A puzzle page names all the medium and hard reasoning that its grade may need, and none that's harder.
3. A horn always hooks over a square that can only go sideways. The clay under the belly always waits: each
   piece with a square right under the belly has an earlier piece in its path. The clay below that row may
   be the first to leave.
4. The pages show the real puzzle. The puzzle page gives no seam away, and on the answer page the pieces lie
   apart, clear of the hollow and the hoofprints.
5. Nothing on a page overlaps or leaves the sheet. In Liberation Serif and in DejaVu Serif, for any number,
   no text overlaps anything or comes within 10 mm of the sheet's edge.
6. My pencil shows clearly over the paint.
7. I can always tell clay from buffalo. A square is all one or the other, and the bare paper around the
   drawing counts as buffalo. The drawing may clip the edge of a square of clay, but not its middle half.
8. The same number, grade and pose always give me the same puzzle.
9. A right mark is never called wrong, and a wrong one is never let through.
10. From any right, unfinished marks, a hint gives me a new, true square, by reasoning no harder than the
    grade. It has no step that I must take on trust, and none that I don't need. So following hints always
    finishes the puzzle.
11. Whenever `hint` judges or refuses my marks, it tells me which puzzle it used.

## Other rules
**Puzzles**
- A turn is one straight pull of one piece, right off the grid. A piece may slide through the place of one
  that has already gone.
- Pieces have at least 3 squares, and at most 8, 9 or 11 by grade. No reasoning relies on that.
- In every puzzle the turns rule something out at least twice, when sizes and arrows alone are stuck.
  A medium or hard one uses its own kind of reasoning at least three times.
- A number that the program picks is below a million.
- The curled buffalo is at least 8 squares wide and 7 tall. Its back is one round curve, its head is turned
  in with the eyes shut, its legs are folded, and its tail wraps toward its muzzle. Its outline alone tells
  it from the sleeping one. Its puzzles take about as long to make as the others of their grade.

**Pages**
- Harder grades have a slightly larger grid. Its squares are at least 12 mm wide, and the story, rules and
  advice around it are in 3.9 mm type.
- The puzzle's number picks the buffalo's color.
- A puzzle page gives a sample mark, which is the same on every page and is right for no puzzle.
- On the answer page each piece has moved the way of its arrow, but may also be nudged aside to make room,
  even to where its arrow points at the hollow.
- The answer page's key has the puzzle's letters and numbers, and squares at least 6 mm wide. Each
  scattered piece has its turn beside its thumbprint, in type whose size is at least 2.5 mm.

**Hints**
- A hint reasons in the order of `explain`. An earlier step is printed whole, even if only one of its
  squares matters.
- "A few shapes" is four or fewer at that point in the hint, so a step that's needed to get down to four is
  printed. A shape that would strike a waiting piece, or block an earlier one, has "no room" for that piece.
- A mark has no spaces, and its numbers are plain digits, which may have leading zeros.
- `hint` refuses the first mark that it can't accept, on standard error, and exits with 2. It quotes the
  mark whole and as it was typed, backslashes, quotes and tabs too. A line break, or another character that
  a terminal would act on, is escaped once, as in `\x0a`.

**The command line**
- A wrong command line exits with 2. A mark like `-A1` counts as an unknown option, so that complaint comes
  before any puzzle is chosen, and names none.
- `make` creates its folder, and replaces pages of the same name. It exits with 1 if it can't save, and
  keeps the pages that it has saved. So it does if it can't print a page's name, as when piped to `head`,
  and the last puzzle may then lack its answer page.
