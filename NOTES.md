# Notes

## Open questions
- The brief says "a horn hooks over one square" and "the clay under the belly must wait". They could be
  examples, or promises. They're taken as promises that every puzzle keeps.
- The brief doesn't say whether two pieces can share a turn, or turn a corner. They can't: one piece
  leaves on each turn, in one straight pull, right off the grid.
- The brief only says that the pieces "lie apart" on the answer page. Each takes the nearest free place,
  so about one page in a thousand has a piece whose arrow points at the hollow, as the 8th does in
  No. 433, easy, walking. Should such a place be ruled out, at the cost of a wider scatter?
- The brief doesn't say how much of the clay is "under the belly". It's taken to be the row that touches
  the belly. The clay below that, between the legs, may be the first to leave.

## Rules that must always hold
1. The printed answer works: every piece has its thumbprint's size, is in one piece, and slides out on
   its turn without striking the buffalo or a piece that's still waiting.
2. No other set of seams works.
3. I never have to guess, and the grade tells me the hardest reasoning that I'll need.
4. A horn always hooks over a square that can only go sideways, and the clay under the belly always has
   to wait for another piece.
5. The pages show the real puzzle: the puzzle page gives no seam away, and on the answer page the pieces
   lie apart, clear of the hollow and the hoofprints.
6. My pencil shows clearly over the paint.
7. The same number, grade and pose always give me the same puzzle.

## Other rules
- A square is all buffalo or all clay. The bare paper around the drawing counts as buffalo. The drawing
  may clip the edge of a square of clay, but keeps out of its middle half.
- A piece may slide through the place of one that has already gone.
- Pieces have at least 3 squares, and at most 8, 9 or 11 by grade. No reasoning relies on that.
- Harder grades have a slightly larger grid.
- In every puzzle the turns rule something out at least twice, when sizes and arrows alone are stuck.
  A medium or hard one uses its own kind of reasoning at least three times.
- "The clay under the belly waits" means that each piece with a square right under the belly has an
  earlier piece in its path.
- Unless a pose is chosen, consecutive numbers go through the four poses. The number also picks the
  buffalo's color. A number that the program picks is below a million.
- On the answer page each piece has moved the way of its arrow, but may also be nudged aside to make room.
- `make` creates its folder, and replaces pages of the same name. It exits with 1 if it can't save, and
  keeps the pages that it has saved. So it does if it can't print a page's name, as when piped to `head`,
  and the last puzzle may then lack its answer page. A wrong command line exits with 2.
