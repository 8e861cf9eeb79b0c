# Notes

## Open questions
- The brief says "a horn hooks over one square" and "the clay under the belly must wait". They could be
  examples, or promises. They're taken as promises that every puzzle keeps.
- The brief doesn't say whether two pieces can share a turn, or turn a corner. They can't: one piece
  leaves on each turn, in one straight pull, right off the grid.

## Rules that must always hold
1. The printed answer works: every piece has its thumbprint's size, is in one piece, and slides out on
   its turn without striking the buffalo or a piece that's still waiting.
2. No other set of seams works.
3. I never have to guess, and the grade tells me the hardest reasoning that I'll need.
4. A horn always hooks over a square that can only go sideways, and the clay under the belly always has
   to wait for another piece.
5. The pages show the real puzzle: the puzzle page gives no seam away, and on the answer page the pieces
   lie apart, clear of the hollow and the hoofprints.
6. My pencil shows clearly over the paint.
7. The same number, grade and pose always give me the same puzzle.
