# Let the Buffalo Go

Makes printable pencil puzzles about taking a potter's mold off a clay buffalo, as A4 pages in SVG.

Each piece of the mold has one thumbprint, which gives its size, the way that it pulls and its turn to
leave. You pencil in the seams, so that every piece slides straight out without striking the buffalo or
a piece that's still waiting. On the answer page the pieces lie apart around the hollow, and hoofprints
lead down to the Mekong.

## Running it

    stet build                                       # writes tmp/main
    tmp/main make tmp/pages                          # one easy puzzle and its answer page
    tmp/main make tmp/pages --number 22 --count 4 --grade hard
    tmp/main make tmp/pages --grade medium --pose sleeping
    tmp/main explain 22 --grade hard                 # the reasoning, step by step
    tmp/main hint 14 14:F4 1:C2-D2 2:A9,A10-C10      # check these marks, and give one hint

`make` saves files such as `buffalo-22-hard-resting.svg` and `buffalo-22-hard-resting-answer.svg`. Print
them from a browser. A puzzle takes from a tenth of a second to a few seconds to make. The poses are
standing, walking, resting, sleeping and curled. The numbers go through the first four, and curled comes
only with `--pose curled`. A number, a grade and a pose always give the same puzzle, and all three are on
its pages.

The pages ask for Palatino, then Liberation Serif, and then any serif font. In Liberation Serif and in
DejaVu Serif, all text stays at least 10 mm from every edge. That isn't promised in a font wider than those.

`hint` takes a number, a grade and a pose as `explain` does. Each puzzle page has its own command, which
calls the program `buffalo`. A mark says what you've pencilled: `2:A9,A10-C10` gives the 2nd piece A9, and
the rectangle with corners A10 and C10. Thumbprints count as marked. If any mark is wrong, `hint` lists
just the mistakes. Otherwise it counts the squares to go, and gives the next step that wins a piece a
square, after only the steps that this needs. With `--nudge` it names the piece to look at, and no square.

Every reply begins with the name of the puzzle that was checked, such as `No. 5 · easy · walking`, and a
complaint about a mark has it too. If that isn't the name on your page, give its `--grade` and `--pose`.

| Grade | The hardest reasoning that it needs |
|-|-|
| easy | Which piece can get to a square, counting only the way from its thumbprint, given sizes, arrows, the buffalo and the turns |
| medium | A square that a piece can't be finished without, or clay that only later pieces can get |
| hard | Comparing the last four or fewer shapes of one piece, to see which leave the others room, and no square that none of them can get |

Easy reasoning counts only the way from the thumbprint: a piece can get a square if it has enough squares
left to reach it from there. Counting what a piece must spend to join itself up is beyond easy. Such
counting can stand in for the medium reasoning on some puzzles, and they're still medium. On No. 6, medium,
resting, the 9th piece needs its last two squares to join E2 to C3, so it can't get F2 or E4, and the easy
steps then finish the puzzle.

## What's proved, checked and tested

**Proved:**
- **The answer works, and no other set of seams does,** for every puzzle that's made (src/puzzle.stet,
  src/promises.stet). No piece strikes the buffalo or a waiting piece, however far it's pulled. Every
  square of clay is in exactly one piece. Each piece is joined up, holds its thumbprint and has that size.
- **Every step of `explain` or of a hint is true:** the piece has each square that the step gives it, and
  none that the step rules out (src/solver.stet, src/hint.stet). That you could find the steps without
  guessing is only tested. So are the shapes and verdicts that a hint lists under a step.
- **A right mark is never called wrong, and a wrong one is never let through** (src/hint.stet). The
  mistakes are exactly the squares marked for a piece that doesn't have them. A puzzle is called finished
  when all its clay is marked rightly, and only then.
- A rectangle in a mark means exactly the squares from one corner to the other, and is accepted just when
  they're all clay (src/marks.stet). Reading a mark's turn and corners, and adding several marks up, are
  only tested.
- **A hint is no harder than the grade, and ends by giving a piece squares that you haven't marked**
  (src/hint.stet). That there always is a hint is only tested.

**Checked on every puzzle.** It's proved that no puzzle is made unless it passes these:
- Reasoning no harder than its grade finds every seam, and the reasoning of an easier grade gets stuck.
- A medium or hard one uses its own kind of reasoning at least three times, and in every puzzle the
  turns rule something out at least twice.
- Its pieces have from 3 squares to 8, 9 or 11, and those under the belly wait for another piece.
- Its buffalo and clay are those of its pose.

**Checked on every hint:** each step follows from the marks and the steps before it, and dropping any
earlier step would spoil that. The check uses the solver's own code for each reason.

**What the proofs leave out,** for puzzles and hints alike:
- Whatever they say of a grade rests on the solver's own account: which steps it took, the reason for
  each, how hard that reason is, and when it's stuck.
- They cover the puzzle that the program works out, and not what it prints. Reading the command line,
  turning a pose into squares (those under the belly too), drawing the pages and wording the steps are
  only tested.
- They don't say that the program always finishes, or that it never stops with an error.

**Only tested,** mostly on the 17 puzzles in src/samples.tests, which are No. 1 of each grade and pose
and two rare ones:
- That a number, a grade and a pose still give the same pieces, thumbprints and arrows.
- That the numbers go through four poses, and never pick curled.
- That the search for a puzzle ends, and that nothing panics.
- That no step is a guess: a model of a person with a pencil (src/pencil.tests) gets each sentence of
  `explain` from the ones before it, by the reason that it gives. It also follows 1,000 small molds.
- That following hints finishes the puzzle, from a blank page or from scattered right marks, and that
  the count of squares to go is right.
- That the same model can follow each hint as it's printed, can't without any one of its earlier steps,
  and lists the same shapes and verdicts.
- That every reply of `hint`, and every complaint about a mark, names the puzzle as its page does.
  A refused mark is quoted as it was typed, on one line, with its line breaks escaped.
- That a harder reason is only used when the simpler ones are stuck, and that a page names all the medium
  and hard reasoning that its grade may need, and none that's harder. slow/hard_page.sh, which is run by
  hand, tries a hard puzzle that sticks without the medium reasoning.
- That a horn hooks over a square that can only go sideways.
- That the pages show the puzzle and its answer: the clay, the thumbprints, the letters and numbers
  around the grid and the key, the key's seams and turns, and the squares that the buffalo and its hollow
  cover. A puzzle page has its own `hint` command, and a sample mark that isn't right.
- That you can tell clay from buffalo. No drawing enters the middle half of a square of clay. The curled
  one covers at most a tenth of any, and at least a third of each of its own squares.
- That no piece overlaps another, the hollow or the hoofprints, and that the key is clear of all those
  and the river. Its squares are at least 6 mm wide, and a scattered piece's turn has 2.5 mm type or more.
- That no text on either page overlaps other text or comes within 10 mm of an edge, even with the longest
  number. That goes by a table of the letters' widths in those two fonts (src/lettering.tests). A turn in
  the key is clear of the buffalo and the seams, on any square.
- That following the sentences of `explain` pencils in the whole answer, and that its table agrees.
- That gray pencil has a contrast of at least 4.5 to 1 on the darkest wash.

In case the proofs misstate the rules, a separate search of all shapes also confirms the steps on 1,000
small molds, and the one answer of each sample and of easy puzzles with generated numbers.

The tests read the SVG and don't render it. How it looks, with its filters, was only checked by eye, in
Chromium.
