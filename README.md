# Let the Buffalo Go

This program makes printable pencil puzzles about taking a potter's mold off a clay buffalo. It saves each
puzzle and its answer as A4 pages in SVG, and it gives hints when you're stuck.

Each piece of the mold has one thumbprint, which gives its size, the way that it pulls and its turn to
leave. You pencil in the seams, so that every piece slides straight out without striking the buffalo or
a piece that's still waiting. On the answer page the pieces lie apart around the hollow, and hoofprints
lead down to the Mekong.

## An example

Each puzzle page prints a command that begins with `buffalo`. That is this program, once it's built. To
build it under that name and put it on your path, run this in the project's folder:

    stet build -o tmp/buffalo
    export PATH="$PWD/tmp:$PATH"

Now make puzzle No. 14, and ask for a hint with the command that's on its page. Then tell it what you've
pencilled, and ask again.

    $ buffalo make tmp/pages --number 14
    buffalo-14-easy-resting.svg
    buffalo-14-easy-resting-answer.svg
    $ buffalo hint 14 --grade easy --pose resting
    No. 14 · easy · resting
    Right so far. Squares to go: 67.
    Only the 8th piece can get F8 G8.
    $ buffalo hint 14 --grade easy --pose resting 8:F8,G8
    No. 14 · easy · resting
    Right so far. Squares to go: 65.
    Only the 13th piece can get C6.

## The commands

**`buffalo make FOLDER`** saves a puzzle page and its answer page, which you can print from a browser. It
picks a number unless you give `--number`, and `--count` makes several puzzles with consecutive numbers.
Each takes from a moment to several seconds. `--grade` is easy unless you ask for medium or hard. The
numbers go through the poses standing, walking, resting and sleeping, unless you choose one with `--pose`.
A fifth pose, curled, comes only by name. A number, a grade and a pose always give the same puzzle, and all
three are on its pages.

The pages ask for Palatino, then Liberation Serif, and then any serif font. In Liberation Serif and in
DejaVu Serif, all text stays at least 10 mm from every edge. That isn't promised in a font wider than those.

**`buffalo hint NUMBER MARK...`** checks what you've pencilled. The mark `2:A9,A10-C10` gives the 2nd piece
A9, and the rectangle with corners A10 and C10. Thumbprints count as marked. If any mark is wrong, `hint`
lists just the mistakes. Otherwise it counts the squares to go, and gives the next step that wins a piece a
square, after only the steps that this needs. With `--nudge` it names the piece to look at, and no square.
Every reply begins with the name of the puzzle that was checked, and a complaint about a mark has it too.
If that isn't the name on your page, give its `--grade` and `--pose`.

**`buffalo explain NUMBER`** prints all the reasoning that solves a puzzle, and then the answer. It takes
`--grade` and `--pose` too.

## The grades

| Grade | The hardest reasoning that it needs |
|-|-|
| easy | You ask which piece can get to a square, given sizes, arrows, the buffalo and the turns. |
| medium | You find a square that a piece can't be finished without, or clay that only later pieces can get. |
| hard | You compare the last four or fewer shapes of one piece, to see which leave the others room, and no square that none of them can get. |

Easy reasoning counts only the way from the thumbprint: a piece can get a square if it has enough squares
left to reach it from there. Counting what a piece must spend to join itself up is beyond easy. Such
counting can stand in for the medium reasoning on some puzzles, and they're still medium. On No. 6, medium,
resting, the 9th piece needs its last two squares to join E2 to C3, so it can't get F2 or E4, and the easy
steps then finish the puzzle.

## What's proved, and what's only tested

**These are proved** for every puzzle that's made:
- Its answer keeps the rules above, and no other set of seams does.
- Each step of `explain` or of a hint is true of the answer, in the squares that it gives or rules out.
- Once your marks are read, a right one is never called wrong, and a wrong one is never let through. The
  puzzle is called finished just when all its clay is marked rightly.
- A hint is no harder than the grade, and ends by giving a piece squares that you haven't marked.

**These are checked on every run,** by the program's own solver. A puzzle is only made if reasoning of its
grade solves it, easier reasoning doesn't, the clay under the belly waits, and it keeps the limits on sizes
and steps in NOTES.md. A hint is only given if each step follows, and none can be dropped. All that's said
of a grade, here or in the proofs, rests on the solver's own account of its steps and how hard they are.

**The rest is only tested,** mostly on the sample puzzles in src/samples.tests. That includes reading the
command line and the marks, turning a pose into squares, wording the steps, the shapes listed under a hint,
and all that's on the pages. So is the promise that you never have to guess, for which a separate model of
a person with a pencil follows each sentence. It's also only tested that there's always a hint, that a
number keeps its puzzle, and that the program finishes without an error. The tests read the SVG and don't
render it, so how the pages look was only checked by eye, in Chromium.

To check a change, run `stet prove --thorough`, and then `stet test --thorough --scripts`. One slow test,
slow/hard_page.sh, is run by hand. NOTES.md lists the rules that a change has to keep.
