# Notes

## Open questions
None.

## Rules that must always hold
1. In a tray that's called jammed, no set of pieces can slide along a row or a column, even if each
   piece is stuck when I try it alone.
2. Pieces never overlap each other or a wall.
3. An answer uses only my shapes, and no more of each than I have.
4. If my layout is rejected, the group that's named really moves in the direction that's named.
5. If I'm told that no emptier tray exists, or that the tray can't be jammed, that's true. So is
   every last line that I get when time runs out.
6. A count without "At least" is exact, whatever else is in the stock. It's how many trays `find` draws
   for just that set, with `--pieces all` and a large enough `-n`.
7. "At least" never overstates, and "That's every jam" means that no set is missing.
8. With `--pieces`, whatever is drawn or counted is a jam of exactly that many of my pieces, and the
   last line is true.
9. The memory that `count` takes doesn't grow with the number of solutions.
10. No piece in an answer covers an engraved square, and every `*` is drawn where I put it.
11. A tray or a layout with no `*` gets the answers that it got before `*` was allowed, and as fast.
12. Spaces, blank lines and `#` around the floor change no finished count, verdict or last line, and
    make next to no difference to the time.
13. Once it's set up, a search stops within about a second of `-t`, apart from drawing. README.md names
    the few other things that can overrun.

## Other rules
- Fewest pieces wins, and the fewest covered squares breaks a tie. So without `--pieces`, if the shapes
  whose count isn't 0 differ in size, a finished `find` says "No jam has fewer pieces, or as few that
  cover fewer squares." A shape that can't fit counts for that too, and it's said even of a jam that uses
  the whole stock.
- An empty tray is no jam.
- An engraved square is floor, so it holds nothing in place, and a group that could slide onto it
  rattles. It's one of the tray's squares in "covering 13 of 20 squares".
- The last lines speak only of the jams that leave every `*` showing. A tray of nothing but `*` is one
  that can't be jammed, and isn't bad input. With `--pieces`, it gets "There's no jam of 3 pieces."
- With `--pieces`, a jam counts even if it would stay jammed with some pieces removed, or is in several
  parts that don't touch.
- If time runs out for `find --pieces N`, and no N of the pieces that can fit cover fewer squares than the
  drawn jams, it says that only ties may be missing. `count --pieces` has no such line.
- `--pieces all` is the sum of the stock's counts, even of shapes that can't fit. It's bad input if
  that's 0, or if a shape is unlimited.
- A shape's count has to fit in 63 bits, and so do the N of `--pieces` and the sum that `all` stands
  for. Anything larger is bad input.
- `count` spells a shape as it was first given, even if that was with a count of 0, and a family's
  members by their own names. Shapes are in ASCII order of those spellings. Lines go by fewest
  solutions, then in ASCII order of the set, whose counts have no commas.
- For `count`, a turn makes no new solution if it leaves the tray and that set as they were. So a set and
  its mirror image each get a line, if pieces can't be flipped.
- If time runs out without `--pieces`, `count` lists only sets of the fewest pieces found so far. Unless
  fewer have been ruled out, its last line says that they may do, and gives the fewest that haven't been.
- A count that's cut short may be well below the number of jams that were met, since it can't tell which
  of them were turns of each other.
- Pieces only slide. Twisting a piece in the tray or lifting it out doesn't count as a move.
- Trays that are rotations or reflections of each other count once, if that turn leaves both the tray
  and the stock as they were. It may swap two shapes of which there are equally many, and shapes that
  can't fit or have a count of 0 make no difference.
- For ties and counts alike, a turn only leaves the tray as it was if it takes each `*` to a `*`, and a
  shape that fits nowhere but over a `*` is one that can't fit.
- A search that finishes gives the same answer on every run, on any number of cores. If more trays
  tie than were asked for, it draws the first that it finds, so another version may draw others.
- The time limit runs from the start of setting up, so if that takes longer, there's no search at all.
- A tray that's refused for its memory is bad input, and the message gives the size of the box around its
  floor. If the machine won't say how much it has, any tray is tried.
- In a drawing, squares with the same letter are one piece only if they're joined edge to edge. `find`
  uses letters again after 52 pieces, but never on pieces that touch.
- The group that `check` names is everything that would slide if the tray were tilted, in the first of
  up, down, left and right in which anything does.
- A layout with no pieces, or one that the given stock can't supply, is bad input and not a rejection,
  since there may be no group to name.
- The counts of a shape that's given twice are added together. A shape that can't fit is never
  placed.
- A tray's argument that looks like 8x6 is a size. For a file of that name, write ./8x6.
