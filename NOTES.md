# Notes

## Rules that must always hold
1. In a tray that's called jammed, no set of pieces can slide along a row or a column, even if each
   piece is stuck when I try it alone.
2. Pieces never overlap each other, a wall or an engraved square, and every `*` is drawn where I put it.
3. An answer uses only my shapes, and no more of each than I have. With `--pieces`, whatever is drawn
   or counted is a jam of exactly that many.
4. If my layout is rejected, the group that's named really moves in the direction that's named.
5. Every last line is true, with or without `--pieces`, and whether or not time ran out. If I'm told
   that no emptier tray exists, or that the tray can't be jammed, that's so, and "That's every jam"
   means that no set is missing.
6. A count with "At least" never overstates. One without it is exact, whatever else is in the stock:
   it's how many trays `find` draws for just that set, with `--pieces all` and a large enough `-n`.
7. The memory that `count` takes doesn't grow with the number of solutions.
8. Spaces, blank lines and `#` around the floor change no finished count, verdict or last line, and
   make next to no difference to the time.
9. Once it's set up, a search stops within about a second of `-t`, apart from drawing. README.md names
   the few other things that can overrun.

## Other rules
### Jams
- Pieces only slide. Twisting a piece in the tray or lifting it out doesn't count as a move.
- An empty tray is no jam.
- With `--pieces`, a jam counts even if it's in several parts that don't touch.
- Two jams are one tie, or one solution, if a rotation or reflection takes one to the other and leaves
  both the tray and the pieces on hand as they were. It has to take each `*` to a `*`, and it may swap
  two shapes of which there are equally many. For `count`, the pieces on hand are that line's set, so a
  set and its mirror image each get a line if pieces can't be flipped. For `find`, they're the stock,
  without the shapes that have a count of 0, can't fit, or fit nowhere but over a `*`.

### What `find` and `count` print
- A search that finishes gives the same answer on every run, on any number of cores. If more trays
  tie than were asked for, it draws the first that it finds, so another version may draw others.
- Answers are drawn where the tray was drawn, with any wall that's around its floor.
- `find` uses letters again after 52 pieces, but never on pieces that touch.
- `count` spells a shape as it was first given, even if that was with a count of 0, and a family's
  members by their own names. Shapes are in ASCII order of those spellings. Lines go by fewest
  solutions, then in ASCII order of the set, whose counts have no commas.
- Without `--pieces`, a finished `find` says "No jam has fewer pieces, or as few that cover fewer
  squares." if the shapes whose count isn't 0 differ in size. A shape that can't fit counts for that
  too, and it's said even of a jam that uses the whole stock.
- If time runs out for `find --pieces N`, and no N of the pieces that can fit cover fewer squares than
  the drawn jams, it says that only ties may be missing. `count --pieces` has no such line.
- If time runs out without `--pieces`, `count` lists only sets of the fewest pieces found so far. Unless
  fewer have been ruled out, its last line says that they may do, and gives the fewest that haven't been.
- A count that's cut short may be well below the number of jams that were met, since it can't tell which
  of them were turns of each other.
- If setting up takes longer than the time limit, there's no search at all.

### What `check` prints
- The group that `check` names is everything that would slide if the tray were tilted, in the first of
  up, down, left and right in which anything does.
- A layout with no pieces, or one that the given stock can't supply, is bad input and not a rejection,
  since there may be no group to name.

### Input
- A tray's argument that looks like 8x6 is a size. For a file of that name, write ./8x6.
- In a drawing, squares with the same letter are one piece only if they're joined edge to edge.
- A tray of nothing but `*` is one that can't be jammed, and isn't bad input. With `--pieces 3`, it gets
  "There's no jam of 3 pieces."
- A tray that's refused for its memory is bad input, and the message gives the size of the box around its
  floor. If the machine won't say how much it has, any tray is tried.
- The counts of a shape that's given twice are added together. A shape that can't fit is never placed.
- `--pieces all` is the sum of the stock's counts, even of shapes that can't fit. It's bad input if
  that's 0, or if a shape is unlimited.
- A shape's count has to fit in 63 bits, and so do the N of `--pieces` and the sum that `all` stands
  for. Anything larger is bad input.
