# Notes

## Open questions
- SPEC.md asks both for "as few pieces as possible" and for "the emptiest" trays. With shapes of
  different sizes these can disagree. Fewest pieces wins, and the fewest covered squares breaks a
  tie.
- SPEC.md doesn't say whether a piece may be turned or flipped over. Both are allowed, unless the
  user says otherwise.
- Nothing slides in an empty tray, but that's no puzzle. A jammed tray has at least one piece.
- SPEC.md sets no limit on a tray or a stock, and doesn't mention time. `-t` can't interrupt the work
  of listing placements, which takes 2 s for all 369 octominoes, 3 s for `5000x5000 T4` and over half a
  minute for a shape of 22,000 squares. Should `-t` cut that short, with no answer, or should sizes
  have a fixed limit? For now, `find` only refuses a tray that's too large for the machine's memory.

## Rules that must always hold
1. In a tray that's called jammed, no set of pieces can slide along a row or a column, even if each
   piece is stuck when I try it alone.
2. Pieces never overlap each other or a wall.
3. An answer uses only my shapes, and no more of each than I have.
4. If my layout is rejected, the group that's named really moves in the direction that's named.
5. If I'm told that no emptier tray exists, or that the tray can't be jammed, that's true. So is
   whatever I'm told of the fewest pieces when time runs out.

## Other rules
- Pieces only slide. Twisting a piece in the tray or lifting it out doesn't count as a move.
- Trays that are rotations or reflections of each other count once, if that turn leaves both the tray
  and the stock as they were. It may swap two shapes of which there are equally many, and shapes that
  can't fit or have a count of 0 make no difference.
- A search that finishes gives the same answer on every run, on any number of cores. If more trays
  tie than were asked for, it draws the first that it finds, so another version may draw others.
- The time limit is looked at between rounds of the search. Setting up and drawing aren't cut short, so
  a huge tray, a huge stock or very many ties can overrun it.
- A tray that's refused for its memory is bad input. If the machine won't say how much it has, any tray
  is tried.
- In a drawing, squares with the same letter are one piece only if they're joined edge to edge. `find`
  uses letters again after 52 pieces, but never on pieces that touch.
- The group that `check` names is everything that would slide if the tray were tilted, in the first of
  up, down, left and right in which anything does.
- A layout with no pieces, or one that the given stock can't supply, is bad input and not a rejection,
  since there may be no group to name.
- The counts of a shape that's given twice are added together. A shape that can't fit is ignored.
- A tray's argument that looks like 8x6 is a size. For a file of that name, write ./8x6.
