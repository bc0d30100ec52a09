# Notes

## Open questions
- SPEC.md asks both for "as few pieces as possible" and for "the emptiest" trays. With shapes of
  different sizes these can disagree. Fewest pieces wins, and the fewest covered squares breaks a
  tie.
- SPEC.md doesn't say whether a piece may be turned or flipped over. Both are allowed, unless the
  user says otherwise.
- Nothing slides in an empty tray, but that's no puzzle. A jammed tray has at least one piece.

## Rules that must always hold
1. In a tray that's called jammed, no set of pieces can slide along a row or a column, even if each
   piece is stuck when I try it alone.
2. Pieces never overlap each other or a wall.
3. An answer uses only my shapes, and no more of each than I have.
4. If my layout is rejected, the group that's named really moves in the direction that's named.
5. If I'm told that no emptier tray exists, or that the tray can't be jammed, that's true.
