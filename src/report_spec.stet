// What each report has to say, in terms of the layout, the group and the way that it moves.
part of report

// The text is the report on a jammed layout, with some labels that tell its pieces apart.
pub spec fn shows_jam(text: [u8], layout: Layout, style: Style) -> Bool {
  any labeled: Drawing {
    identical(labeled.layout, layout)
      and tell_apart(layout.pieces, labeled.labels)
      and text == jam_report(labeled, style)
  }
}

pub spec fn jam_report(drawing: Drawing, style: Style) -> List<u8> {
  heading(drawing.layout).bytes + drawn(drawing, drawing.labels, style)
}

pub spec fn rejection(
  drawing: Drawing,
  direction: Direction,
  group: [Bool],
  style: Style,
) -> List<u8> {
  names = member_names(drawing, group)
  (word, arrow) = movement(direction.down_by, direction.right_by)
  marks = range_list(0, drawing.labels.size)
    .map(i => if group.get(i) == true { arrow } else { drawing.labels.get(i) else ' ' })
  "It rattles: ".bytes
    + listed(names)
    + " can slide ".bytes
    + word
    + (if names.size > 1 { " together.\n".bytes } else { ".\n".bytes })
    + drawn(drawing, marks, style)
}

// Rows are printed from the top down, and columns from left to right.
spec fn movement(down_by: Int, right_by: Int) -> (List<u8>, Char) {
  if down_by < 0 { return ("up".bytes, '↑') }
  if down_by > 0 { return ("down".bytes, '↓') }
  if right_by < 0 { ("left".bytes, '←') } else { ("right".bytes, '→') }
}

spec fn member_names(drawing: Drawing, group: [Bool]) -> List<List<u8>> {
  is_member = group.last() else return []
  member_names(drawing, group[..group.size - 1])
    + if is_member { [name_of(drawing, group.size - 1)] } else { [] }
}

// No other piece has the same label, or else the name gives a square that this one covers.
spec fn name_of(drawing: Drawing, i: Int) -> List<u8> {
  label = drawing.labels.get(i) else return []
  if drawing.labels.count_of(label) == 1 { return "{label}".bytes }
  square = drawing.layout.pieces[i].squares.first() else return []
  "{label} (row {square.row + 1}, column {square.column + 1})".bytes
}

spec fn listed(names: [List<u8>]) -> List<u8> {
  last = names.last() else return []
  if names.size == 1 { last } else { names[..names.size - 1].join(", ") + " and ".bytes + last }
}

spec fn drawn(drawing: Drawing, marks: [Char], style: Style) -> List<u8> {
  match style {
    :outlined => picture.picture_of(drawing.layout, marks)
    :plain => drawing.plain_rows(drawing.layout.tray.rows.size)
  }
}
