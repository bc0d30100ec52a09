// Words the program's results.
import ./drawing { Drawing, describe_square }
import ./grid { Direction }
import ./picture
import ./referee { Group }

pub type Style = outlined | plain

table arrow(direction: Direction) -> Char {
  :up    => '↑'
  :down  => '↓'
  :left  => '←'
  :right => '→'
}

pub fn jammed(drawing: Drawing, style: Style) -> Text {
  proved require referee.is_jammed(drawing.layout)

  layout = drawing.layout
  pieces = layout.pieces.size.with_noun("piece", "pieces")
  floor = layout.tray.floor().size.with_noun("square", "squares")
  "Jammed by {pieces}, covering {layout.covered_count().with_commas()} of {floor}:\n"
    + render(drawing, drawing.labels, style)
}

pub fn loose(drawing: Drawing, direction: Direction, group: Group, style: Style) -> Text {
  proved require referee.can_slide(drawing.layout, group, direction)

  var names = List<Text>(), marks = copy drawing.labels, uses = Map<Char, Int>()
  for label in drawing.labels { uses.increment(label) }
  for i, label in drawing.labels {
    if not group[i] { continue }
    marks[i] = arrow(direction)
    place = describe_square(drawing.layout.pieces[i].squares[0])
    names.push(if uses.get(label) == 1 { "{label}" } else { "{label} ({place})" })
  }

  together = if names.size > 1 { " together" } else { "" }
  "It rattles: {list_in_words(names)} can slide {direction.name}{together}.\n"
    + render(drawing, marks, style)
}

fn render(drawing: Drawing, marks: [Char], style: Style) -> Text {
  match style {
    :outlined => picture.draw(drawing.layout, marks)
    :plain => drawing.plain()
  }
}

fn list_in_words(names: [Text]) -> Text {
  if names.size < 2 { return names.join("") }
  "{names[..names.size - 1].join(", ")} and {names[names.size - 1]}"
}
