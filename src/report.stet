// Words the program's results.
import ./answer { Listing }
import ./drawing { Drawing, describe_square, tell_apart }
import ./grid { Direction }
import ./layout { Layout }
import ./picture
import ./referee { Group }
import ./standing { Standing }
import ./stock { Shortage, Stock }

part report_spec

pub type Style = outlined | plain

table arrow(direction: Direction) -> Char {
  :up    => '↑'
  :down  => '↓'
  :left  => '←'
  :right => '→'
}

pub fn jammed(drawing: Drawing, style: Style) -> Text {
  proved require referee.is_jammed(drawing.layout)
  claim result.bytes == jam_report(drawing, style)

  heading(drawing.layout) + render(drawing, drawing.labels, style)
}

fn heading(layout: Layout) -> Text {
  pieces = layout.pieces.size.with_noun("piece", "pieces")
  floor = layout.tray.floor_size().with_noun("square", "squares")
  "Jammed by {pieces}, covering {layout.covered_count().with_commas()} of {floor}:\n"
}

// Draws one of the search's jams.
pub fn found(layout: Layout, stock: ProofOnly<Stock>, style: Style) -> Text {
  proved require referee.is_jammed(layout) and stock.supplies(layout.pieces)
  claim shows_jam(result, layout, style)

  jammed(Drawing.of(layout), style)
}

// Says how much the search has settled.
pub fn conclusion(standing: Standing, stock: Stock) -> Text {
  Standing { piece_count, best, fewest_possible, is_complete, .. } = standing
  if piece_count is :exactly(count) { return exact_conclusion(standing, count) }

  match (best?.pieces, is_complete) {
    (none, true) => "These pieces can't jam this tray."
    (none, false) => "Time ran out before a jam was found. One would take {at_least(standing)}."
    (some(_), true) if stock.has_mixed_sizes() =>
      "No jam has fewer pieces, or as few that cover fewer squares."
    (some(_), true) => "No jam is emptier."
    (some(count), false) if count == fewest_possible =>
      "No jam has fewer pieces, but time ran out before all those with as few were tried."
    (some(_), false) =>
      "Time ran out, so there may be an emptier jam. It would take {at_least(standing)}."
  }
}

fn exact_conclusion(standing: Standing, piece_count: Int) -> Text {
  jam = "jam of {piece_count.with_noun("piece", "pieces")}"
  match (standing.best?.squares, standing.is_complete) {
    (some(_), true) => "No {jam} is emptier."
    (none, true) => "There's no {jam}."
    (some(squares), false) if squares == standing.fewest_squares =>
      "No {jam} is emptier, but time ran out before all the ties were tried."
    (some(_), false) => "Time ran out, so there may be an emptier {jam}."
    (none, false) => "Time ran out before a {jam} was found."
  }
}

// Lists the sets from the fewest solutions, and says whether that's all.
pub fn counts(listings: [Listing], standing: Standing, stock: Stock) -> Text {
  best = standing.best else return conclusion(standing, stock) + "\n"
  var text = ""
  for (solutions, set) in listings.map(it => (it.solutions, set_in_words(it, stock))).sorted() {
    if not standing.is_complete { text.add("At least ") }
    text.add("{solutions.with_noun("solution", "solutions")}: {set}\n")
  }

  text + count_conclusion(standing, best.pieces) + "\n"
}

// Each of the sets that are listed has so many pieces.
fn count_conclusion(standing: Standing, listed: Int) -> Text {
  if standing.is_complete {
    return "That's every jam of {listed.with_noun("piece", "pieces")}."
  }

  warning = "Time ran out, so there may be more sets and solutions"
  if standing.piece_count is :exactly(_) or standing.fewest_possible == listed {
    return "{warning}."
  }

  "{warning}, or a jam of fewer pieces. It would take {at_least(standing)}."
}

fn at_least(standing: Standing) -> Text {
  "at least {standing.fewest_possible.with_noun("piece", "pieces")}"
}

// This can be given to `find`, so its numbers have no commas.
fn set_in_words(listing: Listing, stock: Stock) -> Text {
  var shapes = List<(Text, Int)>()
  for i, count in listing.pieces_by_kind {
    if count > 0 { shapes.push((stock.kinds[i].spelling, count)) }
  }

  shapes.sorted().map(((spelling, count)) => "{spelling}:{count}").join(" ")
}

pub fn speed(test_count: Int, elapsed: Duration) -> Text {
  seconds = elapsed.float_seconds()
  total = "{test_count.with_commas()} shift-and-intersect tests in {seconds.to_fixed(2)} s"
  if seconds == 0.0 { return total }
  "{total}, or {(F64(test_count) / seconds / 1e6).to_fixed(1)} million a second"
}

pub fn loose(drawing: Drawing, direction: Direction, group: Group, style: Style) -> Text {
  proved require referee.can_slide(drawing.layout, group, direction)
  claim result.bytes == rejection(drawing, direction, group, style)

  var names = List<Text>(), marks = copy drawing.labels
  for i, name in piece_names(drawing) {
    invariant names.map(it => it.bytes) == member_names(drawing, group[..i])
    invariant marks.size == drawing.labels.size and every j, mark in marks {
      mark == if j < i and group[j] { arrow(direction) } else { drawing.labels[j] }
    }

    if not group[i] { continue }
    marks[i] = arrow(direction)
    names.push(name)
  }

  together = if names.size > 1 { " together" } else { "" }
  "It rattles: {list_in_words(names)} can slide {direction.name}{together}.\n"
    + render(drawing, marks, style)
}

pub fn shortage(drawing: Drawing, problem: Shortage) -> Text {
  names = piece_names(drawing)
  match problem {
    :unknown_shape(i) => "piece {names[i]} isn't one of the shapes"
    :too_many(i) => "there aren't enough pieces shaped like {names[i]}"
  }
}

// A piece is called by its label, and by its place too if another has the same label.
fn piece_names(drawing: Drawing) -> List<Text> {
  claim result.size == drawing.labels.size
  claim every i, name in result { name.bytes == name_of(drawing, i) }

  var counts = Map<Char, Int>()
  for done, label in drawing.labels {
    invariant every other: Char {
      (counts.get(other) else 0) == drawing.labels[..done].count_of(other)
    }

    counts.increment(label)
  }

  List.filled_by(drawing.labels.size, i => {
    label = drawing.labels[i]
    place = describe_square(drawing.layout.pieces[i].squares[0])
    if counts.get(label) == 1 { "{label}" } else { "{label} ({place})" }
  })
}

fn render(drawing: Drawing, marks: [Char], style: Style) -> Text {
  claim result.bytes == drawn(drawing, marks, style)

  match style {
    :outlined => picture.draw(drawing.layout, marks)
    :plain => drawing.plain()
  }
}

fn list_in_words(names: [Text]) -> Text {
  claim result.bytes == listed(names.map(name => name.bytes))

  if names.size < 2 { return names.join("") }
  "{names[..names.size - 1].join(", ")} and {names[names.size - 1]}"
}
