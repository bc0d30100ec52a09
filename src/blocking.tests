import random
import tasks
import ./drawing { Drawing }
import ./grid { Tray }
import ./layout { Layout }
import ./model { still_fits }
import ./referee
import ./samples { Puzzle, stock_of }

// Returns the direction and the labels of the free group.
fn free_in(text: Str, shapes: Str) -> Text? {
  drawing = Drawing.parse(text)
  catalog = Catalog.new(drawing.layout.tray, stock_of(shapes))
  pieces =
    drawing.layout.pieces.map(piece => catalog.placement_of(piece) else panic("no such shape"))
  var graph = Graph.new(catalog)
  group = try graph.free_group(catalog, pieces)
  labels = group.members.filter_map(member => "{drawing.labels[try pieces.find(member)]}")
  "{group.direction.name} {labels.sorted().join("")}"
}

test "the free group is as small as it can be" {
  expect free_in("AAB\nD.B\nDCC", "I2") is none
  expect free_in("AB.\nAB.", "I2") == "right B"
  expect free_in("CAAA..\nCABAB.\nC.BBB.", "I3 U5") == "right AB"
}

// Returns the size of the smallest group that's all that one piece pushes, and can slide.
fn smallest_size(layout: Layout, direction: Direction) -> Int? {
  sizes = List.filled_by(layout.pieces.size, start => {
    var group: List<Size> = [start], done = 0
    while done < group.size {
      for square in layout.pieces[group[done]].squares {
        ahead = layout.owner(square.row + direction.down_by, square.column + direction.right_by)
        if ahead is some(other) { group.push_unique(other) }
      }

      done += 1
    }

    members = List.filled_by(layout.pieces.size, i => group.has(i))
    if still_fits(layout, members, direction) { some(group.size) } else { none }
  })

  sizes.filter_map(size => size).min()
}

// stet samples any claim that one run of a test reaches over about a thousand times, and so calls
// this test partly tested. `still_fits` is checked on every call.
test "the blocking graph agrees with the referee as pieces are added at random" (seed: u32) {
  puzzle = Puzzle.sample(seed, 7, 5)
  catalog = Catalog.new(puzzle.tray, puzzle.stock)
  var order = catalog.placements.members(), rng = random.new(seed)
  rng.shuffle(edit order)

  var graph = Graph.new(catalog), placed = List<Placement>()
  for next in order {
    layout = Layout.of(puzzle.tray, (placed + [next]).map(it => catalog.piece(it))) else continue
    placed.push(next)
    if graph.free_group(catalog, placed) is some(group) {
      members = placed.map(it => group.members.has(it))
      claim referee.can_slide(layout, members, group.direction)
      expect still_fits(layout, members, group.direction)
      expect group.members.size == smallest_size(layout, group.direction)
    } else {
      expect referee.judge(layout) == :jammed
    }
  }
}

test "the blocking graph of a chain of 50,000 pieces takes no undue time" {
  count = 50_000
  catalog = Catalog.new(Tray.rectangle(count + 1, 1), stock_of("O1"))
  gap = each(0, count)
  pieces = catalog.placements.members().filter(it => catalog.corner(it).column != gap)
  members = tasks.isolated(limits: tasks.Limits { cpu: :total(3s) }, () => {
    var graph = Graph.new(catalog)
    graph.free_group(catalog, pieces)?.members
  })

  expect members == [if gap == 0 { pieces[0] } else { pieces[count - 1] }]
}
