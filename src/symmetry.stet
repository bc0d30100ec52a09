// The turns that change neither the tray, with its engraving, nor the stock. They map each jam to
// one that's just as good, so only one of those needs to be found or shown. The catalog's whole
// tray is turned, so any wall around its floor should have been trimmed off.
import ./catalog { Catalog, Placement }
import ./grid { Direction, Square }
import ./shape { Turn }
import ./stock { Kind, Stock }

// A turn, and the pattern that it turns each of the catalog's into.
data Image { turn: Turn, patterns: List<Int> }

const no_image = -1

pub type Symmetry {
  by_turn: List<Image>,
  others: List<Image>,  // when counting, the rest of the turns that keep the tray
}

// Each set of pieces is counted by itself, so a search that's counting can only use the turns that
// keep every set, by keeping each kind.
pub fn Symmetry.of(catalog: Catalog, stock: Stock, is_counting: Bool = false) -> Symmetry {
  var usable = List<Kind>(), images = List<Image>(), others = List<Image>()
  for i, kind in stock.kinds {
    if catalog.supplies.by_kind[i].count > 0 { usable.push(kind) }
  }

  for turn in Turn.all {
    is_usable = if is_counting {
      usable.all(kind => keeps_stock([kind], turn))
    } else {
      keeps_stock(usable, turn)
    }

    if not (is_usable or is_counting) or not keeps_tray(catalog, turn) { continue }

    // A pattern may have no image if the turn changes the stock, or if it has no placements.
    patterns = catalog.patterns.map(pattern => {
      pose = pattern.pose.turned(turn)
      catalog.patterns.find_where(other => other.pose == pose) else no_image
    })

    image = Image { turn, patterns }
    if is_usable { images.push(image) } else { others.push(image) }
  }

  Symmetry { by_turn: images, others }
}

// A turn may swap two kinds, such as a shape and its mirror image, if there are as many of each.
fn keeps_stock(kinds: [Kind], turn: Turn) -> Bool {
  kinds.all(kind => {
    turned = kind.poses.map(pose => pose.turned(turn))
    kinds.any(other => other.limit == kind.limit and turned.all(pose => other.poses.has(pose)))
  })
}

fn keeps_tray(catalog: Catalog, turn: Turn) -> Bool {
  (tray, width, height) = (catalog.tray, catalog.width, catalog.height)
  if turn.transposes and width != height { return false }

  var is_kept = true
  tray.each_floor(square => {
    moved = turn.apply(square, width, height)
    if not tray.is_floor(moved.row, moved.column) { is_kept = false }
  })

  tray.each_engraved(square => {
    moved = turn.apply(square, width, height)
    if tray.surface(moved.row, moved.column) is not :engraved { is_kept = false }
  })

  is_kept
}

// Does one of the turns point the first direction the way of the second?
pub fn Symmetry.can_turn(self, from: Direction, to: Direction) -> Bool {
  beside_middle = Square { row: 1 + from.down_by, column: 1 + from.right_by }
  @by_turn.any(image => {
    image.turn.apply(beside_middle, 3, 3) == Square { row: 1 + to.down_by, column: 1 + to.right_by }
  })
}

// Returns where each turn puts a piece, including the turn that leaves it alone.
pub fn Symmetry.images(self, catalog: Catalog, placement: Placement) -> List<Placement> {
  @by_turn.map(image => image_of(catalog, placement, image))
}

// Returns the same list for any two layouts that are turns of each other.
pub fn Symmetry.canonical(self, catalog: Catalog, pieces: [Placement]) -> List<Placement> {
  layouts = @by_turn.map(image => pieces.map(piece => image_of(catalog, piece, image)).sorted())
  layouts.min() else panic("leaving a tray alone is always a symmetry")
}

// Counts the turns that keep both the tray and the set of pieces that a jam has.
pub fn Symmetry.count_keeping_set(self, catalog: Catalog, jam: [Placement]) -> Int {
  kinds = catalog.kinds_of(jam)
  @by_turn.size + @others.count(image => {
    turned = jam.filter_map(
      piece => catalog.patterns.get(image.patterns[catalog.pattern_index(piece)])?.kind
    )
    turned.sorted() == kinds
  })
}

// Counts the turns that put each of a jam's pieces where it has one already.
pub fn Symmetry.count_keeping_jam(self, catalog: Catalog, jam: [Placement]) -> Int {
  pieces = jam.sorted()
  @by_turn.count(image => keeps_jam(catalog, pieces, image))
    + @others.count(image => keeps_jam(catalog, pieces, image))
}

// The pieces have to be sorted.
fn keeps_jam(catalog: Catalog, pieces: [Placement], image: Image) -> Bool {
  pieces.all(piece => {
    if image.patterns[catalog.pattern_index(piece)] == no_image { return false }
    moved = image_of(catalog, piece, image)
    pieces.get(pieces.partition_point(other => other < moved)) == moved
  })
}

fn image_of(catalog: Catalog, placement: Placement, image: Image) -> Placement {
  (box, width, height) = (catalog.extent(placement), catalog.width, catalog.height)
  a = image.turn.apply(Square { row: box.top, column: box.left }, width, height)
  b = image.turn.apply(Square { row: box.bottom - 1, column: box.right - 1 }, width, height)
  corner = Square { row: min(a.row, b.row), column: min(a.column, b.column) }
  catalog.placement_at(corner, image.patterns[catalog.pattern_index(placement)])
}
