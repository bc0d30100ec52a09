// The shapes that the user has, and how many of each.
import ./layout { Piece }
import ./shape { Pose, Shape, ShapeError, Turning }

// A kind with no limit never runs out. It's spelled as it was first given.
pub data Kind { spelling: Text, poses: List<Pose>, limit: Int? }

pub spec fn Kind.has_shape_of(self, piece: Piece) -> Bool {
  any pose in @poses { pose.is_shape_of(piece.squares) }
}

pub fn Kind.matches(self, piece: Piece) -> Bool {
  claim result == @has_shape_of(piece)

  @poses.has(Pose.of(piece.squares))
}

// No two kinds share a pose, so a piece is of at most one kind.
pub type Stock { turning: Turning, pub readonly kinds: List<Kind> }

pub fn Stock.new(turning: Turning) -> Stock { Stock { turning, kinds: [] } }

// Reads SHAPE or SHAPE:COUNT. The counts of a shape that's given twice are added together.
pub fn Stock.add(edit self, text: Str) {
  (name, count) = text.cut(':')
  limit = if count is some(digits) { some(parse_count(digits)) } else { none }
  for Shape { spelling, pose } in shape.parse_shapes(name) {
    if edit @kinds.first_where(kind => kind.poses.has(pose)) is some(kind) {
      kind.limit = add_limits(kind.limit, limit)
    } else {
      @kinds.push(Kind { spelling, poses: pose.all_turned(@turning), limit })
    }
  }
}

fn parse_count(digits: Str) -> Int {
  if digits.to_int() is some(count) and count >= 0 { count } else { fail ShapeError.bad_count }
}

// A total that's too large for an Int can't be used up either.
fn add_limits(a: Int?, b: Int?) -> Int? { (try a).checked_add(try b) }

// Why a stock has no number that could stand for all of its pieces.
pub type TotalError = unlimited(Text) | empty | too_large

// Returns the sum of the counts.
pub fn Stock.total(self) -> Int {
  claim if succeeds {
    (every kind in @kinds { kind.limit is not none })
      and result == @kinds.sum(kind => kind.limit else 0)
      and result >= 1
  }

  var total = 0
  for kind in @kinds {
    limit = kind.limit else fail TotalError.unlimited(kind.spelling)
    total = total.checked_add(limit) else fail TotalError.too_large
  }

  if total < 1 { fail TotalError.empty }
  total
}

// Do the shapes whose count isn't 0 differ in size?
pub fn Stock.has_mixed_sizes(self) -> Bool {
  sizes = @kinds.filter(kind => kind.limit != 0).map(kind => kind.poses[0].squares.size)
  sizes.min() != sizes.max()
}

pub spec fn Stock.supplies(self, pieces: [Piece]) -> Bool {
  (every piece in pieces {
    any kind in @kinds { kind.has_shape_of(piece) }
  })
    and every kind in @kinds {
      if kind.limit is some(limit) { pieces.count(piece => kind.has_shape_of(piece)) <= limit }
    }
}

pub fn Stock.count_by_kind(self, pieces: [Piece]) -> List<Int> {
  claim result.size == @kinds.size
  claim every i, kind in @kinds { result[i] == pieces.count(piece => kind.has_shape_of(piece)) }

  // A pose is slow to work out, and there may be hundreds of kinds.
  poses = pieces.map(piece => Pose.of(piece.squares))
  @kinds.map(kind => poses.count(pose => kind.poses.has(pose)))
}

// A piece, by its position, that has none of the shapes, or whose shape is used too often.
pub type Shortage = unknown_shape(Size) | too_many(Size)

pub fn Stock.shortage(self, pieces: [Piece]) -> Shortage? {
  claim (result is none) == @supplies(pieces)

  poses = pieces.map(piece => Pose.of(piece.squares))
  if poses.find_where(pose => not @kinds.any(kind => kind.poses.has(pose))) is some(i) {
    return :unknown_shape(i)
  }

  counts = @count_by_kind(pieces)
  for i, kind in @kinds {
    if kind.limit is some(limit) and counts[i] > limit {
      last = pieces.find_last_where(piece => kind.matches(piece)) else panic("a negative limit")
      return :too_many(last)
    }
  }

  none
}
