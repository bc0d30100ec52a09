// What a search is after.

// Less is better, and pieces count before squares.
pub data Score { pieces: Int, squares: Int }

pub Score is Ordered

// How many pieces a jam should have. With an exact number, no other jam counts, in the search or in
// anything that it reports.
pub type PieceCount = fewest | exactly(Int)

pub fn PieceCount.allows(self, pieces: Int) -> Bool {
  if self is :exactly(count) { pieces == count } else { true }
}

// No jam that it allows has fewer pieces than this. An empty tray is no jam.
pub fn PieceCount.least(self) -> Int {
  if self is :exactly(count) { count } else { 1 }
}

// Returns the most pieces that are worth trying, if so many are available.
pub fn PieceCount.most(self, available: Int) -> Int {
  if self is :exactly(count) { count } else { available }
}

// Would a jam of so many pieces need more added to it?
pub fn PieceCount.wants_more_than(self, pieces: Int) -> Bool {
  self is :exactly(count) and pieces < count
}

// Ranks a jam of any size. For an exact number, its pieces count by how far they are from that,
// on either side.
pub fn PieceCount.rank(self, score: Score) -> Score {
  if self is :exactly(count) {
    Score { ..score, pieces: (score.pieces - count).abs() }
  } else {
    score
  }
}

pub type Capacity = Int where it >= 1

pub type Purpose =
  | find(Capacity)  // keep up to so many jams that tie for the emptiest
  | count           // count every jam that has as few pieces as the emptiest

pub data Goal { purpose: Purpose, piece_count: PieceCount }

pub fn Goal.find(capacity: Capacity, piece_count: PieceCount = :fewest) -> Goal {
  Goal { purpose: :find(capacity), piece_count }
}

pub fn Goal.count(piece_count: PieceCount = :fewest) -> Goal {
  Goal { purpose: :count, piece_count }
}

pub fn Goal.is_counting(self) -> Bool { @purpose is :count }

// Returns how many of the emptiest jams to keep. A count keeps one, for the regrowers to start from
// and for its standing to be checked against.
pub fn Goal.capacity(self) -> Capacity {
  if @purpose is :find(capacity) { capacity } else { 1 }
}
