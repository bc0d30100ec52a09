// What a diver adds to its search when it's after jams of an exact number of pieces.
//
// Its other rules hold for any jam that contains the layout and is within the bound, so they still
// apply. So does the memo, which only knows of layouts that lead to no jam of any size.
part of diver

// Goes on from a jam that has too few pieces. In each direction, one of the pieces that are added
// has to rest against the jam or a wall, or else they could all slide together.
pub fn Diver.extend(edit self, atlas: Atlas) {
  (depth, width) = (@frames.size - 1, atlas.width)
  allowed = allowed_at(depth, width)
  choices = [0, 1, 2, 3].map(direction => allowed + (safe_sets + direction) * width)
  safe = choices.min_by(set => @sets.count_common(set, allowed, width))
    else panic("there are four directions")
  @sets.each_common(safe, allowed, width, way => @ways.push(way))
  @frames[depth].end = @ways.size
  @frames[depth].tally.is_joined = false
}

// Prunes a layout that has too little room for the rest of so many pieces. If it has just enough,
// it gets a frame with the ways to fill its tightest square. Returns none if there's room to spare.
//
// Either way, that may skip jams of fewer pieces. The memo mustn't hear that there are none, so the
// layout counts as settled.
inline fn Diver.open_if_cramped(
  edit self,
  atlas: Atlas,
  rules: Rules,
  trial: Trial,
  key: Fingerprint?,
  piece_count: Int,
  width: Int,
) -> Outcome? {
  depth = @frames.size - 1
  match @room_for(atlas, rules, trial.spot, trial.tally.cost, piece_count - depth - 1) {
    :some_to_spare => none
    :too_little => {
      @frames[depth].cheapest = min(@frames[depth].cheapest, trial.tally.cost)
      :pruned
    }
    :just_enough(square) => {
      first_way = @ways.size
      atlas.list_covering(square, edit @sets, claimed)
      @list_ways(atlas, claimed, trial.allowed, trial.tally.lines, width)
      @push_frame(trial, first_way, key, is_settled: true)
      @frames[depth + 1].tally.is_joined = false
      :opened
    }
  }
}

// Says what room there is for so many more pieces, once `way` is added to the last frame's layout
// and brings it to this cost. There's too little if the stock can't supply them within the bound.
simd fn Diver.room_for(
  edit self,
  atlas: Atlas,
  rules: Rules,
  way: Int,
  cost: Cost,
  extra: Int,
) -> Room {
  simd512.enable()
  if extra == 0 { return :some_to_spare }

  (allowed, width) = (allowed_at(@frames.size, atlas.width), atlas.width)
  @used.clear()
  @used.grow_to(atlas.supplies.by_kind.size, 0)
  @used[atlas.spots[way].kind] += 1
  for frame in @frames[1..] { @used[atlas.spots[frame.spot].kind] += 1 }

  squares = atlas.supplies.least_squares_left(extra, supply => {
    has_spot = @sets.meets(allowed, atlas.sets, of_kind(supply.kind, width), width)
    if has_spot { supply.count - @used[supply.kind] } else { 0 }
  }) else return :too_little

  if cost + (extra << piece_shift) + squares > @bound { return :too_little }
  if not rules.is_crowded { return :some_to_spare }

  @test_count += atlas.square_count()
  room.measure(
    squares,
    0,
    atlas.square_count(),
    square => atlas.count_covering(square, @sets, allowed),
  )
}
