// What a diver adds to its search when it's after jams of an exact number of pieces.
//
// Its other rules hold for any jam that contains the layout and is within the bound, so they still
// apply. So does the memo, which only knows of layouts that lead to no jam of any size.
part of diver

// Goes on from a jam that has too few pieces. In each direction, one of the pieces that are added
// has to rest against the jam or a wall, or else they could all slide together.
pub fn Diver.extend(edit self, atlas: Atlas) {
  (depth, width) = (@frames.size - 1, atlas.width)
  allowed = allowed_at(depth, width)
  choices = [0, 1, 2, 3].map(direction => allowed + (safe_sets + direction) * width)
  safe = choices.min_by(set => @sets.count_common(set, allowed, width))
    else panic("there are four directions")
  @sets.each_common(safe, allowed, width, way => @ways.push(way))
  @frames[depth].end = @ways.size
  @frames[depth].tally.is_joined = false
}

// Says what room there is for so many more pieces, once `way` is added to the layout at a depth.
// There's too little if the stock can't supply them within the bound.
simd fn Diver.room_for(
  edit self,
  atlas: Atlas,
  rules: Rules,
  depth: Int,
  way: Int,
  tally: Tally,
  extra: Int,
) -> Room {
  simd512.enable()
  if extra == 0 { return :some_to_spare }

  (allowed, width) = (allowed_at(depth + 1, atlas.width), atlas.width)
  @used.clear()
  @used.grow_to(atlas.piles.size, 0)
  @used[atlas.spots[way].kind] += 1
  for frame in @frames[1..] { @used[atlas.spots[frame.spot].kind] += 1 }

  squares = least_squares(atlas.piles, extra, pile => {
    has_spot = @sets.meets(allowed, atlas.sets, of_kind(pile.kind, width), width)
    if has_spot { pile.count - @used[pile.kind] } else { 0 }
  }) else return :too_little

  if tally.cost + (extra << piece_shift) + squares > @bound { return :too_little }
  if not rules.is_crowded { return :some_to_spare }

  @test_count += atlas.square_count()
  room.measure(
    squares,
    0,
    atlas.square_count(),
    square => atlas.count_covering(square, @sets, allowed),
  )
}

// Prunes a layout that might still lead to a jam of fewer pieces. The memo mustn't hear otherwise,
// so this counts it as settled.
inline fn Diver.set_aside(edit self, depth: Int, tally: Tally) -> Outcome {
  @frames[depth].cheapest = min(@frames[depth].cheapest, tally.cost)
  :pruned
}
