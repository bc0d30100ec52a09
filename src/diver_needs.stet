// How a diver brings the blocking graph up to date as it adds a piece.
part of diver

// Works out what's allowed and needed after a piece is added. Returns a bit for each direction in
// which that piece has a need, or none if some need has no ways left.
inline fn Diver.carry_needs(edit self, atlas: Atlas, depth: Int, way: Int, width: Int) -> Int? {
  Frame { needs_start, needs_end, .. } = @frames[depth]
  (before, allowed) = (allowed_at(depth, width), allowed_at(depth + 1, width))
  atlas.list_clear_of(way, edit @sets, allowed, before, width)
  kind = atlas.spots[way].kind
  supply = atlas.supplies.by_kind[kind]
  if supply.is_scarce {
    if @frames[1..].count(frame => atlas.spots[frame.spot].kind == kind) + 1 == supply.count {
      @sets.remove_all(allowed, atlas.sets, of_kind(kind, width), width)
    }
  }

  var held = 0, hooked = 0
  for direction in 0..4 {
    held |= Int(@sets.has(before + (safe_sets + direction) * width, way)) << direction
  }

  @test_count += 4 + 2 * (needs_end - needs_start)
  @needs.truncate(needs_end)
  for i in needs_start..needs_end {
    need = @needs[i]
    leans = Int(@sets.has(need.dependents(width), way)) << (need.direction & 3)
    if @sets.has(need.ways, way) {
      hooked |= leans
      continue
    }

    held |= leans
    count = @sets.count_common(need.ways, allowed, width)
    if count == 0 { return none }
    @needs.push(Need { ..need, count })
  }

  unheld = ~held & 15
  var left = unheld
  while left != 0 {
    direction = u64(left).trailing_zeros() & 3
    left &= left - 1
    ways = allowed + (ways_sets + direction) * width
    atlas.list_blockers(way, direction, edit @sets, ways, width)

    // The piece joins each group that it both stops and leans on.
    if (hooked >> direction) & 1 == 1 {
      for need in @needs[needs_start..needs_end] {
        if need.direction == direction and @sets.has(need.dependents(width), way) {
          @sets.add_all(ways, need.ways, width)
        }
      }
    }

    count = @sets.count_common(ways, allowed, width)
    if count == 0 { return none }
    @needs.push(Need { ways, direction, count })
  }

  unheld
}

// Finishes the job of `carry_needs`, with the sets that most layouts are pruned without.
inline fn Diver.carry_safe_sets(
  edit self,
  atlas: Atlas,
  depth: Int,
  way: Int,
  unheld: Int,
  width: Int,
) {
  (before, allowed) = (allowed_at(depth, width), allowed_at(depth + 1, width))
  for direction in 0..4 {
    safe = allowed + (safe_sets + direction) * width
    dependents = allowed + (dependents_sets + direction) * width
    atlas.list_blockers(way, direction ^ 1, edit @sets, dependents, width)
    @sets.assign(safe, before + (safe_sets + direction) * width, width)
    if (unheld >> direction) & 1 == 0 { @sets.add_all(safe, dependents, width) }
  }

  Frame { needs_start, needs_end, .. } = @frames[depth]
  for need in @needs[needs_start..needs_end] {
    if not @sets.has(need.ways, way) { continue }
    is_joined = (unheld >> (need.direction & 3)) & 1 == 1 and @sets.has(need.dependents(width), way)
    target = if is_joined { dependents_sets } else { safe_sets }
    @sets.add_all(allowed + (target + need.direction) * width, need.dependents(width), width)
  }
}

// Returns false if a need has no ways.
inline fn Diver.recount(edit self, start: Int, allowed: Int, width: Int) -> Bool {
  @test_count += @needs.size - start
  for edit need in @needs[start..] {
    need.count = @sets.count_common(need.ways, allowed, width)
    if need.count == 0 { return false }
  }

  true
}
