// How a diver rules out spots, and layouts that would take too many more pieces.
part of diver

// Forbids the spots that a layout with needs can't afford. Returns false if it can't meet them.
inline fn Diver.narrow_to_budget(
  edit self,
  atlas: Atlas,
  rules: Rules,
  trial: Trial,
  leeway: Leeway,
  width: Int,
) -> Bool {
  if trial.spare == 0 {
    @cutoff_count += 1
    return false
  }

  if leeway.is_tight() {
    @cutoff_count += 1
    @test_count += trial.tally.lines.count_ones()
    atlas.remove_wasteful(edit @sets, trial.allowed, trial.tally.lines, leeway, width)
    if not @recount(trial.start, trial.allowed, width) { return false }
  }

  @narrow_to_spare(rules, trial, width)
}

// Drops the loose ways, if the atlas has the table that makes that quick. Returns false if the
// layout's needs then can't be met.
inline fn Diver.narrow_to_holdable(
  edit self,
  atlas: Atlas,
  rules: Rules,
  trial: Trial,
  width: Int,
) -> Bool {
  Trial { start, allowed, .. } = trial
  if width > max_tabled_width or not @drop_loose_ways(atlas, start, allowed, width) { return true }
  @recount(start, allowed, width) and @narrow_to_spare(rules, trial, width)
}

// Forbids the ways that nothing could block in some direction. Returns whether there were any.
inline fn Diver.drop_loose_ways(
  edit self,
  atlas: Atlas,
  start: Int,
  allowed: Int,
  width: Int,
) -> Bool {
  // The scratch sets get the ways that aren't held yet in each direction.
  for i in 0..width {
    var ways = [u64(0); 8]
    for direction in 0..4 {
      @sets.slabs[direction * width + i] =
        @sets.slabs[allowed + (safe_sets + direction) * width + i]
    }

    for need in @needs[start..] {
      ways = slabs.either(ways, @sets.slabs[need.ways + i])
      held = need.direction * width + i
      @sets.slabs[held] = slabs.either(@sets.slabs[held], @sets.slabs[need.dependents(width) + i])
    }

    for direction in 0..4 {
      @sets.slabs[direction * width + i] = slabs.without(ways, @sets.slabs[direction * width + i])
    }
  }

  var dropped: u64 = 0
  for i in 0..width {
    var suspects = @sets.slabs[i]
    for direction in 1..4 {
      suspects = slabs.either(suspects, @sets.slabs[direction * width + i])
    }

    suspects = slabs.both(suspects, @sets.slabs[allowed + i])
    var used = slabs.used_words(suspects)
    while used != 0 {
      k = used.trailing_zeros() & 7
      used &= used - 1
      @test_count += 2 * suspects[k].count_ones()
      unblocked = atlas.unblocked(8 * i + k, suspects[k], @sets, allowed, width)
      var loose: u64 = 0
      for direction in 0..4 {
        loose |= unblocked[direction] & @sets.slabs[direction * width + i][k]
      }

      @sets.slabs[allowed + i][k] &= ~loose
      dropped |= loose
    }
  }

  dropped != 0
}

// Needs that share no way take a piece each, and so does a wall that none of their ways would
// reach. Returns false if that's more than the spare pieces. If it's all of them, this forbids
// every other spot.
inline fn Diver.narrow_to_spare(edit self, rules: Rules, trial: Trial, width: Int) -> Bool {
  Trial { tally, spare, start, allowed, .. } = trial
  @test_count += 2 * (@needs.size - start)
  sort_by_count(edit @needs[start..])
  @separate.clear()
  @sets.clear(claimed, width)
  for need in @needs[start..] {
    if @sets.meets(claimed, @sets, need.ways, width) { continue }
    @sets.add_common(claimed, need.ways, allowed, width)
    @separate.push(need.ways)
  }

  var count = @separate.size
  @cutoff_count += Int(count > spare)
  if count > spare { return false }

  var unreached = ~tally.walls & 15, is_narrowed = false
  while unreached != 0 {
    direction = unreached.trailing_zeros()
    unreached &= unreached - 1
    wall = allowed_at(0, width) + against_wall(direction, width)
    if not @sets.meets(allowed, @sets, wall, width) { return false }
    if not @sets.meets(claimed, @sets, wall, width) {
      @sets.add_common(claimed, wall, allowed, width)
      count += 1
    }

    gap = gap_to_edge(tally.covers, direction)
    for band in reverse rules.bands[direction] {
      if band.count + @separate.size < spare { break }
      if band.gap > gap { continue }
      total = band.count + @claim_beside(rules.band_sets, band.set, allowed, width)
      @cutoff_count += Int(total >= spare)
      if total > spare { return false }
      if total == spare {
        @sets.keep_only(allowed, claimed + width, width)
        is_narrowed = true
      }
    }
  }

  @cutoff_count += Int(count >= spare)
  if count > spare { return false }
  if count == spare { @sets.keep_only(allowed, claimed, width) }
  (count < spare and not is_narrowed) or @recount(start, allowed, width)
}

// Counts the separate needs that have no way in a band. The second scratch set gets the band's
// allowed spots and those needs' ways.
inline fn Diver.claim_beside(
  edit self,
  band_sets: Sets,
  band: Int,
  allowed: Int,
  width: Int,
) -> Int {
  @test_count += @separate.size
  taken = claimed + width
  for i in 0..width {
    @sets.slabs[taken + i] = slabs.both(band_sets.slabs[band + i], @sets.slabs[allowed + i])
  }

  var count = 0
  for ways in @separate {
    if @sets.meets(taken, @sets, ways, width) { continue }
    @sets.add_common(taken, ways, allowed, width)
    count += 1
  }

  count
}

// There are only a few, and they're mostly in order already.
inline fn sort_by_count(edit needs: [Need]) {
  for i in 1..needs.size {
    need = needs[i]
    var at = i
    while at > 0 and needs[at - 1].count > need.count {
      needs[at] = needs[at - 1]
      at -= 1
    }

    needs[at] = need
  }
}
