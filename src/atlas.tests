import random
import ./grid { Tray }
import ./samples { Puzzle, stock_of }

fn check_atlas(puzzle: Puzzle) {
  catalog = Catalog.new(puzzle.tray, puzzle.stock)
  atlas = Atlas.of(catalog) else panic("the tray is small")
  width = atlas.width
  expect atlas.spots.map(spot => Int(spot.placement)).sorted() == catalog.placements.members()

  var sets = Sets { slabs: copy atlas.sets.slabs[..width] }
  (clear, blockers) = (sets.grow(width), sets.grow(width))
  for i in 0..atlas.spots.size by atlas.spots.size / 7 + 1 {
    spot = atlas.spots[i]
    expect extent_of(spot.covers) == catalog.extent(spot.placement)
    expect spot.lines.count_ones() == catalog.extent(spot.placement).inner_lines()

    atlas.list_clear_of(i, edit sets, clear, every_spot, width)
    for direction in Direction.all {
      atlas.list_blockers(i, Int(direction), edit sets, blockers, width)
      var found = List<Placement>(), expected = List<Placement>()
      sets.each_common(clear, blockers, width, it => found.push(atlas.spots[it].placement))
      catalog.each_blocker(
        spot.placement,
        direction,
        index => catalog.placements.words[index],
        it => expected.push(it),
      )
      expect found.sorted() == expected
      if width <= max_tabled_width {
        unblocked = atlas.unblocked(i >> 6, u64(1) << (i & 63), sets, every_spot, width)
        expect (unblocked[Int(direction)] != 0) == expected.is_empty()
      }

      expect atlas.sets.has(against_wall(Int(direction), width), i)
        == catalog.is_blocked(spot.placement, direction, catalog.walls)
    }
  }
}

test "an atlas's sets agree with the catalog's stencils" (seed: u32) {
  check_atlas(Puzzle.sample(seed, 6, 5))
}

test "an atlas's sets are right when they're too wide for a table, and in the widest tray" {
  check_atlas(Puzzle.rectangle(7, 8, "pentominoes"))
  check_atlas(Puzzle.rectangle(32, 3, "L3 {"x".repeat(32)}"))
  check_atlas(Puzzle.rectangle(3, 32, "tetrominoes"))
}

test "a spot is only removed as wasteful if the leeway doesn't admit it" (seed: u32) {
  var rng = random.new(seed)
  puzzle = Puzzle.invent(edit rng, 12, 12, 12)
  atlas = Atlas.of(Catalog.new(puzzle.tray, puzzle.stock)) else panic("the tray is small")
  var crossed: u64 = 0
  for line in 0..64 { crossed |= u64(Int(rng.chance(0.5))) << line }
  leeway = Leeway { least_new: rng.below(6), most_old: rng.below(7) }

  var sets = Sets { slabs: copy atlas.sets.slabs[..atlas.width] }
  atlas.remove_wasteful(edit sets, every_spot, crossed, leeway, atlas.width)
  for i, spot in atlas.spots {
    most = leeway.most_old_lines(spot.lines.count_ones())
    expect sets.has(every_spot, i) == (most >= 4 or (spot.lines & crossed).count_ones() <= most)
  }
}

test "a large tray has no atlas" {
  expect Atlas.of(Catalog.new(Tray.rectangle(33, 2), stock_of("I2"))) is none
}
