import random
import ./samples { Puzzle, random_jam, sparse_jam }

data Surveyed { catalog: Catalog, atlas: Atlas, rules: Rules }

fn surveyed(puzzle: Puzzle, rounds: Int) -> Surveyed {
  catalog = Catalog.new(puzzle.tray, puzzle.stock)
  atlas = Atlas.of(catalog) else panic("the tray is small")
  var survey = Survey.new(catalog, Symmetry.of(catalog, puzzle.stock))
  var rules = Rules { quota: none }
  for _ in 0..rounds {
    survey.run(catalog, atlas, 2000)
    survey.report(catalog, atlas, edit rules)
  }

  Surveyed { catalog, atlas, rules }
}

test "deeper bands take more pieces, along each wall but the first" {
  bands = surveyed(Puzzle.rectangle(11, 11, "U5"), 30).rules.bands
  expect bands[0].is_empty()
  expect bands[each(1, 2, 3)].first_items(4).map(band => band.count) == [2, 3, 4, 5]
}

test "every jam has as many pieces in a band as was found" (seed: u32) {
  Surveyed { catalog, atlas, rules } = surveyed(Puzzle.sample(seed, 7, 6).trimmed(), 10)
  var rng = random.new(seed)
  for _ in 0..20 {
    jam = random_jam(catalog, edit rng) else continue
    spots = jam.filter_map(piece => atlas.spots.find_where(spot => Int(spot.placement) == piece))
    for band in rules.bands.flatten() {
      expect spots.count(spot => rules.band_sets.has(band.set, spot)) >= band.count
    }
  }
}

test "a sparse jam in a larger tray has as many pieces in a deep band as was found" (seed: u32) {
  set_time_limit(120s)
  var rng = random.new(seed)
  puzzle = Puzzle.invent(edit rng, 8 + rng.below(13), 8 + rng.below(7), 3 + rng.below(5)).trimmed()
  Surveyed { catalog, atlas, rules } = surveyed(puzzle, 100)
  for attempt in 0..3 {
    jam = sparse_jam(puzzle, attempt, 50_000) else continue
    placements = jam.filter_map(piece => catalog.placement_of(piece))
    spots = atlas.spots.filter(spot => placements.has(spot.placement))
    for wall, bands in rules.bands {
      for band in bands {
        near = spots.count(spot => spot.rests(wall) or gap_to_edge(spot.covers, wall) < band.gap)
        expect near >= band.count
      }
    }
  }
}
