// Runs a search against the clock.
part of main

// The time limit runs from the start of setting up, and is looked at between rounds.
fn run_search(tray: Tray, stock: Stock, goal: Goal, time: Duration, prints_stats: Bool) -> Search {
  claim result.goal == goal

  start = Clock.monotonic()
  var search = Search.new(tray, stock, goal)
  while not search.is_complete() and Clock.monotonic() - start < time { search.run_round() }
  if prints_stats {
    io.print_error(report.speed(search.test_count(), Clock.monotonic() - start))
  }

  search
}
