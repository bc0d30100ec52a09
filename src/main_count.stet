// The count command.
part of main

// The text lists nothing but the sets of these examples, which are jams with as many pieces as the
// best, and a last line that agrees with the status.
spec fn shows_counts(
  outcome: Outcome,
  counts: [Count],
  standing: Standing,
  tray: Tray,
  stock: Stock,
) -> Bool {
  any listings: List<Listing> {
    listings.size == counts.size
      and (every i, listing in listings { lists(listing, counts[i], standing, tray, stock) })
      and outcome.text == report.counts(listings, standing, stock)
      and (outcome.status is :jammed) == (standing.best is not none)
      and (outcome.status is :not_jammed) == (standing.best is none and standing.is_complete)
  }
}

spec fn lists(
  listing: Listing,
  found: Count,
  standing: Standing,
  tray: Tray,
  stock: Stock,
) -> Bool {
  listing.is_jammed_by(found.example, tray, stock)
    and listing.solutions == found.solutions
    and standing.best?.pieces == found.example.size
    and if standing.piece_count is :exactly(wanted) { found.example.size == wanted }
}

fn count(tray: Tray, stock: Stock, piece_count: PieceCount, options: CountOptions) -> Outcome {
  claim any answer.confirm(_) returned findings {
    findings.standing.piece_count == piece_count
      and any Search.counts(_) returned counts {
        shows_counts(result, counts, findings.standing, tray, stock)
      }
  }

  search = run_search(tray, stock, Goal.count(piece_count), options.time, options.stats)
  standing = answer.confirm(search).standing
  counts = search.counts()
  listings = parallel.map(counts, found => answer.certify_set(tray, stock, standing, found))
  prove listings.size == counts.size
    and every i, listing in listings { lists(listing, counts[i], standing, tray, stock) }

  Outcome { text: report.counts(listings, standing, stock), status: status_of(standing) }
}
