// The command line. Only this module reads, prints or looks at the clock.
import cli
import io
import parallel
import system
import unix { Machine }
import ./answer { Findings, Listing }
import ./drawing { Drawing }
import ./goal { Capacity, Goal, PieceCount }
import ./grid { Direction, Tray }
import ./layout { Layout, Piece }
import ./referee { Group }
import ./report { Style }
import ./search { Count, Search }
import ./shape { Turning }
import ./standing { Standing }
import ./stock { Stock }

part main_check, main_input

// Finds sparse packings of pieces in which nothing can slide.
data Options {
  plain: Bool,               // draw one character for each square, as check reads them
  turning: Turning = :flip,  // whether pieces may be flipped and rotated, only rotated, or neither
  command: Command,
}

type Command =
  // jam a tray, such as 8x6 or a drawing's file, with shapes such as T4, pentominoes:1 or xxx/x.x:2
  | find(tray: cli.FileOrDash, shapes: Shapes, FindOptions)
  // list each set of the shapes that can jam a tray, with its number of solutions
  | count(tray: cli.FileOrDash, shapes: Shapes, CountOptions)
  // say whether a drawn layout is jammed, or else what slides
  | check(layout: cli.FileOrDash, shapes: List<Text>)

type Shapes = List<Text> where it.size > 0

data FindOptions {
  show: Capacity = 1,            // draw up to this many trays that tie for the emptiest
  pieces: PiecesOption? = none,  // use exactly this many pieces, or all of the stock
  time: Duration = 10s,          // stop searching after this long
  stats: Bool,                   // say how fast the search ran, on standard error
}

data CountOptions {
  // use exactly this many pieces, or all of the stock, and not the fewest
  pieces: PiecesOption? = none,
  time: Duration = 10s,  // stop searching after this long
  stats: Bool,           // say how fast the search ran, on standard error
}

CountOptions is cli.Cli { pieces as "--pieces N", time as "-t --time" }

FindOptions is cli.Cli {
  show as "-n --show N", pieces as "--pieces N", time as "-t --time"
}

Options is cli.Cli { turning as "--turning", command as "COMMAND" }

type PiecesOption = exactly(Int) | all

PiecesOption is Shown {
  fn text(self) -> Text {
    if self is :exactly(count) { "{count}" } else { "all" }
  }
}

PiecesOption is FromText {
  misfit = "must be a whole number from 1, or all"

  fn read(text: Str) -> PiecesOption? {
    if text == "all" { return :all }
    count = try text.to_int()
    if count >= 1 { :exactly(count) } else { none }
  }
}

table Status | exit_code: u8 {
  jammed     | 0
  not_jammed | 1
  undecided  | 4
}

data Outcome { text: Text, status: Status }

// The text draws these pieces, which jam this tray and are from this stock.
spec fn shows_answer(text: [u8], pieces: [Piece], tray: Tray, stock: Stock, style: Style) -> Bool {
  any layout: Layout {
    layout.tray == tray
      and layout.pieces == pieces
      and referee.is_jammed(layout)
      and stock.supplies(layout.pieces)
      and report.shows_jam(text, layout, style)
  }
}

// The text has nothing but these jams and this conclusion, which agrees with the status.
spec fn shows_answers(
  outcome: Outcome,
  jams: [List<Piece>],
  standing: Standing,
  tray: Tray,
  stock: Stock,
  style: Style,
) -> Bool {
  any answers: List<Text> {
    answers.size == jams.size
      and (every i, text in answers { shows_answer(text, jams[i], tray, stock, style) })
      and outcome.text == with_conclusion(answers, standing, stock)
      and (standing.best is none) == (answers.size == 0)
      and (outcome.status is :jammed) == (answers.size > 0)
      and (outcome.status is :not_jammed) == (answers.size == 0 and standing.is_complete)
  }
}

fn with_conclusion(answers: [Text], standing: Standing, stock: Stock) -> Text {
  answers.map(text => text + "\n").join("") + report.conclusion(standing, stock) + "\n"
}

// The time limit runs from the start of setting up, and is looked at between rounds.
fn run_search(tray: Tray, stock: Stock, goal: Goal, time: Duration, prints_stats: Bool) -> Search {
  claim result.goal == goal

  start = Clock.monotonic()
  var search = Search.new(tray, stock, goal)
  while not search.is_complete() and Clock.monotonic() - start < time { search.run_round() }
  if prints_stats {
    io.print_error(report.speed(search.test_count(), Clock.monotonic() - start))
  }

  search
}

fn status_of(standing: Standing) -> Status {
  if standing.best is not none {
    :jammed
  } else if standing.is_complete {
    :not_jammed
  } else {
    :undecided
  }
}

fn find(
  tray: Tray,
  stock: Stock,
  piece_count: PieceCount,
  options: FindOptions,
  style: Style,
) -> Outcome {
  claim any answer.confirm(_) returned findings {
    (if piece_count is :exactly(wanted) {
      every jam in findings.jams { jam.size == wanted }
    })
      and findings.standing.piece_count == piece_count
      and shows_answers(result, findings.jams, findings.standing, tray, stock, style)
  }

  goal = Goal.find(options.show, piece_count)
  Findings { jams, standing } =
    answer.confirm(run_search(tray, stock, goal, options.time, options.stats))
  var answers = List<Text>()
  for i, pieces in jams {
    invariant answers.size == i
      and every j, text in answers { shows_answer(text, jams[j], tray, stock, style) }

    answers.push(report.found(answer.certify(tray, stock, pieces), proof_only(stock), style))
  }

  Outcome { text: with_conclusion(answers, standing, stock), status: status_of(standing) }
}

// The text lists nothing but the sets of these examples, which are jams with as many pieces as the
// best, and a last line that agrees with the status.
spec fn shows_counts(
  outcome: Outcome,
  counts: [Count],
  standing: Standing,
  tray: Tray,
  stock: Stock,
) -> Bool {
  any listings: List<Listing> {
    listings.size == counts.size
      and (every i, listing in listings { lists(listing, counts[i], standing, tray, stock) })
      and outcome.text == report.counts(listings, standing, stock)
      and (outcome.status is :jammed) == (standing.best is not none)
      and (outcome.status is :not_jammed) == (standing.best is none and standing.is_complete)
  }
}

spec fn lists(
  listing: Listing,
  found: Count,
  standing: Standing,
  tray: Tray,
  stock: Stock,
) -> Bool {
  listing.is_jammed_by(found.example, tray, stock)
    and listing.solutions == found.solutions
    and standing.best?.pieces == found.example.size
    and if standing.piece_count is :exactly(wanted) { found.example.size == wanted }
}

fn count(tray: Tray, stock: Stock, piece_count: PieceCount, options: CountOptions) -> Outcome {
  claim any answer.confirm(_) returned findings {
    findings.standing.piece_count == piece_count
      and any Search.counts(_) returned counts {
        shows_counts(result, counts, findings.standing, tray, stock)
      }
  }

  search = run_search(tray, stock, Goal.count(piece_count), options.time, options.stats)
  standing = answer.confirm(search).standing
  counts = search.counts()
  listings = parallel.map(counts, found => answer.certify_set(tray, stock, standing, found))
  prove listings.size == counts.size
    and every i, listing in listings { lists(listing, counts[i], standing, tray, stock) }

  Outcome { text: report.counts(listings, standing, stock), status: status_of(standing) }
}

fn run(options: Options) -> Outcome {
  claim if succeeds {
    (any find(_, _, _, _, _) returned outcome { outcome == result })
      or (any count(_, _, _, _) returned outcome { outcome == result })
      or any check(_, _, _) returned outcome { outcome == result }
  }

  style: Style = if options.plain { :plain } else { :outlined }
  match options.command {
    :find(tray, shapes, how) => {
      stock = read_stock(shapes, options.turning)
      piece_count = read_piece_count(how.pieces, stock)
      find(read_tray(tray, stock), stock, piece_count, how, style)
    }
    :count(tray, shapes, how) => {
      stock = read_stock(shapes, options.turning)
      piece_count = read_piece_count(how.pieces, stock)

      // Nothing is drawn, and the check of each set would copy any wall around the floor.
      count(read_tray(tray, stock).trimmed(), stock, piece_count, how)
    }
    :check(file, shapes) => check(read_drawing(file), read_stock(shapes, options.turning), style)
  }
}

fn main() -> u8 {
  claim cli.read called
  claim after cli.read<Options>(_) returned options { run(options) called }
  claim every run(_) returned outcome {
    if io.with_stdout failed _ {
      result == 3
    } else {
      io.printed() == outcome.text.bytes and result == outcome.status.exit_code
    }
  }

  claim if run failed _ { result == 2 and io.printed() == [] }

  options = cli.read<Options>("rattle") catch e { return cli.report(e) }
  outcome = run(options) catch e {
    return io.report(2, "rattle: {system.unquoted_line(e.message)}")
  }

  io.with_stdout(add => add(outcome.text)) catch e {
    return io.report(3, "rattle: the output is incomplete: {e}")
  }

  outcome.status.exit_code
}
