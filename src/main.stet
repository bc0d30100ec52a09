// The command line. Only this module reads, prints or looks at the clock.
import cli
import io
import parallel
import system
import unix { Machine }
import ./answer { Findings, Listing }
import ./drawing { Drawing }
import ./goal { Capacity, Goal, PieceCount }
import ./grid { Direction, Tray }
import ./layout { Layout, Piece }
import ./referee { Group }
import ./report { Style }
import ./search { Count, Search }
import ./shape { Turning }
import ./standing { Standing }
import ./stock { Stock }

// Finds sparse packings of pieces in which nothing can slide.
data Options {
  plain: Bool,               // draw one character for each square, as check reads them
  turning: Turning = :flip,  // whether pieces may be flipped and rotated, only rotated, or neither
  command: Command,
}

type Command =
  // jam a tray, such as 8x6 or a drawing's file, with shapes such as T4, pentominoes:1 or xxx/x.x:2
  | find(tray: cli.FileOrDash, shapes: Shapes, FindOptions)
  // list each set of the shapes that can jam a tray, with its number of solutions
  | count(tray: cli.FileOrDash, shapes: Shapes, CountOptions)
  // say whether a drawn layout is jammed, or else what slides
  | check(layout: cli.FileOrDash, shapes: List<Text>)

type Shapes = List<Text> where it.size > 0

data FindOptions {
  show: Capacity = 1,            // draw up to this many trays that tie for the emptiest
  pieces: PiecesOption? = none,  // use exactly this many pieces, or all of the stock
  time: Duration = 10s,          // stop searching after this long
  stats: Bool,                   // say how fast the search ran, on standard error
}

data CountOptions {
  // use exactly this many pieces, or all of the stock, and not the fewest
  pieces: PiecesOption? = none,
  time: Duration = 10s,  // stop searching after this long
  stats: Bool,           // say how fast the search ran, on standard error
}

CountOptions is cli.Cli { pieces as "--pieces N", time as "-t --time" }

FindOptions is cli.Cli {
  show as "-n --show N", pieces as "--pieces N", time as "-t --time"
}

Options is cli.Cli { turning as "--turning", command as "COMMAND" }

type PiecesOption = exactly(Int) | all

PiecesOption is Shown {
  fn text(self) -> Text {
    if self is :exactly(count) { "{count}" } else { "all" }
  }
}

PiecesOption is FromText {
  misfit = "must be a whole number from 1, or all"

  fn read(text: Str) -> PiecesOption? {
    if text == "all" { return :all }
    count = try text.to_int()
    if count >= 1 { :exactly(count) } else { none }
  }
}

table Status | exit_code: u8 {
  jammed     | 0
  not_jammed | 1
  undecided  | 4
}

data Outcome { text: Text, status: Status }

// Something is wrong with what the user gave us.
data BadInput { message: Text }

fn read_drawing(file: cli.FileOrDash) -> Drawing {
  bytes = io.reader_or_stdin(file.path()).read_all() catch e { fail BadInput { message: "{e}" } }
  Drawing.parse(bytes.utf8_lossy()) catch e { fail BadInput { message: "{e}" } }
}

// Reads WIDTHxHEIGHT, or else the drawing in the file of that name.
fn read_tray(argument: cli.FileOrDash, stock: Stock) -> Tray {
  if argument.text().cut('x') is (across, some(down)) and is_number(across) and is_number(down) {
    (width, height) = (parse_side(across), parse_side(down))
    require_memory(width, height, stock)
    return Tray.rectangle(width, height)
  }

  layout = read_drawing(argument).layout
  if not layout.pieces.is_empty() {
    fail BadInput { message: "the tray already has pieces in it" }
  }

  floor = layout.tray.floor_extent()
  require_memory(floor.width(), floor.height(), stock)
  layout.tray
}

// If the machine won't say how much it has, any tray may be tried.
fn require_memory(width: Size, height: Size, stock: Stock) {
  :ok(memory) = Machine.memory() else return
  if search.rough_memory(width, height, stock) <= F64(memory.total) { return }
  fail BadInput {
    message: "a tray of {width} by {height} squares would take more memory than this machine has",
  }
}

fn is_number(text: Str) -> Bool {
  not text.is_empty() and text.bytes.all(byte => byte.is_digit())
}

fn parse_side(digits: Str) -> Size {
  if digits.to_int() is some(number) and Size.of(number) is some(side) and side > 0 { return side }
  fail BadInput { message: "a tray's side can't be {digits} squares long" }
}

fn read_stock(shapes: [Text], turning: Turning) -> Stock {
  var stock = Stock.new(turning)
  for text in shapes {
    stock.add(text) catch e { fail BadInput { message: "{text}: {e.message}" } }
  }

  stock
}

fn read_piece_count(option: PiecesOption?, stock: Stock) -> PieceCount {
  match option {
    none => :fewest
    some(:exactly(number)) => :exactly(number)
    some(:all) => :exactly(count_all(stock))
  }
}

fn count_all(stock: Stock) -> Int {
  stock.total() catch e {
    fail BadInput {
      message: match e {
        :unlimited(shape) => "--pieces all needs a count for each shape, and {shape} is unlimited"
        :empty => "--pieces all needs at least one piece in the stock"
        :too_large => "--pieces all can't count so many pieces"
      },
    }
  }
}

// With no shapes in the stock, the layout may have any pieces.
fn check(drawing: Drawing, stock: Stock, style: Style) -> Outcome {
  claim if succeeds and result.status is :jammed {
    referee.is_jammed(drawing.layout) and result.text.bytes == report.jam_report(drawing, style)
  }

  claim if succeeds and result.status is not :jammed {
    result.status is :not_jammed and any direction: Direction {
      any group: Group {
        referee.can_slide(drawing.layout, group, direction)
          and result.text.bytes == report.rejection(drawing, direction, group, style)
      }
    }
  }

  claim succeeds
    == (drawing.layout.pieces.size > 0
      and (stock.kinds.size == 0 or stock.supplies(drawing.layout.pieces)))

  if not stock.kinds.is_empty() and stock.shortage(drawing.layout.pieces) is some(problem) {
    fail BadInput { message: report.shortage(drawing, problem) }
  }

  match referee.judge(drawing.layout) {
    :jammed => Outcome { text: report.jammed(drawing, style), status: :jammed }
    :loose(direction, group) => Outcome {
      text: report.loose(drawing, direction, group, style),
      status: :not_jammed,
    }
    :no_pieces => fail BadInput { message: "the layout has no pieces" }
  }
}

// The text draws these pieces, which jam this tray and are from this stock.
spec fn shows_answer(text: [u8], pieces: [Piece], tray: Tray, stock: Stock, style: Style) -> Bool {
  any layout: Layout {
    layout.tray == tray
      and layout.pieces == pieces
      and referee.is_jammed(layout)
      and stock.supplies(layout.pieces)
      and report.shows_jam(text, layout, style)
  }
}

// The text has nothing but these jams and this conclusion, which agrees with the status.
spec fn shows_answers(
  outcome: Outcome,
  jams: [List<Piece>],
  standing: Standing,
  tray: Tray,
  stock: Stock,
  style: Style,
) -> Bool {
  any answers: List<Text> {
    answers.size == jams.size
      and (every i, text in answers { shows_answer(text, jams[i], tray, stock, style) })
      and outcome.text == with_conclusion(answers, standing, stock)
      and (standing.best is none) == (answers.size == 0)
      and (outcome.status is :jammed) == (answers.size > 0)
      and (outcome.status is :not_jammed) == (answers.size == 0 and standing.is_complete)
  }
}

fn with_conclusion(answers: [Text], standing: Standing, stock: Stock) -> Text {
  answers.map(text => text + "\n").join("") + report.conclusion(standing, stock) + "\n"
}

// The time limit runs from the start of setting up, and is looked at between rounds.
fn run_search(tray: Tray, stock: Stock, goal: Goal, time: Duration, prints_stats: Bool) -> Search {
  claim result.goal == goal

  start = Clock.monotonic()
  var search = Search.new(tray, stock, goal)
  while not search.is_complete() and Clock.monotonic() - start < time { search.run_round() }
  if prints_stats {
    io.print_error(report.speed(search.test_count(), Clock.monotonic() - start))
  }

  search
}

fn status_of(standing: Standing) -> Status {
  if standing.best is not none {
    :jammed
  } else if standing.is_complete {
    :not_jammed
  } else {
    :undecided
  }
}

fn find(
  tray: Tray,
  stock: Stock,
  piece_count: PieceCount,
  options: FindOptions,
  style: Style,
) -> Outcome {
  claim any answer.confirm(_) returned findings {
    (if piece_count is :exactly(wanted) {
      every jam in findings.jams { jam.size == wanted }
    })
      and findings.standing.piece_count == piece_count
      and shows_answers(result, findings.jams, findings.standing, tray, stock, style)
  }

  goal = Goal.find(options.show, piece_count)
  Findings { jams, standing } =
    answer.confirm(run_search(tray, stock, goal, options.time, options.stats))
  var answers = List<Text>()
  for i, pieces in jams {
    invariant answers.size == i
      and every j, text in answers { shows_answer(text, jams[j], tray, stock, style) }

    answers.push(report.found(answer.certify(tray, stock, pieces), proof_only(stock), style))
  }

  Outcome { text: with_conclusion(answers, standing, stock), status: status_of(standing) }
}

// The text lists nothing but the sets of these examples, which are jams with as many pieces as the
// best, and a last line that agrees with the status.
spec fn shows_counts(
  outcome: Outcome,
  counts: [Count],
  standing: Standing,
  tray: Tray,
  stock: Stock,
) -> Bool {
  any listings: List<Listing> {
    listings.size == counts.size
      and (every i, listing in listings { lists(listing, counts[i], standing, tray, stock) })
      and outcome.text == report.counts(listings, standing, stock)
      and (outcome.status is :jammed) == (standing.best is not none)
      and (outcome.status is :not_jammed) == (standing.best is none and standing.is_complete)
  }
}

spec fn lists(
  listing: Listing,
  found: Count,
  standing: Standing,
  tray: Tray,
  stock: Stock,
) -> Bool {
  listing.is_jammed_by(found.example, tray, stock)
    and listing.solutions == found.solutions
    and standing.best?.pieces == found.example.size
    and if standing.piece_count is :exactly(wanted) { found.example.size == wanted }
}

fn count(tray: Tray, stock: Stock, piece_count: PieceCount, options: CountOptions) -> Outcome {
  claim any answer.confirm(_) returned findings {
    findings.standing.piece_count == piece_count
      and any Search.counts(_) returned counts {
        shows_counts(result, counts, findings.standing, tray, stock)
      }
  }

  search = run_search(tray, stock, Goal.count(piece_count), options.time, options.stats)
  standing = answer.confirm(search).standing
  counts = search.counts()
  listings = parallel.map(counts, found => answer.certify_set(tray, stock, standing, found))
  prove listings.size == counts.size
    and every i, listing in listings { lists(listing, counts[i], standing, tray, stock) }

  Outcome { text: report.counts(listings, standing, stock), status: status_of(standing) }
}

fn run(options: Options) -> Outcome {
  claim if succeeds {
    (any find(_, _, _, _, _) returned outcome { outcome == result })
      or (any count(_, _, _, _) returned outcome { outcome == result })
      or any check(_, _, _) returned outcome { outcome == result }
  }

  style: Style = if options.plain { :plain } else { :outlined }
  match options.command {
    :find(tray, shapes, how) => {
      stock = read_stock(shapes, options.turning)
      piece_count = read_piece_count(how.pieces, stock)
      find(read_tray(tray, stock), stock, piece_count, how, style)
    }
    :count(tray, shapes, how) => {
      stock = read_stock(shapes, options.turning)
      piece_count = read_piece_count(how.pieces, stock)

      // Nothing is drawn, and the check of each set would copy any wall around the floor.
      count(read_tray(tray, stock).trimmed(), stock, piece_count, how)
    }
    :check(file, shapes) => check(read_drawing(file), read_stock(shapes, options.turning), style)
  }
}

fn main() -> u8 {
  claim cli.read called
  claim after cli.read<Options>(_) returned options { run(options) called }
  claim every run(_) returned outcome {
    if io.with_stdout failed _ {
      result == 3
    } else {
      io.printed() == outcome.text.bytes and result == outcome.status.exit_code
    }
  }

  claim if run failed _ { result == 2 and io.printed() == [] }

  options = cli.read<Options>("rattle") catch e { return cli.report(e) }
  outcome = run(options) catch e {
    return io.report(2, "rattle: {system.unquoted_line(e.message)}")
  }

  io.with_stdout(add => add(outcome.text)) catch e {
    return io.report(3, "rattle: the output is incomplete: {e}")
  }

  outcome.status.exit_code
}
