// The command line. Only this module reads, prints or looks at the clock.
import cli
import io
import parallel
import system
import unix { Machine }
import ./answer { Findings, Listing }
import ./drawing { Drawing }
import ./goal { Capacity, Goal, PieceCount }
import ./grid { Direction, Tray }
import ./layout { Layout, Piece }
import ./referee { Group }
import ./report { Style }
import ./search { Count, Search }
import ./shape { Turning }
import ./standing { Standing }
import ./stock { Stock }

part main_check, main_count, main_find, main_input, main_time

// Finds sparse packings of pieces in which nothing can slide.
data Options {
  plain: Bool,               // draw one character for each square, as check reads them
  turning: Turning = :flip,  // whether pieces may be flipped and rotated, only rotated, or neither
  command: Command,
}

type Command =
  // jam a tray, such as 8x6 or a drawing's file, with shapes such as T4, pentominoes:1 or xxx/x.x:2
  | find(tray: cli.FileOrDash, shapes: Shapes, FindOptions)
  // list each set of the shapes that can jam a tray, with its number of solutions
  | count(tray: cli.FileOrDash, shapes: Shapes, CountOptions)
  // say whether a drawn layout is jammed, or else what slides
  | check(layout: cli.FileOrDash, shapes: List<Text>)

type Shapes = List<Text> where it.size > 0

data FindOptions {
  show: Capacity = 1,            // draw up to this many trays that tie for the emptiest
  pieces: PiecesOption? = none,  // use exactly this many pieces, or all of the stock
  time: Duration = 10s,          // stop searching after this long
  stats: Bool,                   // say how fast the search ran, on standard error
}

data CountOptions {
  // use exactly this many pieces, or all of the stock, and not the fewest
  pieces: PiecesOption? = none,
  time: Duration = 10s,  // stop searching after this long
  stats: Bool,           // say how fast the search ran, on standard error
}

CountOptions is cli.Cli { pieces as "--pieces N", time as "-t --time" }

FindOptions is cli.Cli {
  show as "-n --show N", pieces as "--pieces N", time as "-t --time"
}

Options is cli.Cli { turning as "--turning", command as "COMMAND" }

type PiecesOption = exactly(Int) | all

PiecesOption is Shown {
  fn text(self) -> Text {
    if self is :exactly(count) { "{count}" } else { "all" }
  }
}

PiecesOption is FromText {
  misfit = "must be a whole number from 1, or all"

  fn read(text: Str) -> PiecesOption? {
    if text == "all" { return :all }
    count = try text.to_int()
    if count >= 1 { :exactly(count) } else { none }
  }
}

table Status | exit_code: u8 {
  jammed     | 0
  not_jammed | 1
  undecided  | 4
}

fn status_of(standing: Standing) -> Status {
  if standing.best is not none {
    :jammed
  } else if standing.is_complete {
    :not_jammed
  } else {
    :undecided
  }
}

data Outcome { text: Text, status: Status }

fn run(options: Options) -> Outcome {
  claim if succeeds {
    (any find(_, _, _, _, _) returned outcome { outcome == result })
      or (any count(_, _, _, _) returned outcome { outcome == result })
      or any check(_, _, _) returned outcome { outcome == result }
  }

  style: Style = if options.plain { :plain } else { :outlined }
  match options.command {
    :find(tray, shapes, how) => {
      stock = read_stock(shapes, options.turning)
      piece_count = read_piece_count(how.pieces, stock)
      find(read_tray(tray, stock), stock, piece_count, how, style)
    }
    :count(tray, shapes, how) => {
      stock = read_stock(shapes, options.turning)
      piece_count = read_piece_count(how.pieces, stock)

      // Nothing is drawn, and the check of each set would copy any wall around the floor.
      count(read_tray(tray, stock).trimmed(), stock, piece_count, how)
    }
    :check(file, shapes) => check(read_drawing(file), read_stock(shapes, options.turning), style)
  }
}

fn main() -> u8 {
  claim cli.read called
  claim after cli.read<Options>(_) returned options { run(options) called }
  claim every run(_) returned outcome {
    if io.with_stdout failed _ {
      result == 3
    } else {
      io.printed() == outcome.text.bytes and result == outcome.status.exit_code
    }
  }

  claim if run failed _ { result == 2 and io.printed() == [] }

  options = cli.read<Options>("rattle") catch e { return cli.report(e) }
  outcome = run(options) catch e {
    return io.report(2, "rattle: {system.unquoted_line(e.message)}")
  }

  io.with_stdout(add => add(outcome.text)) catch e {
    return io.report(3, "rattle: the output is incomplete: {e}")
  }

  outcome.status.exit_code
}
