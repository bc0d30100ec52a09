// The command line. Only this module reads, prints or looks at the clock.
import cli
import io
import system
import ./drawing { Drawing }
import ./referee
import ./report { Style }
import ./shape { Turning }
import ./stock { Stock }

// Finds sparse packings of pieces in which nothing can slide.
data Options {
  plain: Bool,               // draw one character for each square, as check reads them
  turning: Turning = :flip,  // whether pieces may be flipped and rotated, only rotated, or neither
  command: Command,
}

type Command =
  // say whether a drawn layout is jammed, or else what slides
  | check(layout: cli.FileOrDash, shapes: List<Text>)

Options is cli.Cli { turning as "--turning", command as "COMMAND" }

data Outcome { text: Text, is_jammed: Bool }

// Something is wrong with what the user gave us.
data BadInput { message: Text }

fn read_drawing(file: cli.FileOrDash) -> Drawing {
  bytes = io.reader_or_stdin(file.path()).read_all() catch e { fail BadInput { message: "{e}" } }
  Drawing.parse(bytes.utf8_lossy()) catch e { fail BadInput { message: "{e}" } }
}

fn read_stock(shapes: [Text], turning: Turning) -> Stock {
  var stock = Stock.new(turning)
  for text in shapes {
    stock.add(text) catch e { fail BadInput { message: "{text}: {e.message}" } }
  }

  stock
}

// With no shapes in the stock, the layout may have any pieces.
fn check(drawing: Drawing, stock: Stock, style: Style) -> Outcome {
  if not stock.kinds.is_empty() and stock.shortage(drawing.layout.pieces) is some(problem) {
    fail BadInput { message: report.shortage(drawing, problem) }
  }

  match referee.judge(drawing.layout) {
    :jammed => Outcome { text: report.jammed(drawing, style), is_jammed: true }
    :loose(direction, group) => Outcome {
      text: report.loose(drawing, direction, group, style),
      is_jammed: false,
    }
    :no_pieces => fail BadInput { message: "the layout has no pieces" }
  }
}

fn run(options: Options) -> Outcome {
  style: Style = if options.plain { :plain } else { :outlined }
  match options.command {
    :check(file, shapes) => check(read_drawing(file), read_stock(shapes, options.turning), style)
  }
}

fn main() -> u8 {
  options = cli.read<Options>("rattle") catch e { return cli.report(e) }
  outcome = run(options) catch e {
    return io.report(2, "rattle: {system.unquoted_line(e.message)}")
  }

  io.with_stdout(add => add(outcome.text)) catch e {
    return io.report(3, "rattle: the output is incomplete: {e}")
  }

  if outcome.is_jammed { 0 } else { 1 }
}
