// Reads the trays, layouts and stocks that the command line gives.
part of main

// Something is wrong with what the user gave us.
data BadInput { message: Text }

fn read_drawing(file: cli.FileOrDash) -> Drawing {
  bytes = io.reader_or_stdin(file.path()).read_all() catch e { fail BadInput { message: "{e}" } }
  Drawing.parse(bytes.utf8_lossy()) catch e { fail BadInput { message: "{e}" } }
}

// Reads WIDTHxHEIGHT, or else the drawing in the file of that name.
fn read_tray(argument: cli.FileOrDash, stock: Stock) -> Tray {
  if argument.text().cut('x') is (across, some(down)) and is_number(across) and is_number(down) {
    (width, height) = (parse_side(across), parse_side(down))
    require_memory(width, height, stock)
    return Tray.rectangle(width, height)
  }

  layout = read_drawing(argument).layout
  if not layout.pieces.is_empty() {
    fail BadInput { message: "the tray already has pieces in it" }
  }

  floor = layout.tray.floor_extent()
  require_memory(floor.width(), floor.height(), stock)
  layout.tray
}

// If the machine won't say how much it has, any tray may be tried.
fn require_memory(width: Size, height: Size, stock: Stock) {
  :ok(memory) = Machine.memory() else return
  if search.rough_memory(width, height, stock) <= F64(memory.total) { return }
  fail BadInput {
    message: "a tray of {width} by {height} squares would take more memory than this machine has",
  }
}

fn is_number(text: Str) -> Bool {
  not text.is_empty() and text.bytes.all(byte => byte.is_digit())
}

fn parse_side(digits: Str) -> Size {
  if digits.to_int() is some(number) and Size.of(number) is some(side) and side > 0 { return side }
  fail BadInput { message: "a tray's side can't be {digits} squares long" }
}

fn read_stock(shapes: [Text], turning: Turning) -> Stock {
  var stock = Stock.new(turning)
  for text in shapes {
    stock.add(text) catch e { fail BadInput { message: "{text}: {e.message}" } }
  }

  stock
}

fn read_piece_count(option: PiecesOption?, stock: Stock) -> PieceCount {
  match option {
    none => :fewest
    some(:exactly(number)) => :exactly(number)
    some(:all) => :exactly(count_all(stock))
  }
}

fn count_all(stock: Stock) -> Int {
  stock.total() catch e {
    fail BadInput {
      message: match e {
        :unlimited(shape) => "--pieces all needs a count for each shape, and {shape} is unlimited"
        :empty => "--pieces all needs at least one piece in the stock"
        :too_large => "--pieces all can't count so many pieces"
      },
    }
  }
}
