// These tests, and those of main's parts, run the real main on a simulated machine. This file has
// the helpers that they share, and the tests of wall around the floor, which concern every part.
import clock { FakeClock }
import random
import tasks
import unix { FakeMachine, Machine }
import server/scenarios { CommandResult, run_command }
import ./samples { Margin, Puzzle, drawn_tray, stock_of }

fn with_tool(scene: fn()) {
  scenarios.run(main, autostart: false, files: [("pinwheel", "AAB\nD.B\nDCC\n")], scene)
}

fn refusal(message: Str) -> CommandResult {
  CommandResult { exit_code: 2, stderr: "rattle: {message}\n" }
}

const small_memory = 16 << 20

fn main_in_small_memory() -> u8 {
  tasks.isolated(limits: tasks.Limits { memory: small_memory }, main) catch _ { 102 }
}

fn floor_rows(side: Size, before: Str = "", after: Str = "") -> Text {
  "{before}{".".repeat(side)}{after}\n".repeat(side)
}

test "a small tray is settled in time, whatever is drawn around it"
    with Clock = FakeClock { step: 1 } {
  set_time_limit(120s)
  (tray, shape, solutions, pieces) = each(
    ("..........".pad_end(33) + "\n..........".repeat(9), "I2", 53, 44),
    (floor_rows(11, before: " ".repeat(22)), "U5", 5, 14),
    ("{"#".repeat(14)}\n".repeat(11) + floor_rows(12, "#", "#") + "\n".repeat(23), "U5", 2, 15),
  )
  options = CountOptions { time: 1s, stats: false }
  expect count(drawn_tray(tray), stock_of(shape), :fewest, options) == Outcome {
    text: "{solutions} solutions: {shape}:{pieces}\nThat's every jam of {pieces} pieces.\n",
    status: :jammed,
  }
}

test "answers are drawn, and squares are numbered, where the tray was drawn" with scenarios {
  with_tool(() => {
    (blank, wall) = (" ".repeat(30), "#".repeat(30))
    tray = "\n{blank}..#..\n{blank}.....\n{blank}....*\n{blank}...##\n"
    expect run_command("find - T4 --plain -n 3", input: tray) == CommandResult {
      stdout: "Jammed by 1 piece, covering 4 of 17 squares:\n"
        + "\n{wall}..#A.\n{wall}...AA\n{wall}...A*\n{wall}...##\n\nNo jam is emptier.\n",
    }

    expect run_command("find - O4", input: "\n\n" + "{blank}....*   \n".repeat(2))
      == CommandResult { exit_code: 1, stdout: "These pieces can't jam this tray.\n" }
    expect run_command("count - O4", input: "\n\n{blank}  ?.\n")
      == refusal("row 3, column 33 should be a period, a *, a #, a space, a letter or a digit")
  })
}

fn Margin.around_text(self, rows: [Text], wall: Char = '#') -> Text {
  lines = @around(rows.map(row => row.char_list()), wall)
  lines.map(line => line.map(symbol => "{symbol}").join("") + "\n").join("")
}

fn plain_rows(tray: Tray) -> List<Text> {
  layout = Layout.of(tray, []) else panic("any tray can be empty")
  Drawing.of(layout).plain().lines().map(line => copy line)
}

// A time limit is a number of rounds here, so this compares how far the searches get too.
test "wall around the floor changes nothing but where the answers are drawn" (seed: u32)
    with Clock = FakeClock { step: 1 } {
  set_time_limit(120s)
  var rng = random.new(seed)
  var puzzle = Puzzle.invent(edit rng, 4 + rng.below(4), 4 + rng.below(4), 2 + rng.below(4))
  if rng.chance(0.3) { puzzle = puzzle.engraved(edit rng) }
  Puzzle { tray, stock } = puzzle
  margin = Margin.random(edit rng, tray.height(), 50)
  padded = drawn_tray(margin.around_text(plain_rows(tray), ['#', ' '][rng.below(2)]))
  pieces: PieceCount = if rng.chance(0.3) { :exactly(1 + rng.below(8)) } else { :fewest }
  time = Duration.from_ms(rng.below(12))

  counting = CountOptions { time, stats: false }
  expect count(padded, stock, pieces, counting) == count(tray, stock, pieces, counting)

  finding = FindOptions { time, show: 1 + rng.below(3), stats: false }
  Outcome { text, status } = find(tray, stock, pieces, finding, :plain)
  var expected = "", lines = text.lines().map(line => copy line)
  while lines.size > 1 {
    expected.add("{lines[0]}\n{margin.around_text(lines[1..1 + tray.height()])}\n")
    lines.remove_range(0, tray.height() + 2)
  }

  expect find(padded, stock, pieces, finding, :plain)
    == Outcome { text: "{expected}{lines[0]}\n", status }
}

test "wall around the floor doesn't count toward the memory that a tray would take" (seed: u32)
    with scenarios,
      Machine = FakeMachine { memory_info: unix.Memory { total: small_memory, available: 0 } } {
  set_time_limit(120s)
  var rng = random.new(seed)
  (width, height) = (1 + rng.below(1 << rng.below(11)), 1 + rng.below(1 << rng.below(11)))
  rows = List.filled_by(height, row => if row == 0 { "*".repeat(width - 1) + "." } else { "." })
  padded = Margin.random(edit rng, height, 300).around_text(rows)
  command = "{["find", "count"][rng.below(2)]} - pentominoes -t 0s"
  scenarios.run(main_in_small_memory, autostart: false, () => {
    expect run_command(command, input: padded) == run_command(command, input: rows.join("\n"))
  })
}
