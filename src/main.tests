// These tests run the real main on a simulated machine.
import clock { FakeClock }
import random
import tasks
import unix { FakeMachine, Machine }
import server/scenarios { CommandResult, run_command }
import ./model
import ./plain_search
import ./samples { Margin, Puzzle, drawn_tray, stock_of }

fn with_tool(scene: fn()) {
  scenarios.run(main, autostart: false, files: [("pinwheel", "AAB\nD.B\nDCC\n")], scene)
}

fn refusal(message: Str) -> CommandResult {
  CommandResult { exit_code: 2, stderr: "rattle: {message}\n" }
}

test "find draws the emptiest jam" with scenarios {
  with_tool(() => {
    expect run_command("find 3x3 xx --plain") == CommandResult {
      stdout: "Jammed by 4 pieces, covering 8 of 9 squares:\nAAB\nC.B\nCDD\n\nNo jam is emptier.\n",
    }
  })
}

test "with shapes of different sizes, find doesn't call its jam the emptiest" with scenarios {
  with_tool(() => {
    last_line = "\nNo jam has fewer pieces, or as few that cover fewer squares.\n"
    expect run_command("find 6x6 I2 O4 --plain") == CommandResult {
      stdout: "Jammed by 9 pieces, covering 36 of 36 squares:\n"
        + "AABBCC\nAABBCC\nDDEEFF\nDDEEFF\nGGHHII\nGGHHII\n"
        + last_line,
    }

    expect run_command("find 3x3 I2 I5").stdout.ends_with(last_line)
    expect run_command("find 4x4 {each("I2 O4:0", "T4 O4")}").stdout
      .ends_with("\nNo jam is emptier.\n")
  })
}

test "find uses its letters again after 52 pieces" with scenarios {
  with_tool(() => {
    expect run_command("find 54x1 monominoes --plain") == CommandResult {
      stdout: "Jammed by 54 pieces, covering 54 of 54 squares:\n"
        + "ABCDEFGHIJKLMNOPQRSTUVWXYZabcdefghijklmnopqrstuvwxyzAB\n\nNo jam is emptier.\n",
    }
  })
}

test "find reads a drawn tray, and shows ties that aren't turns of each other" with scenarios {
  with_tool(() => {
    expect run_command("find - xx -n 9 --plain", input: "..#..\n#####\n#..##\n").stdout == """
      Jammed by 1 piece, covering 2 of 6 squares:
      AA#..
      #####
      #..##

      Jammed by 1 piece, covering 2 of 6 squares:
      ..#AA
      #####
      #..##

      Jammed by 1 piece, covering 2 of 6 squares:
      ..#..
      #####
      #AA##

      No jam is emptier.

      """
  })
}

test "find tells a tray that can't be jammed from one that it had no time for" with scenarios {
  with_tool(() => {
    expect run_command("find 3x3 {each("xx:3", "xx:0", "I4", "xx --turning fixed")}")
      == CommandResult { exit_code: 1, stdout: "These pieces can't jam this tray.\n" }
    expect run_command(each("find 3x3 xx --time 0s", "count 7x7 pentominoes:1 -t 0s"))
      == CommandResult {
        exit_code: 4,
        stdout: "Time ran out before a jam was found. One would take at least 1 piece.\n",
      }
  })
}

test "find --pieces draws the emptiest jams of just that many" with scenarios {
  with_tool(() => {
    expect run_command("find 6x1 I2 I3 --pieces 3 --plain") == CommandResult {
      stdout: "Jammed by 3 pieces, covering 6 of 6 squares:\nAABBCC\n\nNo jam of 3 pieces is emptier.\n",
    }

    // The X jams this tray by itself.
    expect run_command("find 3x3 X5:1 O1:1 --pieces all -n 9 --plain").stdout
      == "Jammed by 2 pieces, covering 6 of 9 squares:\nBA.\nAAA\n.A.\n\nNo jam of 2 pieces is emptier.\n"
    expect run_command("find 3x3 X5 O1 --pieces 1").stdout
      .ends_with("\nNo jam of 1 piece is emptier.\n")
  })
}

test "find --pieces draws a jam whose parts don't touch" with scenarios {
  with_tool(() => {
    expect run_command("find - I2 I3 --pieces 2 -n 9 --plain", input: "..#...#..\n")
      == CommandResult {
        stdout: "Jammed by 2 pieces, covering 4 of 7 squares:\nAA#...#BB\n\nNo jam of 2 pieces is emptier.\n",
      }
  })
}

test "find --pieces tells a number that can't jam from one that it had no time for" with scenarios {
  with_tool(() => {
    (arguments, pieces) = each(
      ("4x4 O4:4 I5:1 --pieces all", "5 pieces"),
      ("3x3 I2 --pieces 1", "1 piece"),
      ("3x3 I2 --pieces 9223372036854775807", "9,223,372,036,854,775,807 pieces"),
    )
    expect run_command("find {arguments}")
      == CommandResult { exit_code: 1, stdout: "There's no jam of {pieces}.\n" }
    expect run_command("find 3x3 I2 --pieces 4 -t 0s") == CommandResult {
      exit_code: 4,
      stdout: "Time ran out before a jam of 4 pieces was found.\n",
    }
  })
}

test "count lists each set of the fewest pieces, from the fewest solutions" with scenarios {
  with_tool(() => {
    expect run_command("count 5x5 tetrominoes:1 L3:2") == CommandResult {
      stdout: """
        1 solution: I4:1 L4:1 S4:1
        1 solution: I4:1 S4:1 T4:1
        3 solutions: L4:1 O4:1 S4:1
        3 solutions: O4:1 S4:1 T4:1
        8 solutions: L3:1 L4:1 T4:1
        12 solutions: L3:1 S4:1 T4:1
        14 solutions: L3:1 L4:1 S4:1
        21 solutions: L4:1 S4:1 T4:1
        That's every jam of 3 pieces.

        """,
    }
  })
}

test "count --pieces lists each set of that many" with scenarios {
  set_time_limit(120s)
  with_tool(() => {
    expect run_command("count 8x8 X5:1 W5:1 T5:1 N5:1 F5:1 --pieces all") == CommandResult {
      stdout: "7,734 solutions: F5:1 N5:1 T5:1 W5:1 X5:1\nThat's every jam of 5 pieces.\n",
    }

    expect run_command("count 6x6 xx:10 I2:8 --pieces all")
      == CommandResult { stdout: "930 solutions: xx:18\nThat's every jam of 18 pieces.\n" }
    expect run_command("count 4x4 xxx/..x:1 T4:3 L4:2 --turning rotate --pieces 3")
      == CommandResult {
        stdout: """
          1 solution: T4:3
          7 solutions: L4:1 T4:1 xxx/..x:1
          8 solutions: L4:2 xxx/..x:1
          9 solutions: L4:1 T4:2
          9 solutions: L4:2 T4:1
          9 solutions: T4:2 xxx/..x:1
          That's every jam of 3 pieces.

          """,
      }
  })
}

test "count spells a shape as it was first given, and puts commas in a large count" with scenarios {
  with_tool(() => {
    expect run_command("count 3x2 x/x:0 dominoes:3 x./x.:3 --turning fixed") == CommandResult {
      stdout: "1 solution: I2:2 x/x:1\n1 solution: x/x:3\nThat's every jam of 3 pieces.\n",
    }

    expect run_command("count 33x1 I5:2 I3:11 I2:4 --pieces 11") == CommandResult {
      stdout: """
        1 solution: I3:11
        250 solutions: I2:2 I3:8 I5:1
        3,480 solutions: I2:4 I3:5 I5:2
        That's every jam of 11 pieces.

        """,
    }
  })
}

test "shapes go by their spellings alone, and sets by their whole text" with scenarios {
  with_tool(() => {
    expect run_command("count 3x2 xx/xx:1 xx:1").stdout
      == "1 solution: xx:1 xx/xx:1\nThat's every jam of 2 pieces.\n"

    // Each niche has room for one piece, and no turn keeps this tray.
    tray = "..#".repeat(10) + "\n#\n."
    lines = run_command("count - I2 x:1 --pieces 10", input: tray).stdout.lines()
    expect lines
      == ["1 solution: I2:10", "10 solutions: I2:9 x:1", "That's every jam of 10 pieces."]
    expect run_command("count 1x1 monominoes").stdout
      == "1 solution: O1:1\nThat's every jam of 1 piece.\n"
  })
}

test "with no set to list, count answers as find does" with scenarios {
  with_tool(() => {
    arguments = each(
      "3x3 xx:3",
      "3x3 xx -t 0s",
      "3x3 xx --pieces 3",
      "3x3 xx --pieces 4 -t 0s",
      "6x6 L4:2 T4 --pieces all",
      "pinwheel xx",
      "12x120000000000 T4",
    )
    result = run_command("count {arguments}")
    expect result.exit_code != 0 and result == run_command("find {arguments}")
  })
}

test "a set that's pasted into find has as many trays as it has solutions" (seed: u32)
    with scenarios {
  set_time_limit(120s)
  var rng = random.new(seed)
  choices: List<Text> = [
    "xx", "x/x", "I3", "l3", ".x/xx", "L4", "xxx/x..", "xxx/..x", "S4", "xx./.xx", "T4", "O4",
  ]
  shapes =
    List.filled_by(3 + rng.below(3), _ => "{choices[rng.below(choices.size)]}:{rng.below(4)}")
  tray = "{3 + rng.below(2)}x{3 + rng.below(2)} --turning {Turning.all[rng.below(3)].name}"
  pieces = if rng.chance(0.3) { "" } else { " --pieces {3 + rng.below(2)}" }
  with_tool(() => {
    lines = run_command("count {tray} {shapes.join(" ")}{pieces}").stdout.lines()
    for line in lines[..lines.size - 1] {
      (solutions, some(set)) = line.cut_text(": ") else panic("a line has no set")
      drawn = run_command("find {tray} {set} --pieces all -n 9999 --plain").stdout
      expect solutions == drawn.count("Jammed by").with_noun("solution")
    }
  })
}

test "find leaves the engraving showing, and check reads what it drew" with scenarios {
  with_tool(() => {
    layout = "AB**\nAB..\nAB..\nABC.\nACCC\n"
    report = "Jammed by 3 pieces, covering 13 of 20 squares:\n" + layout
    tray = "..**\n....\n....\n....\n....\n"

    // The shapes differ in size, so this isn't "No jam is emptier.", though it uses them all.
    last_line = "\nNo jam has fewer pieces, or as few that cover fewer squares.\n"
    expect run_command("find - I4:1 I5:1 T4:1 --plain -n 5", input: tray)
      == CommandResult { stdout: report + last_line }
    expect run_command("check - --plain", input: layout) == CommandResult { stdout: report }
  })
}

test "an engraved square is drawn with no lines of its own" with scenarios {
  with_tool(() => {
    scenarios.write_file("tray", ".......\n.......\n.......\n.......\n*....*.\n.......\n")
    expect run_command("find tray I5:1 X5:1 Y5:1") == CommandResult {
      stdout: """
        Jammed by 3 pieces, covering 15 of 42 squares:
        ┌───────────────────┬───┬───┐
        │ A   A   A   A   A │ B │ · │
        ├───────────────┬───┘   └───┤
        │ ·   ·   ·   · │ B   B   B │
        │               └───┐   ┌───┤
        │ ·   ·   ·   ·   · │ B │ C │
        │                   ├───┘   │
        │ ·   ·   ·   ·   · │ C   C │
        │                   └───┐   │
        │ *   ·   ·   ·   ·   * │ C │
        │                       │   │
        │ ·   ·   ·   ·   ·   · │ C │
        └───────────────────────┴───┘

        No jam is emptier.

        """,
    }
  })
}

test "count only takes a turn as the same solution if it keeps the engraving" with scenarios {
  with_tool(() => {
    expect run_command(
      "count - W5:1 X5:1 Z5:1",
      input: "*.....\n......\n......\n......\n......\n......\n",
    ) == CommandResult { stdout: "22 solutions: W5:1 X5:1 Z5:1\nThat's every jam of 3 pieces.\n" }
    expect run_command("count - L3:8 --pieces all", input: ".....\n.....\n..*..\n.....\n.....\n")
      == CommandResult { stdout: "6 solutions: L3:8\nThat's every jam of 8 pieces.\n" }
  })
}

test "a shape that only fits over a * makes no difference to the turns" with scenarios {
  with_tool(() => {
    // This S is unlike its mirror image, and each place for it has the middle square.
    result = run_command("find - I2 S4 --turning rotate -n 9 --plain", input: "...\n.*.\n...")
    expect result.exit_code == 0 and result.stdout.count("Jammed by") == 1
  })
}

test "the last line only speaks of jams that leave the engraving showing" with scenarios {
  with_tool(() => {
    command = each("find", "count")
    (shape, tray) =
      each(("O4", "*...\n....\n....\n....\n"), ("O1", "**\n**\n"), ("O1", "*".repeat(40)))
    expect run_command("{command} - {shape}", input: tray)
      == CommandResult { exit_code: 1, stdout: "These pieces can't jam this tray.\n" }
    expect run_command("{command} - {shape} --pieces 4", input: tray)
      == CommandResult { exit_code: 1, stdout: "There's no jam of 4 pieces.\n" }
  })
}

const small_memory = 16 << 20

fn main_in_small_memory() -> u8 {
  tasks.isolated(limits: tasks.Limits { memory: small_memory }, main) catch _ { 102 }
}

// Returns the pieces and the squares of the first jam that's drawn.
fn drawn_score(text: Str) -> (Int, Int)? {
  words = (try text.strip_prefix("Jammed by ")).words().list()
  (try words[0].to_int(), try words[3].to_int())
}

// Gives a tray more and more time until it's settled, and returns each conclusion.
fn conclusions(tray: Tray, shapes: Str, emptiest: (Int, Int)) -> List<Text> {
  var time = 0ms, seen = List<Text>()
  while not seen.has("No jam is emptier.") {
    options = FindOptions { time, show: 9, stats: false }
    Outcome { text, status } = find(tray, stock_of(shapes), :fewest, options, :plain)
    conclusion = text.lines().last() else panic("it printed nothing")
    model.expect_true(conclusion, drawn_score(text), emptiest)
    expect status == if drawn_score(text) is none { Status.undecided } else { :jammed }
    seen.push(conclusion)
    time += 1ms + time / 4
  }

  seen
}

// The clock moves a millisecond each time that it's read, so a time limit is a number of rounds.
test "what find says is true whenever time runs out" with Clock = FakeClock { step: 1 } {
  set_time_limit(120s)

  // The engraving, which is walled off, makes this tray too wide for divers.
  wide = Puzzle.drawn(floor_rows(5, before: "*" + "#".repeat(29)), "I2")
  best = plain_search.emptiest(wide, 99)?.first() else panic("dominoes jam this tray")

  // The other answers are in test/search.sh.
  seen = conclusions(wide.tray, "I2", model.score(best))
    + conclusions(Tray.rectangle(7, 7), "I2", (22, 44))
    + conclusions(Tray.rectangle(10, 10), "U5", (12, 60))
  expect seen.any(it => it.starts_with("Time ran out before"))
  expect seen.any(it => it.starts_with("Time ran out, so"))
  expect seen.any(it => it.starts_with("No jam has fewer"))
}

test "count only says \"At least\" until it has finished" with Clock = FakeClock { step: 1 } {
  set_time_limit(120s)
  var time = 0ms, was_cut_short = false
  loop {
    options = CountOptions { time, stats: false }
    Outcome { text, status } = count(Tray.rectangle(6, 6), stock_of("I2"), :exactly(18), options)
    time += 1ms + time / 4
    if text == "930 solutions: I2:18\nThat's every jam of 18 pieces.\n" { break }
    if status is :undecided { continue }

    solutions = text.words().get(2)?.to_int() else panic("there's no count")
    expect status is :jammed and 1 <= solutions <= 930
    expect text
      == "At least {solutions.with_noun("solution")}: I2:18\n"
        + "Time ran out, so there may be more sets and solutions.\n"
    was_cut_short = true
  }

  expect was_cut_short
}

fn floor_rows(side: Size, before: Str = "", after: Str = "") -> Text {
  "{before}{".".repeat(side)}{after}\n".repeat(side)
}

test "a small tray is settled in time, whatever is drawn around it"
    with Clock = FakeClock { step: 1 } {
  set_time_limit(120s)
  (tray, shape, solutions, pieces) = each(
    ("..........".pad_end(33) + "\n..........".repeat(9), "I2", 53, 44),
    (floor_rows(11, before: " ".repeat(22)), "U5", 5, 14),
    ("{"#".repeat(14)}\n".repeat(11) + floor_rows(12, "#", "#") + "\n".repeat(23), "U5", 2, 15),
  )
  options = CountOptions { time: 1s, stats: false }
  expect count(drawn_tray(tray), stock_of(shape), :fewest, options) == Outcome {
    text: "{solutions} solutions: {shape}:{pieces}\nThat's every jam of {pieces} pieces.\n",
    status: :jammed,
  }
}

test "answers are drawn, and squares are numbered, where the tray was drawn" with scenarios {
  with_tool(() => {
    (blank, wall) = (" ".repeat(30), "#".repeat(30))
    tray = "\n{blank}..#..\n{blank}.....\n{blank}....*\n{blank}...##\n"
    expect run_command("find - T4 --plain -n 3", input: tray) == CommandResult {
      stdout: "Jammed by 1 piece, covering 4 of 17 squares:\n"
        + "\n{wall}..#A.\n{wall}...AA\n{wall}...A*\n{wall}...##\n\nNo jam is emptier.\n",
    }

    expect run_command("find - O4", input: "\n\n" + "{blank}....*   \n".repeat(2))
      == CommandResult { exit_code: 1, stdout: "These pieces can't jam this tray.\n" }
    expect run_command("count - O4", input: "\n\n{blank}  ?.\n")
      == refusal("row 3, column 33 should be a period, a *, a #, a space, a letter or a digit")
  })
}

fn Margin.around_text(self, rows: [Text], wall: Char = '#') -> Text {
  lines = @around(rows.map(row => row.char_list()), wall)
  lines.map(line => line.map(symbol => "{symbol}").join("") + "\n").join("")
}

fn plain_rows(tray: Tray) -> List<Text> {
  layout = Layout.of(tray, []) else panic("any tray can be empty")
  Drawing.of(layout).plain().lines().map(line => copy line)
}

// A time limit is a number of rounds here, so this compares how far the searches get too.
test "wall around the floor changes nothing but where the answers are drawn" (seed: u32)
    with Clock = FakeClock { step: 1 } {
  set_time_limit(120s)
  var rng = random.new(seed)
  var puzzle = Puzzle.invent(edit rng, 4 + rng.below(4), 4 + rng.below(4), 2 + rng.below(4))
  if rng.chance(0.3) { puzzle = puzzle.engraved(edit rng) }
  Puzzle { tray, stock } = puzzle
  margin = Margin.random(edit rng, tray.height(), 50)
  padded = drawn_tray(margin.around_text(plain_rows(tray), ['#', ' '][rng.below(2)]))
  pieces: PieceCount = if rng.chance(0.3) { :exactly(1 + rng.below(8)) } else { :fewest }
  time = Duration.from_ms(rng.below(12))

  counting = CountOptions { time, stats: false }
  expect count(padded, stock, pieces, counting) == count(tray, stock, pieces, counting)

  finding = FindOptions { time, show: 1 + rng.below(3), stats: false }
  Outcome { text, status } = find(tray, stock, pieces, finding, :plain)
  var expected = "", lines = text.lines().map(line => copy line)
  while lines.size > 1 {
    expected.add("{lines[0]}\n{margin.around_text(lines[1..1 + tray.height()])}\n")
    lines.remove_range(0, tray.height() + 2)
  }

  expect find(padded, stock, pieces, finding, :plain)
    == Outcome { text: "{expected}{lines[0]}\n", status }
}

test "nor does it count toward the memory that a tray would take" (seed: u32)
    with scenarios,
      Machine = FakeMachine { memory_info: unix.Memory { total: small_memory, available: 0 } } {
  set_time_limit(120s)
  var rng = random.new(seed)
  (width, height) = (1 + rng.below(1 << rng.below(11)), 1 + rng.below(1 << rng.below(11)))
  rows = List.filled_by(height, row => if row == 0 { "*".repeat(width - 1) + "." } else { "." })
  padded = Margin.random(edit rng, height, 300).around_text(rows)
  command = "{["find", "count"][rng.below(2)]} - pentominoes -t 0s"
  scenarios.run(main_in_small_memory, autostart: false, () => {
    expect run_command(command, input: padded) == run_command(command, input: rows.join("\n"))
  })
}

// The fewest that jam this tray are 22.
test "a count that's cut short says if fewer pieces may do" with Clock = FakeClock { step: 1 } {
  set_time_limit(120s)
  options = CountOptions { time: 100ms, stats: false }
  Outcome { text, status } = count(Tray.rectangle(15, 15), stock_of("U5"), :fewest, options)
  numbers = text.replace(":", " ").words().filter_map(word => word.to_int())
  expect status is :jammed and numbers[1] > 22 and numbers.last() is some(least) and least <= 22
  expect text.ends_with(
    "\nTime ran out, so there may be more sets and solutions, or a jam of fewer pieces. "
      + "It would take at least {numbers[numbers.size - 1]} pieces.\n"
  )
}

test "find --pieces says if only ties are missing" with Clock = FakeClock { step: 1 } {
  options = FindOptions { time: 10ms, show: 10_000_000, stats: false }
  Outcome { text, status } =
    find(Tray.rectangle(8, 8), stock_of("I2"), :exactly(32), options, :plain)
  expect status is :jammed
  expect text.lines().last()
    == "No jam of 32 pieces is emptier, but time ran out before all the ties were tried."
}

// Adds up the smallest of the pieces that fit somewhere.
fn least_cover(puzzle: Puzzle, piece_count: Int) -> Int {
  fitting =
    puzzle.stock.kinds.filter(kind => not model.placings(puzzle.tray, kind.poses).is_empty())
  sizes = fitting.flat_map(it => List.filled(it.limit else piece_count, it.poses[0].squares.size))
  sizes.sorted().first_items(piece_count).sum()
}

test "whenever time runs out, find --pieces only hints at a jam that the stock allows" (seed: u32)
    with Clock = FakeClock { step: 1 } {
  set_time_limit(120s)
  var rng = random.new(seed)
  var puzzle = Puzzle.invent(edit rng, 5 + rng.below(2), 5, 3 + rng.below(3))
  if rng.chance(0.3) { puzzle.stock.add("xxxxxxx") }
  if rng.chance(0.3) { puzzle = puzzle.engraved(edit rng) }
  pieces = 4 + rng.below(5)
  jams = plain_search.every_jam_of(puzzle, pieces, 1_000_000) else return
  emptiest = model.emptiest_of(jams).first().map(jam => model.score(jam))
  for rounds in 1..=4 {
    options = FindOptions { time: Duration.from_ms(1 + rounds), show: 1_000_000, stats: false }
    text = find(puzzle.tray, puzzle.stock, :exactly(pieces), options, :plain).text
    drawn = drawn_score(text) else continue
    line = text.lines().last() else panic("it printed nothing")
    if line == "No jam of {pieces} pieces is emptier." {
      expect drawn == emptiest
    } else if drawn.1 > least_cover(puzzle, pieces) {
      expect line == "Time ran out, so there may be an emptier jam of {pieces} pieces."
    } else {
      expect drawn == emptiest
        and line
          == "No jam of {pieces} pieces is emptier, but time ran out before all the ties were tried."
    }
  }
}
