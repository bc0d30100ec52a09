// What find and count say when time runs out. A FakeClock moves a millisecond each time that it's
// read, so there a time limit is a number of rounds. test/time.sh tests with the real clock.
import clock { FakeClock }
import random
import server/scenarios { CommandResult, run_command }
import ./model
import ./plain_search
import ./samples { Puzzle, stock_of }

test "find tells a tray that can't be jammed from one that it had no time for" with scenarios {
  with_tool(() => {
    expect run_command("find 3x3 {each("xx:3", "xx:0", "I4", "xx --turning fixed")}")
      == CommandResult { exit_code: 1, stdout: "These pieces can't jam this tray.\n" }
    expect run_command(each("find 3x3 xx --time 0s", "count 7x7 pentominoes:1 -t 0s"))
      == CommandResult {
        exit_code: 4,
        stdout: "Time ran out before a jam was found. One would take at least 1 piece.\n",
      }
  })
}

test "find --pieces tells a number that can't jam from one that it had no time for" with scenarios {
  with_tool(() => {
    (arguments, pieces) = each(
      ("4x4 O4:4 I5:1 --pieces all", "5 pieces"),
      ("3x3 I2 --pieces 1", "1 piece"),
      ("3x3 I2 --pieces 9223372036854775807", "9,223,372,036,854,775,807 pieces"),
    )
    expect run_command("find {arguments}")
      == CommandResult { exit_code: 1, stdout: "There's no jam of {pieces}.\n" }
    expect run_command("find 3x3 I2 --pieces 4 -t 0s") == CommandResult {
      exit_code: 4,
      stdout: "Time ran out before a jam of 4 pieces was found.\n",
    }
  })
}

// Returns the pieces and the squares of the first jam that's drawn.
fn drawn_score(text: Str) -> (Int, Int)? {
  words = (try text.strip_prefix("Jammed by ")).words().list()
  (try words[0].to_int(), try words[3].to_int())
}

// Gives a tray more and more time until it's settled, and returns each conclusion.
fn conclusions(tray: Tray, shapes: Str, emptiest: (Int, Int)) -> List<Text> {
  var time = 0ms, seen = List<Text>()
  while not seen.has("No jam is emptier.") {
    options = FindOptions { time, show: 9, stats: false }
    Outcome { text, status } = find(tray, stock_of(shapes), :fewest, options, :plain)
    conclusion = text.lines().last() else panic("it printed nothing")
    model.expect_true(conclusion, drawn_score(text), emptiest)
    expect status == if drawn_score(text) is none { Status.undecided } else { :jammed }
    seen.push(conclusion)
    time += 1ms + time / 4
  }

  seen
}

test "what find says is true whenever time runs out" with Clock = FakeClock { step: 1 } {
  set_time_limit(120s)

  // The engraving, which is walled off, makes this tray too wide for divers.
  wide = Puzzle.drawn(floor_rows(5, before: "*" + "#".repeat(29)), "I2")
  best = plain_search.emptiest(wide, 99)?.first() else panic("dominoes jam this tray")

  // The other answers are in test/search.sh.
  seen = conclusions(wide.tray, "I2", model.score(best))
    + conclusions(Tray.rectangle(7, 7), "I2", (22, 44))
    + conclusions(Tray.rectangle(10, 10), "U5", (12, 60))
  expect seen.any(it => it.starts_with("Time ran out before"))
  expect seen.any(it => it.starts_with("Time ran out, so"))
  expect seen.any(it => it.starts_with("No jam has fewer"))
}

test "find --pieces says if only ties are missing" with Clock = FakeClock { step: 1 } {
  options = FindOptions { time: 10ms, show: 10_000_000, stats: false }
  Outcome { text, status } =
    find(Tray.rectangle(8, 8), stock_of("I2"), :exactly(32), options, :plain)
  expect status is :jammed
  expect text.lines().last()
    == "No jam of 32 pieces is emptier, but time ran out before all the ties were tried."
}

// Adds up the smallest of the pieces that fit somewhere.
fn least_cover(puzzle: Puzzle, piece_count: Int) -> Int {
  fitting =
    puzzle.stock.kinds.filter(kind => not model.placings(puzzle.tray, kind.poses).is_empty())
  sizes = fitting.flat_map(it => List.filled(it.limit else piece_count, it.poses[0].squares.size))
  sizes.sorted().first_items(piece_count).sum()
}

test "whenever time runs out, find --pieces only hints at a jam that the stock allows" (seed: u32)
    with Clock = FakeClock { step: 1 } {
  set_time_limit(120s)
  var rng = random.new(seed)
  var puzzle = Puzzle.invent(edit rng, 5 + rng.below(2), 5, 3 + rng.below(3))
  if rng.chance(0.3) { puzzle.stock.add("xxxxxxx") }
  if rng.chance(0.3) { puzzle = puzzle.engraved(edit rng) }
  pieces = 4 + rng.below(5)
  jams = plain_search.every_jam_of(puzzle, pieces, 1_000_000) else return
  emptiest = model.emptiest_of(jams).first().map(jam => model.score(jam))
  for rounds in 1..=4 {
    options = FindOptions { time: Duration.from_ms(1 + rounds), show: 1_000_000, stats: false }
    text = find(puzzle.tray, puzzle.stock, :exactly(pieces), options, :plain).text
    drawn = drawn_score(text) else continue
    line = text.lines().last() else panic("it printed nothing")
    if line == "No jam of {pieces} pieces is emptier." {
      expect drawn == emptiest
    } else if drawn.1 > least_cover(puzzle, pieces) {
      expect line == "Time ran out, so there may be an emptier jam of {pieces} pieces."
    } else {
      expect drawn == emptiest
        and line
          == "No jam of {pieces} pieces is emptier, but time ran out before all the ties were tried."
    }
  }
}

test "count only says \"At least\" until it has finished" with Clock = FakeClock { step: 1 } {
  set_time_limit(120s)
  var time = 0ms, was_cut_short = false
  loop {
    options = CountOptions { time, stats: false }
    Outcome { text, status } = count(Tray.rectangle(6, 6), stock_of("I2"), :exactly(18), options)
    time += 1ms + time / 4
    if text == "930 solutions: I2:18\nThat's every jam of 18 pieces.\n" { break }
    if status is :undecided { continue }

    solutions = text.words().get(2)?.to_int() else panic("there's no count")
    expect status is :jammed and 1 <= solutions <= 930
    expect text
      == "At least {solutions.with_noun("solution")}: I2:18\n"
        + "Time ran out, so there may be more sets and solutions.\n"
    was_cut_short = true
  }

  expect was_cut_short
}

// The fewest that jam this tray are 22.
test "a count that's cut short says if fewer pieces may do" with Clock = FakeClock { step: 1 } {
  set_time_limit(120s)
  options = CountOptions { time: 100ms, stats: false }
  Outcome { text, status } = count(Tray.rectangle(15, 15), stock_of("U5"), :fewest, options)
  numbers = text.replace(":", " ").words().filter_map(word => word.to_int())
  expect status is :jammed and numbers[1] > 22 and numbers.last() is some(least) and least <= 22
  expect text.ends_with(
    "\nTime ran out, so there may be more sets and solutions, or a jam of fewer pieces. "
      + "It would take at least {numbers[numbers.size - 1]} pieces.\n"
  )
}
