import random
import tasks
import server/scenarios { CommandResult, run_command }
import ./samples { stock_of }

test "check accepts a jammed layout" with scenarios {
  with_tool(() => {
    expect run_command("check pinwheel --plain")
      == CommandResult { stdout: "Jammed by 4 pieces, covering 8 of 9 squares:\nAAB\nD.B\nDCC\n" }
  })
}

test "check names and marks a group that slides" with scenarios {
  with_tool(() => {
    result = run_command("check -", input: "CAAA..\nCABAB.\nC.BBB.\n")
    expect result.exit_code == 1
    expect result.stdout == """
      It rattles: C, A and B can slide right together.
      ┌───┬───────────┬───────┐
      │ → │ →   →   → │ ·   · │
      │   │   ┌───┐   ├───┐   │
      │ → │ → │ → │ → │ → │ · │
      │   ├───┤   └───┘   │   │
      │ → │ · │ →   →   → │ · │
      └───┴───┴───────────┴───┘

      """
  })
}

test "a letter that two pieces share comes with its place" with scenarios {
  with_tool(() => {
    expect run_command("check - --plain", input: "A.A").stdout
      == "It rattles: A (row 1, column 3) can slide left.\nA.A\n"
    expect run_command("check - --plain", input: "AA#A\n.7#.\n") == CommandResult {
      exit_code: 1,
      stdout: "It rattles: A (row 1, column 4) can slide down.\nAA#A\n.7#.\n",
    }
  })
}

test "check shows the engraving in a layout that rattles" with scenarios {
  with_tool(() => {
    expect run_command("check -", input: "AAA...\nABAB..\n.BBB.*\n") == CommandResult {
      exit_code: 1,
      stdout: """
        It rattles: A and B can slide right together.
        ┌───────────┬───────────┐
        │ →   →   → │ ·   ·   · │
        │   ┌───┐   ├───┐       │
        │ → │ → │ → │ → │ ·   · │
        ├───┤   └───┘   │       │
        │ · │ →   →   → │ ·   * │
        └───┴───────────┴───────┘

        """,
    }
  })
}

test "check refuses what isn't a layout" with scenarios {
  with_tool(() => {
    expect run_command("check x") == refusal("\"x\": no such file or folder")
    expect run_command("check -", input: "...") == refusal("the layout has no pieces")
    expect run_command("check -", input: "") == refusal("the drawing has no floor")
    expect run_command("check -", input: "A?")
      == refusal("row 1, column 2 should be a period, a *, a #, a space, a letter or a digit")
  })
}

test "check compares the pieces with a stock, if it's given one" with scenarios {
  with_tool(() => {
    expect run_command("check pinwheel xx:4").exit_code == 0
    expect run_command("check pinwheel {each("xx:3", "I2:3 O4")}")
      == refusal("there aren't enough pieces shaped like C")
    expect run_command("check pinwheel xx --turning fixed")
      == refusal("piece B isn't one of the shapes")
    expect run_command("check pinwheel xx:lots")
      == refusal("xx:lots: expected a count of 0 or more after the colon")
  })
}

// The box around each of these has 400 million squares.
test "check takes time by the squares that are drawn, and not by the box around them" (seed: u32) {
  var rng = random.new(seed)
  symbols: List<Text> = [" ", "#", ".", "A", "B"]
  var lines = List.filled_by(20_000, _ => symbols[rng.below(5)].repeat(rng.below(2)))
  lines[rng.below(lines.size)] = symbols[rng.below(5)].repeat(20_000) + "C"
  style: Style = if rng.chance(0.8) { :outlined } else { :plain }
  outcome = tasks.isolated(limits: tasks.Limits { cpu: :total(5s) }, () => {
    check(Drawing.parse(lines.join("\n")), stock_of(""), style)
  })

  expect outcome.text.starts_with(if outcome.status is :jammed { "Jammed" } else { "It rattles" })
}
