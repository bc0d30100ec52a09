// These tests run the real main on a simulated machine.
import server/scenarios { CommandResult, run_command }

fn with_tool(scene: fn()) {
  scenarios.run(main, autostart: false, files: [("pinwheel", "AAB\nD.B\nDCC\n")], scene)
}

fn refusal(message: Str) -> CommandResult {
  CommandResult { exit_code: 2, stderr: "rattle: {message}\n" }
}

test "check accepts a jammed layout" with scenarios {
  with_tool(() => {
    expect run_command("check pinwheel --plain")
      == CommandResult { stdout: "Jammed by 4 pieces, covering 8 of 9 squares:\nAAB\nD.B\nDCC\n" }
  })
}

test "check names and marks a group that slides" with scenarios {
  with_tool(() => {
    result = run_command("check -", input: "CAAA..\nCABAB.\nC.BBB.\n")
    expect result.exit_code == 1
    expect result.stdout == """
      It rattles: C, A and B can slide right together.
      ┌───┬───────────┬───────┐
      │ → │ →   →   → │ ·   · │
      │   │   ┌───┐   ├───┐   │
      │ → │ → │ → │ → │ → │ · │
      │   ├───┤   └───┘   │   │
      │ → │ · │ →   →   → │ · │
      └───┴───┴───────────┴───┘

      """
  })
}

test "a letter that two pieces share comes with its place" with scenarios {
  with_tool(() => {
    expect run_command("check - --plain", input: "A.A").stdout
      == "It rattles: A (row 1, column 3) can slide left.\nA.A\n"
  })
}

test "check refuses what isn't a layout" with scenarios {
  with_tool(() => {
    expect run_command("check x") == refusal("\"x\": no such file or folder")
    expect run_command("check -", input: "...") == refusal("the layout has no pieces")
    expect run_command("check -", input: "") == refusal("the drawing has no floor")
    expect run_command("check -", input: "A?")
      == refusal("row 1, column 2 should be a period, a #, a space, a letter or a digit")
  })
}

test "check compares the pieces with a stock, if it's given one" with scenarios {
  with_tool(() => {
    expect run_command("check pinwheel xx:4").exit_code == 0
    expect run_command("check pinwheel xx:3") == refusal("there aren't enough pieces shaped like C")
    expect run_command("check pinwheel xx --turning fixed")
      == refusal("piece B isn't one of the shapes")
    expect run_command("check pinwheel xx:lots")
      == refusal("xx:lots: expected a count of 0 or more after the colon")
  })
}

test "find draws the emptiest jam" with scenarios {
  with_tool(() => {
    expect run_command("find 3x3 xx --plain") == CommandResult {
      stdout: "Jammed by 4 pieces, covering 8 of 9 squares:\nAAB\nC.B\nCDD\n\nNo jam is emptier.\n",
    }
  })
}

test "find reads a drawn tray, and shows ties that aren't turns of each other" with scenarios {
  with_tool(() => {
    expect run_command("find - xx -n 9 --plain", input: "..#..\n#####\n#..##\n").stdout == """
      Jammed by 1 piece, covering 2 of 6 squares:
      AA#..
      #####
      #..##

      Jammed by 1 piece, covering 2 of 6 squares:
      ..#AA
      #####
      #..##

      Jammed by 1 piece, covering 2 of 6 squares:
      ..#..
      #####
      #AA##

      No jam is emptier.

      """
  })
}

test "find tells a tray that can't be jammed from one that it had no time for" with scenarios {
  with_tool(() => {
    expect run_command("find 3x3 {each("xx:3", "xx:0", "I4", "xx --turning fixed")}")
      == CommandResult { exit_code: 1, stdout: "These pieces can't jam this tray.\n" }
    expect run_command("find 3x3 xx --time 0s") == CommandResult {
      exit_code: 4,
      stdout: "Time ran out before a jam was found. One would take at least 1 piece.\n",
    }
  })
}

test "find refuses a bad tray" with scenarios {
  with_tool(() => {
    expect run_command("find 0x3 xx") == refusal("a tray's side can't be 0 squares long")
    expect run_command("find pinwheel xx") == refusal("the tray already has pieces in it")
    expect run_command("find 3by3 xx") == refusal("\"3by3\": no such file or folder")
    expect run_command("find 3x3").exit_code == 2
  })
}
