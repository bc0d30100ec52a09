// These tests run the real main on a simulated machine.
import server/scenarios { CommandResult, run_command }

fn with_tool(scene: fn()) {
  scenarios.run(main, autostart: false, files: [("pinwheel", "AAB\nD.B\nDCC\n")], scene)
}

fn refusal(message: Str) -> CommandResult {
  CommandResult { exit_code: 2, stderr: "rattle: {message}\n" }
}

test "check accepts a jammed layout" with scenarios {
  with_tool(() => {
    expect run_command("check pinwheel --plain")
      == CommandResult { stdout: "Jammed by 4 pieces, covering 8 of 9 squares:\nAAB\nD.B\nDCC\n" }
  })
}

test "check names and marks a group that slides" with scenarios {
  with_tool(() => {
    result = run_command("check -", input: "CAAA..\nCABAB.\nC.BBB.\n")
    expect result.exit_code == 1
    expect result.stdout == """
      It rattles: C, A and B can slide right together.
      ┌───┬───────────┬───────┐
      │ → │ →   →   → │ ·   · │
      │   │   ┌───┐   ├───┐   │
      │ → │ → │ → │ → │ → │ · │
      │   ├───┤   └───┘   │   │
      │ → │ · │ →   →   → │ · │
      └───┴───┴───────────┴───┘

      """
  })
}

test "a letter that two pieces share comes with its place" with scenarios {
  with_tool(() => {
    expect run_command("check - --plain", input: "A.A").stdout
      == "It rattles: A (row 1, column 3) can slide left.\nA.A\n"
  })
}

test "check refuses what isn't a layout" with scenarios {
  with_tool(() => {
    expect run_command("check x") == refusal("\"x\": no such file or folder")
    expect run_command("check -", input: "...") == refusal("the layout has no pieces")
    expect run_command("check -", input: "") == refusal("the drawing has no floor")
    expect run_command("check -", input: "A?")
      == refusal("row 1, column 2 should be a period, a #, a space, a letter or a digit")
  })
}

test "check compares the pieces with a stock, if it's given one" with scenarios {
  with_tool(() => {
    expect run_command("check pinwheel xx:4").exit_code == 0
    expect run_command("check pinwheel xx:3") == refusal("there aren't enough pieces shaped like C")
    expect run_command("check pinwheel xx --turning fixed")
      == refusal("piece B isn't one of the shapes")
    expect run_command("check pinwheel xx:lots")
      == refusal("xx:lots: expected a count of 0 or more after the colon")
  })
}
