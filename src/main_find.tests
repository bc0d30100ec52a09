import server/scenarios { CommandResult, run_command }

test "find draws the emptiest jam" with scenarios {
  with_tool(() => {
    expect run_command("find 3x3 xx --plain") == CommandResult {
      stdout: "Jammed by 4 pieces, covering 8 of 9 squares:\nAAB\nC.B\nCDD\n\nNo jam is emptier.\n",
    }
  })
}

test "with shapes of different sizes, find doesn't call its jam the emptiest" with scenarios {
  with_tool(() => {
    last_line = "\nNo jam has fewer pieces, or as few that cover fewer squares.\n"
    expect run_command("find 6x6 I2 O4 --plain") == CommandResult {
      stdout: "Jammed by 9 pieces, covering 36 of 36 squares:\n"
        + "AABBCC\nAABBCC\nDDEEFF\nDDEEFF\nGGHHII\nGGHHII\n"
        + last_line,
    }

    expect run_command("find 3x3 I2 I5").stdout.ends_with(last_line)
    expect run_command("find 4x4 {each("I2 O4:0", "T4 O4")}").stdout
      .ends_with("\nNo jam is emptier.\n")
  })
}

test "find uses its letters again after 52 pieces" with scenarios {
  with_tool(() => {
    expect run_command("find 54x1 monominoes --plain") == CommandResult {
      stdout: "Jammed by 54 pieces, covering 54 of 54 squares:\n"
        + "ABCDEFGHIJKLMNOPQRSTUVWXYZabcdefghijklmnopqrstuvwxyzAB\n\nNo jam is emptier.\n",
    }
  })
}

test "find reads a drawn tray, and shows ties that aren't turns of each other" with scenarios {
  with_tool(() => {
    expect run_command("find - xx -n 9 --plain", input: "..#..\n#####\n#..##\n").stdout == """
      Jammed by 1 piece, covering 2 of 6 squares:
      AA#..
      #####
      #..##

      Jammed by 1 piece, covering 2 of 6 squares:
      ..#AA
      #####
      #..##

      Jammed by 1 piece, covering 2 of 6 squares:
      ..#..
      #####
      #AA##

      No jam is emptier.

      """
  })
}

test "find --pieces draws the emptiest jams of just that many" with scenarios {
  with_tool(() => {
    expect run_command("find 6x1 I2 I3 --pieces 3 --plain") == CommandResult {
      stdout: "Jammed by 3 pieces, covering 6 of 6 squares:\nAABBCC\n\nNo jam of 3 pieces is emptier.\n",
    }

    // The X jams this tray by itself.
    expect run_command("find 3x3 X5:1 O1:1 --pieces all -n 9 --plain").stdout
      == "Jammed by 2 pieces, covering 6 of 9 squares:\nBA.\nAAA\n.A.\n\nNo jam of 2 pieces is emptier.\n"
    expect run_command("find 3x3 X5 O1 --pieces 1").stdout
      .ends_with("\nNo jam of 1 piece is emptier.\n")
  })
}

test "find --pieces draws a jam whose parts don't touch" with scenarios {
  with_tool(() => {
    expect run_command("find - I2 I3 --pieces 2 -n 9 --plain", input: "..#...#..\n")
      == CommandResult {
        stdout: "Jammed by 2 pieces, covering 4 of 7 squares:\nAA#...#BB\n\nNo jam of 2 pieces is emptier.\n",
      }
  })
}

test "find leaves the engraving showing, and check reads what it drew" with scenarios {
  with_tool(() => {
    layout = "AB**\nAB..\nAB..\nABC.\nACCC\n"
    report = "Jammed by 3 pieces, covering 13 of 20 squares:\n" + layout
    tray = "..**\n....\n....\n....\n....\n"

    // The shapes differ in size, so this isn't "No jam is emptier.", though it uses them all.
    last_line = "\nNo jam has fewer pieces, or as few that cover fewer squares.\n"
    expect run_command("find - I4:1 I5:1 T4:1 --plain -n 5", input: tray)
      == CommandResult { stdout: report + last_line }
    expect run_command("check - --plain", input: layout) == CommandResult { stdout: report }
  })
}

test "an engraved square is drawn with no lines of its own" with scenarios {
  with_tool(() => {
    scenarios.write_file("tray", ".......\n.......\n.......\n.......\n*....*.\n.......\n")
    expect run_command("find tray I5:1 X5:1 Y5:1") == CommandResult {
      stdout: """
        Jammed by 3 pieces, covering 15 of 42 squares:
        ┌───────────────────┬───┬───┐
        │ A   A   A   A   A │ B │ · │
        ├───────────────┬───┘   └───┤
        │ ·   ·   ·   · │ B   B   B │
        │               └───┐   ┌───┤
        │ ·   ·   ·   ·   · │ B │ C │
        │                   ├───┘   │
        │ ·   ·   ·   ·   · │ C   C │
        │                   └───┐   │
        │ *   ·   ·   ·   ·   * │ C │
        │                       │   │
        │ ·   ·   ·   ·   ·   · │ C │
        └───────────────────────┴───┘

        No jam is emptier.

        """,
    }
  })
}

test "a shape that only fits over a * makes no difference to the turns" with scenarios {
  with_tool(() => {
    // This S is unlike its mirror image, and each place for it has the middle square.
    result = run_command("find - I2 S4 --turning rotate -n 9 --plain", input: "...\n.*.\n...")
    expect result.exit_code == 0 and result.stdout.count("Jammed by") == 1
  })
}

test "the last line only speaks of jams that leave the engraving showing" with scenarios {
  with_tool(() => {
    command = each("find", "count")
    (shape, tray) =
      each(("O4", "*...\n....\n....\n....\n"), ("O1", "**\n**\n"), ("O1", "*".repeat(40)))
    expect run_command("{command} - {shape}", input: tray)
      == CommandResult { exit_code: 1, stdout: "These pieces can't jam this tray.\n" }
    expect run_command("{command} - {shape} --pieces 4", input: tray)
      == CommandResult { exit_code: 1, stdout: "There's no jam of 4 pieces.\n" }
  })
}
