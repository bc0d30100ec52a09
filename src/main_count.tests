import random
import server/scenarios { CommandResult, run_command }

test "count lists each set of the fewest pieces, from the fewest solutions" with scenarios {
  with_tool(() => {
    expect run_command("count 5x5 tetrominoes:1 L3:2") == CommandResult {
      stdout: """
        1 solution: I4:1 L4:1 S4:1
        1 solution: I4:1 S4:1 T4:1
        3 solutions: L4:1 O4:1 S4:1
        3 solutions: O4:1 S4:1 T4:1
        8 solutions: L3:1 L4:1 T4:1
        12 solutions: L3:1 S4:1 T4:1
        14 solutions: L3:1 L4:1 S4:1
        21 solutions: L4:1 S4:1 T4:1
        That's every jam of 3 pieces.

        """,
    }
  })
}

test "count --pieces lists each set of that many" with scenarios {
  set_time_limit(120s)
  with_tool(() => {
    expect run_command("count 8x8 X5:1 W5:1 T5:1 N5:1 F5:1 --pieces all") == CommandResult {
      stdout: "7,734 solutions: F5:1 N5:1 T5:1 W5:1 X5:1\nThat's every jam of 5 pieces.\n",
    }

    expect run_command("count 6x6 xx:10 I2:8 --pieces all")
      == CommandResult { stdout: "930 solutions: xx:18\nThat's every jam of 18 pieces.\n" }
    expect run_command("count 4x4 xxx/..x:1 T4:3 L4:2 --turning rotate --pieces 3")
      == CommandResult {
        stdout: """
          1 solution: T4:3
          7 solutions: L4:1 T4:1 xxx/..x:1
          8 solutions: L4:2 xxx/..x:1
          9 solutions: L4:1 T4:2
          9 solutions: L4:2 T4:1
          9 solutions: T4:2 xxx/..x:1
          That's every jam of 3 pieces.

          """,
      }
  })
}

test "count spells a shape as it was first given, and puts commas in a large count" with scenarios {
  with_tool(() => {
    expect run_command("count 3x2 x/x:0 dominoes:3 x./x.:3 --turning fixed") == CommandResult {
      stdout: "1 solution: I2:2 x/x:1\n1 solution: x/x:3\nThat's every jam of 3 pieces.\n",
    }

    expect run_command("count 33x1 I5:2 I3:11 I2:4 --pieces 11") == CommandResult {
      stdout: """
        1 solution: I3:11
        250 solutions: I2:2 I3:8 I5:1
        3,480 solutions: I2:4 I3:5 I5:2
        That's every jam of 11 pieces.

        """,
    }
  })
}

test "count sorts shapes by their spellings alone, and sets by their whole text" with scenarios {
  with_tool(() => {
    expect run_command("count 3x2 xx/xx:1 xx:1").stdout
      == "1 solution: xx:1 xx/xx:1\nThat's every jam of 2 pieces.\n"

    // Each niche has room for one piece, and no turn keeps this tray.
    tray = "..#".repeat(10) + "\n#\n."
    lines = run_command("count - I2 x:1 --pieces 10", input: tray).stdout.lines()
    expect lines
      == ["1 solution: I2:10", "10 solutions: I2:9 x:1", "That's every jam of 10 pieces."]
    expect run_command("count 1x1 monominoes").stdout
      == "1 solution: O1:1\nThat's every jam of 1 piece.\n"
  })
}

test "count only takes a turn as the same solution if it keeps the engraving" with scenarios {
  with_tool(() => {
    expect run_command(
      "count - W5:1 X5:1 Z5:1",
      input: "*.....\n......\n......\n......\n......\n......\n",
    ) == CommandResult { stdout: "22 solutions: W5:1 X5:1 Z5:1\nThat's every jam of 3 pieces.\n" }
    expect run_command("count - L3:8 --pieces all", input: ".....\n.....\n..*..\n.....\n.....\n")
      == CommandResult { stdout: "6 solutions: L3:8\nThat's every jam of 8 pieces.\n" }
  })
}

test "with no set to list, count answers as find does" with scenarios {
  with_tool(() => {
    arguments = each(
      "3x3 xx:3",
      "3x3 xx -t 0s",
      "3x3 xx --pieces 3",
      "3x3 xx --pieces 4 -t 0s",
      "6x6 L4:2 T4 --pieces all",
      "pinwheel xx",
      "12x120000000000 T4",
    )
    result = run_command("count {arguments}")
    expect result.exit_code != 0 and result == run_command("find {arguments}")
  })
}

test "a set that's pasted into find has as many trays as it has solutions" (seed: u32)
    with scenarios {
  set_time_limit(120s)
  var rng = random.new(seed)
  choices: List<Text> = [
    "xx", "x/x", "I3", "l3", ".x/xx", "L4", "xxx/x..", "xxx/..x", "S4", "xx./.xx", "T4", "O4",
  ]
  shapes =
    List.filled_by(3 + rng.below(3), _ => "{choices[rng.below(choices.size)]}:{rng.below(4)}")
  tray = "{3 + rng.below(2)}x{3 + rng.below(2)} --turning {Turning.all[rng.below(3)].name}"
  pieces = if rng.chance(0.3) { "" } else { " --pieces {3 + rng.below(2)}" }
  with_tool(() => {
    lines = run_command("count {tray} {shapes.join(" ")}{pieces}").stdout.lines()
    for line in lines[..lines.size - 1] {
      (solutions, some(set)) = line.cut_text(": ") else panic("a line has no set")
      drawn = run_command("find {tray} {set} --pieces all -n 9999 --plain").stdout
      expect solutions == drawn.count("Jammed by").with_noun("solution")
    }
  })
}
