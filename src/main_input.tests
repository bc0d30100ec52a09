import random
import unix { FakeMachine }
import server/scenarios { CommandResult, run_command }

test "a tray's width comes before its height" with scenarios {
  with_tool(() => {
    expect run_command("find 3x2 xxx/xxx --turning fixed --plain").stdout
      .contains(":\nAAA\nAAA\n\n")
    expect run_command("find 2x3 xxx/xxx --turning fixed").exit_code == 1
  })
}

test "find refuses a bad tray" with scenarios {
  with_tool(() => {
    expect run_command("find 0x3 xx") == refusal("a tray's side can't be 0 squares long")
    expect run_command("find pinwheel xx") == refusal("the tray already has pieces in it")
    expect run_command("find 3by3 xx") == refusal("\"3by3\": no such file or folder")
    expect run_command("find 3x3").exit_code == 2
  })
}

test "a * is no piece, and no part of a shape" with scenarios {
  with_tool(() => {
    expect run_command("check -", input: "**") == refusal("the layout has no pieces")
    expect run_command("find 3x3 xx/x*")
      == refusal("xx/x*: expected a name such as T4 or pentominoes, or rows such as xxx/.x.")
  })
}

test "--pieces has to be a number from 1, or all of a stock that has one" with scenarios {
  with_tool(() => {
    result = run_command("find 3x3 I2 --pieces={each("0", "-1", "1.5", "some", "")}")
    expect result.exit_code == 2 and result.stdout == "" and result.stderr.contains("--pieces")
    expect run_command("find 3x3 L4:2 {each("T4", "T4:1 tetrominoes:1 xxx/.x.")} --pieces all")
      == refusal("--pieces all needs a count for each shape, and T4 is unlimited")
    expect run_command("find 3x3 I2:0 --pieces all")
      == refusal("--pieces all needs at least one piece in the stock")
    expect run_command("find 3x3 I2:9223372036854775807 O1:1 --pieces all")
      == refusal("--pieces all can't count so many pieces")
  })
}

// A shape as rows of x and period. It's turned here with none of the program's code.
type Rows = List<Text>

fn mirrored(rows: Rows) -> Rows {
  rows.map(row => row.char_list().reversed().map(it => "{it}").join(""))
}

fn rotated(rows: Rows) -> Rows {
  List.filled_by(rows[0].size, i => rows.reversed().map(row => "{Char(row[i])}").join(""))
}

fn ways_to_face(rows: Rows, turning: Turning) -> List<Rows> {
  var ways: List<Rows> = [rows]
  if turning == :fixed { return ways }
  for i in 0..3 { ways.push(rotated(ways[i])) }
  if turning == :flip { ways + ways.map(way => mirrored(way)) } else { ways }
}

// The search's tests take the stock as given, so this is what ties it to the user's words.
test "a stock has just the pieces that the command line gives" (seed: u32) with scenarios {
  var rng = random.new(seed)
  bases: List<Rows> = [["xx"], ["x.", "xx"], ["x.", "x.", "xx"], [".xx", "xx."], ["xxx", ".x."]]
  choices = List.filled_by(2, _ => bases[rng.below(5)]).flat_map(it => ways_to_face(it, :flip))
  turning = Turning.all[rng.below(3)]
  plenty = 5
  given = List.filled_by(1 + rng.below(8), _ => (choices[rng.below(16)], rng.below(plenty + 1)))
  words =
    given.map(((rows, count)) => rows.join("/") + if count == plenty { "" } else { ":{count}" })
  used = List.filled_by(1 + rng.below(plenty), _ => choices[rng.below(16)])
  is_enough = used.all(piece => {
    ways = ways_to_face(piece, turning)
    used.count(it => ways.has(it)) <= given.filter(it => ways.has(it.0)).sum(it => it.1)
  })

  // Each piece is walled in, above one square of empty floor.
  layout = used.map(rows => rows.join("\n").replace(".", "#") + "\n#\n.\n#\n").join("")
  covered = layout.count("x")
  with_tool(() => {
    result =
      run_command("check - --plain --turning {turning.name} {words.join(" ")}", input: layout)
    if is_enough {
      pieces = if used.size == 1 { "1 piece" } else { "{used.size} pieces" }
      heading = "Jammed by {pieces}, covering {covered} of {covered + used.size} squares:"
      expect result == CommandResult { stdout: "{heading}\n{layout}" }
    } else {
      expect result.exit_code == 2 and result.stdout == "" and result.stderr.contains("piece")
    }
  })
}

fn no_room(width: Int, height: Int) -> CommandResult {
  refusal("a tray of {width} by {height} squares would take more memory than this machine has")
}

test "find refuses a tray that wouldn't fit in memory" with scenarios {
  with_tool(() => {
    (width, height) = each((12, 120_000_000_000), (72_057_594_037_927_936, 1))
    expect run_command("find {width}x{height} T4") == no_room(width, height)
  })
}

// Only a tray of over 10,000 squares may be refused. A drawn one goes by the box around its floor.
test "find sets up any tray within the machine's memory, or else refuses it" (seed: u32)
    with scenarios,
      Machine = FakeMachine { memory_info: unix.Memory { total: small_memory, available: 0 } } {
  set_time_limit(120s)
  var rng = random.new(seed)
  is_drawn = rng.chance(0.3)
  most_bits = if is_drawn or rng.chance(0.7) { 15 } else { 56 }
  width = 1 + rng.below(1 << rng.below(most_bits))
  height = 1 + rng.below(1 << rng.below(most_bits))
  shapes = ["O1", "I2", "T4", "tetrominoes", "pentominoes"][rng.below(5)]
  scenarios.run(main_in_small_memory, autostart: false, () => {
    result = if is_drawn {
      run_command("find - {shapes} -t 0s", input: ".".repeat(width) + "\n.".repeat(height - 1))
    } else {
      run_command("find {width}x{height} {shapes} -t 0s")
    }

    if result.exit_code != 4 {
      expect result == no_room(width, height) and width > 10_000 / height
    }
  })
}
