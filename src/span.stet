// How many pieces it takes just to stretch across the tray.
//
// A jam with the fewest pieces is all joined together, and rests against a wall in each direction,
// so its extent has to reach certain goals. The grid lines inside that extent then have to be
// crossed by pieces, and a piece of w by h squares crosses only w + h - 2 of them. A line that no
// piece crosses is a *fault*. Those are costly: the parts on either side of an upright fault can't
// hold each other up, so each has to run from a wall above it to a wall below.
import ./catalog { Catalog }
import ./grid { Direction, Extent, Square, Tray }
import ./supply { Supply }

// The places where a piece can rest against a wall are merged into this many boxes for each
// direction. That can only make the goals easier.
const max_stops = 4

pub type Span {
  goals: List<Extent>,  // a jam reaches all four edges of one of these, which may be inside out
  least_width: Int,     // from a wall on the left to a wall on the right
  least_height: Int,
  longest_first: List<Supply>,
}

pub fn Span.new(catalog: Catalog) -> Span {
  stops = Direction.all.map(direction => stops_of(catalog.tray, direction))
  var goals: List<Extent> = [Extent.nowhere()]
  for boxes in stops {
    merged = boxes.chunks(max(boxes.size.ceil_div(max_stops), 1)).map(chunk => Extent.around(chunk))
    goals = easiest(goals.flat_map(goal => merged.map(box => reaching(goal, box))))
  }

  Span {
    goals,
    least_height: 1 + least_gap(stops[0].map(box => box.top), stops[1].map(box => box.top)),
    least_width: 1 + least_gap(stops[2].map(box => box.left), stops[3].map(box => box.left)),
    longest_first: catalog.supplies.by_kind.filter(it => it.count > 0).sorted_by(it => -it.lines),
  }
}

// Lists the straight runs of floor that have a wall next to them in this direction.
fn stops_of(tray: Tray, direction: Direction) -> List<Extent> {
  var runs = List<Extent>()
  (width, height) = (tray.width(), tray.height())
  is_upright = direction.down_by == 0
  for line in 0..if is_upright { width } else { height } {
    var is_in_run = false
    for along in 0..if is_upright { height } else { width } {
      (row, column) = if is_upright { (along, line) } else { (line, along) }
      is_stop = tray.is_floor(row, column)
        and not tray.is_floor(row + direction.down_by, column + direction.right_by)
      if is_stop {
        square = Square { row, column }.extent()
        if is_in_run and edit runs.last() is some(run) {
          run = run.join(square)
        } else {
          runs.push(square)
        }
      }

      is_in_run = is_stop
    }
  }

  runs
}

// Stretches a goal until any extent that reaches it has a square of the box.
fn reaching(goal: Extent, box: Extent) -> Extent {
  goal.join(Extent {
    top: box.bottom - 1,
    left: box.right - 1,
    bottom: box.top + 1,
    right: box.left + 1,
  })
}

// Leaves out each goal that can't be reached without reaching another.
fn easiest(goals: [Extent]) -> List<Extent> {
  distinct = Set.of(goals).keys()
  distinct.filter(goal => not distinct.any(other => other != goal and goal.join(other) == goal))
}

// Returns the least difference between a number of one sorted list and a number of the other.
fn least_gap(firsts: [Int], seconds: [Int]) -> Int {
  gaps = firsts.filter_map(first => {
    at = seconds.partition_point(second => second < first)
    seconds[max(at - 1, 0)..min(at + 1, seconds.size)].map(second => (second - first).abs()).min()
  })

  gaps.min() else 0
}

// Counts of upright lines, which lie between columns, and of level ones.
pub data Lines { upright: Int = 0, level: Int = 0 }

// One way to get across. The pieces reach the extent and leave some faults, and to do that they
// have to spend so many lines.
data Plan { extent: Extent, faults: Lines, spent: Lines }

// What a jam with no more than some number of pieces has to cross, and what it's able to.
pub type Quota {
  plans: List<Plan>,
  total_lines: Int,  // that the longest pieces in stock cross between them
  longest: Int,      // the most that one piece crosses
}

// Returns none if so few pieces can't stretch across the tray.
pub fn Span.quota(self, piece_limit: Int) -> Quota? {
  var total_lines = 0, unchosen = piece_limit
  for supply in @longest_first {
    count = min(supply.count, unchosen)
    total_lines += count * supply.lines
    unchosen -= count
  }

  var plans = List<Plan>()
  for goal in @goals {
    for upright in 0..=many_faults {
      for level in 0..=many_faults {
        plan = @plan(goal, Lines { upright, level }, piece_limit, total_lines)
        if plan.remainder(Reach {}, total_lines) is not none { plans.push(plan) }
      }
    }
  }

  if plans.is_empty() { return none }
  Quota { plans, total_lines, longest: @longest_first.first()?.lines else 0 }
}

// The plan for this many faults also stands for any more.
const many_faults = 2

// With f upright faults, the pieces' heights add up to f + 1 times the least height, and each piece
// crosses one line fewer than its height. The same goes for level faults and widths.
fn Span.plan(self, extent: Extent, faults: Lines, piece_limit: Int, total_lines: Int) -> Plan {
  length = total_lines + piece_limit
  Plan {
    extent,
    faults: Lines {
      upright: if faults.upright < many_faults {
        faults.upright
      } else {
        most_faults(length, max(extent.width(), @least_width), @least_height)
      },
      level: if faults.level < many_faults {
        faults.level
      } else {
        most_faults(length, max(extent.height(), @least_height), @least_width)
      },
    },
    spent: Lines {
      upright: (faults.level + 1) * @least_width - piece_limit,
      level: (faults.upright + 1) * @least_height - piece_limit,
    },
  }
}

// The pieces' heights, and the upright lines that they cross, come to no more than `length`.
fn most_faults(length: Int, width: Int, least_height: Int) -> Int {
  by_height = length / least_height - 1
  if least_height == 1 { return by_height }
  min(by_height, (length - least_height - width + 1) / (least_height - 1))
}

// How far some pieces have got.
pub data Reach {
  extent: Extent = Extent.nowhere(),
  crossed: Lines = Lines {},
  spent: Lines = Lines {},  // the same, but counting a line for each piece that crosses it
}

// Returns the lines that are left to cross, if the plan can be finished with so many more.
inline fn Plan.remainder(self, reach: Reach, possible: Int) -> Int? {
  whole = @extent.join(reach.extent)
  upright = max(whole.width() - 1 - @faults.upright - reach.crossed.upright, 0)
  level = max(whole.height() - 1 - @faults.level - reach.crossed.level, 0)
  cost = max(upright, @spent.upright - reach.spent.upright)
    + max(level, @spent.level - reach.spent.level)
  if cost <= possible { upright + level } else { none }
}

// What each further piece has to do, if the rest are to get across.
pub data Leeway {
  least_new: Int = 0,               // the lines that it has to be the first to cross
  most_old: Int = Int.max_value(),  // those that it may cross again
  longest: Int = 0,
}

// Returns how many of a piece's lines may have been crossed already.
pub inline fn Leeway.most_old_lines(self, line_count: Int) -> Int {
  min(@most_old, line_count - @least_new)
}

// Is there any piece that it wouldn't admit?
pub inline fn Leeway.is_tight(self) -> Bool { @least_new > 0 or @most_old < @longest }

// Returns none if `spare` more pieces can't cross the rest of the lines. If all of those are used,
// they may have no more than `squares` squares.
pub inline fn Quota.leeway(self, reach: Reach, spare: Int, squares: Int) -> Leeway? {
  // A piece crosses fewer lines than it has squares.
  by_size = max(min(spare * @longest, squares - spare), (spare - 1) * @longest)
  possible = min(by_size, @total_lines - reach.spent.upright - reach.spent.level)
  var needed = Int.max_value()
  for plan in @plans {
    if plan.remainder(reach, possible) is some(lines) { needed = min(needed, lines) }
  }

  if needed > possible { return none }
  Leeway {
    least_new: needed - (spare - 1) * @longest,
    most_old: possible - needed,
    longest: @longest,
  }
}

pub inline fn Quota.allows(self, reach: Reach, spare: Int) -> Bool {
  @leeway(reach, spare, Int.max_value()) is not none
}

// Could the pieces cross a third more lines than they have to?
pub fn Quota.is_generous(self) -> Bool {
  @plans.any(plan => plan.remainder(Reach {}, @total_lines * 3 / 4) is not none)
}

// Follows the reach of a search's pieces as they're added and taken back.
pub type Crossings {
  rows: List<u32>,  // how many pieces cross the line above each row
  columns: List<u32>,
  reaches: List<Reach> = [Reach {}],  // with no pieces, with one, and so on
}

pub fn Crossings.new(tray: Tray) -> Crossings {
  Crossings { rows: List.filled(tray.height(), 0), columns: List.filled(tray.width(), 0) }
}

// Returns what the reach would be with one more piece.
pub inline fn Crossings.reach_with(self, box: Extent) -> Reach {
  before = @reaches[@reaches.size - 1]
  Reach {
    extent: before.extent.join(box),
    crossed: Lines {
      upright: before.crossed.upright + @columns[box.left + 1..box.right].count(it => it == 0),
      level: before.crossed.level + @rows[box.top + 1..box.bottom].count(it => it == 0),
    },
    spent: Lines {
      upright: before.spent.upright + box.width() - 1,
      level: before.spent.level + box.height() - 1,
    },
  }
}

pub fn Crossings.push(edit self, box: Extent) {
  @reaches.push(@reach_with(box))
  for edit count in @rows[box.top + 1..box.bottom] { count += 1 }
  for edit count in @columns[box.left + 1..box.right] { count += 1 }
}

pub fn Crossings.pop(edit self, box: Extent) {
  @reaches.truncate(@reaches.size - 1)
  for edit count in @rows[box.top + 1..box.bottom] { count -= 1 }
  for edit count in @columns[box.left + 1..box.right] { count -= 1 }
}
