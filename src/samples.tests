// Trays and stocks for other modules' tests.
import random
import ./catalog { Catalog, Placement }
import ./grid { Tray }
import ./position { Position }
import ./shape { Turning }
import ./stock { Stock }

pub fn stock_of(shapes: Str, turning: Turning = :flip) -> Stock {
  var stock = Stock.new(turning)
  for word in shapes.words() { stock.add(word) }
  stock
}

const sample_shapes: List<Text> = [
  "O1", "I2", "I3", "L3", "L4", "O4", "S4", "T4", "U5", "X5", "P5", "xxx/x.x/xxx",
]

pub data Puzzle { tray: Tray, stock: Stock }

// Makes up a puzzle with one to three shapes. Half of the trays have some walls inside.
pub fn Puzzle.sample(seed: u32, max_width: Size, max_height: Size) -> Puzzle {
  var rng = random.new(seed)
  (width, height) = (max_width - rng.below(3), max_height - rng.below(2))
  wall_chance = if rng.chance(0.5) { 0.0 } else { 0.15 }
  rows = List.filled_by(height, _ => List.filled_by(width, _ => not rng.chance(wall_chance)))
  var stock = Stock.new(if rng.chance(0.6) { :flip } else { Turning.all[rng.below(3)] })
  for _ in 0..=rng.below(3) {
    name = sample_shapes[rng.below(sample_shapes.size)]
    stock.add(if rng.chance(0.5) { "{name}" } else { "{name}:{rng.below(5)}" })
  }

  Puzzle { tray: Tray { rows }, stock }
}

// Grows a jam whose pieces are all joined together, by meeting needs in a random way.
pub fn random_jam(catalog: Catalog, edit rng: random.Rng) -> List<Placement>? {
  var position = Position.new(catalog), ways = copy catalog.openings
  loop {
    position.push(catalog, try rng.choice(ways))
    ways.clear()
    if position.branch(catalog, 1000, edit ways) is :jammed { return position.pieces }
  }
}
