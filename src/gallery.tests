import ./drawing { Drawing }
import ./goal { Capacity }
import ./samples { drawn_tray, stock_of }
import ./shape { Turning }

// Offers layouts of one tray, and returns the best score and the number that are kept.
fn kept(capacity: Capacity, shapes: Str, turning: Turning, texts: [Str]) -> (Score?, Int) {
  stock = stock_of(shapes, turning)
  tray = drawn_tray(texts[0])
  catalog = Catalog.new(tray, stock)
  symmetry = Symmetry.of(catalog, stock)
  var gallery = Gallery.new(Goal.find(capacity))
  for text in texts {
    pieces = Drawing.parse(text).layout.pieces
    var single = Gallery.new(Goal.find(1))
    single.offer(catalog, symmetry, pieces.filter_map(piece => catalog.placement_of(piece)))
    gallery.merge(single)
  }

  (gallery.best, gallery.jams.size)
}

test "fewer pieces win, and then fewer squares" {
  expect kept(9, "O1 I2 I3", :flip, ["A.B", "AAA"]) == (Score { pieces: 1, squares: 3 }, 1)
  expect kept(9, "O1 I2 I3", :flip, ["AAA", "AA.", "A.B"]) == (Score { pieces: 1, squares: 2 }, 1)
}

test "ties are kept up to the capacity" {
  layouts: List<Str> = ["A....", ".A...", "..A.."]
  expect kept(9, "O1", :flip, layouts).1 == 3 and kept(2, "O1", :flip, layouts).1 == 2
}

test "a layout isn't kept beside a turn of itself" {
  expect kept(9, "I2", :flip, ["AA\n..", ".A\n.A"]).1 == 1
  expect kept(9, "O1", :flip, ["A..\n.#.\n..#", "..A\n.#.\n..#", "...\n.#.\nA.#"]).1 == 2
}

test "a turn isn't a symmetry if it would change the stock" {
  layouts: List<Str> = ["A..\n...", "..A\n...", "...\n..A"]
  expect kept(9, "O1 S4", :flip, layouts).1 == 1
  expect kept(9, "O1 S4", :rotate, layouts).1 == 2
  expect kept(9, "O1 xxx/x..", :fixed, layouts).1 == 3
  expect kept(9, "O1 L4", :fixed, layouts).1 == 1  // This L is too tall to fit, so it's ignored.
}
