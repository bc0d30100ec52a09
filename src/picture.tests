import ./drawing { Drawing }

fn drawn(text: Str) -> Text {
  drawing = Drawing.parse(text)
  draw(drawing.layout, drawing.labels)
}

test "pieces and the tray are outlined, and empty floor is dotted" {
  expect drawn("AAB\nA..\n#.") == """
    ┌───────┬───┐
    │ A   A │ B │
    │   ┌───┴───┤
    │ A │ ·   · │
    └───┤   ┌───┘
        │ · │
        └───┘

    """
}

table Symbol | text: Str {
  floor      | "."
  engraved   | "*"
  wall       | "#"
  a          | "A"
  b          | "B"
}

test "a short row is drawn as if it were filled out with wall" (rows: List<List<Symbol>>) {
  lines = rows.map(row => row.map(symbol => symbol.text).join("")) + ["."]
  width = lines.sum(line => line.size)
  expect drawn(lines.join("\n")) == drawn(lines.map(line => line.pad_end(width, '#')).join("\n"))
}

test "a * is drawn just where a dot would be, with the same lines" (rows: List<List<Symbol>>) {
  text = ".\n" + rows.map(row => row.map(symbol => symbol.text).join("")).join("\n")
  picture = drawn(text)
  expect picture.replace("*", "·") == drawn(text.replace("*", "."))
  expect picture.char_list().filter(it => it is '*' | '·').map(it => it == '*')
    == text.char_list().filter(it => it is '*' | '.').map(it => it == '*')
}
