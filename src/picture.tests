import ./drawing { Drawing }

fn drawn(text: Str) -> Text {
  drawing = Drawing.parse(text)
  draw(drawing.layout, drawing.labels)
}

test "pieces and the tray are outlined, and empty floor is dotted" {
  expect drawn("AAB\nA..\n#.") == """
    ┌───────┬───┐
    │ A   A │ B │
    │   ┌───┴───┤
    │ A │ ·   · │
    └───┤   ┌───┘
        │ · │
        └───┘

    """
}
