import ./drawing { Drawing }

fn picture_of(text: Str) -> Text {
  drawing = Drawing.parse(text)
  draw(drawing.layout, drawing.labels)
}

test "pieces and the tray are outlined, and empty floor is dotted" {
  expect picture_of("AAB\nA..\n#.") == """
    ┌───────┬───┐
    │ A   A │ B │
    │   ┌───┴───┤
    │ A │ ·   · │
    └───┤   ┌───┘
        │ · │
        └───┘

    """
}
