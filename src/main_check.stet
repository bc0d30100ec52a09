// The check command.
part of main

// With no shapes in the stock, the layout may have any pieces.
fn check(drawing: Drawing, stock: Stock, style: Style) -> Outcome {
  claim if succeeds and result.status is :jammed {
    referee.is_jammed(drawing.layout) and result.text.bytes == report.jam_report(drawing, style)
  }

  claim if succeeds and result.status is not :jammed {
    result.status is :not_jammed and any direction: Direction {
      any group: Group {
        referee.can_slide(drawing.layout, group, direction)
          and result.text.bytes == report.rejection(drawing, direction, group, style)
      }
    }
  }

  claim succeeds
    == (drawing.layout.pieces.size > 0
      and (stock.kinds.size == 0 or stock.supplies(drawing.layout.pieces)))

  if not stock.kinds.is_empty() and stock.shortage(drawing.layout.pieces) is some(problem) {
    fail BadInput { message: report.shortage(drawing, problem) }
  }

  match referee.judge(drawing.layout) {
    :jammed => Outcome { text: report.jammed(drawing, style), status: :jammed }
    :loose(direction, group) => Outcome {
      text: report.loose(drawing, direction, group, style),
      status: :not_jammed,
    }
    :no_pieces => fail BadInput { message: "the layout has no pieces" }
  }
}
