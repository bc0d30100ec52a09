// The find command.
part of main

// The text draws these pieces, which jam this tray and are from this stock.
spec fn shows_answer(text: [u8], pieces: [Piece], tray: Tray, stock: Stock, style: Style) -> Bool {
  any layout: Layout {
    layout.tray == tray
      and layout.pieces == pieces
      and referee.is_jammed(layout)
      and stock.supplies(layout.pieces)
      and report.shows_jam(text, layout, style)
  }
}

// The text has nothing but these jams and this conclusion, which agrees with the status.
spec fn shows_answers(
  outcome: Outcome,
  jams: [List<Piece>],
  standing: Standing,
  tray: Tray,
  stock: Stock,
  style: Style,
) -> Bool {
  any answers: List<Text> {
    answers.size == jams.size
      and (every i, text in answers { shows_answer(text, jams[i], tray, stock, style) })
      and outcome.text == with_conclusion(answers, standing, stock)
      and (standing.best is none) == (answers.size == 0)
      and (outcome.status is :jammed) == (answers.size > 0)
      and (outcome.status is :not_jammed) == (answers.size == 0 and standing.is_complete)
  }
}

fn with_conclusion(answers: [Text], standing: Standing, stock: Stock) -> Text {
  answers.map(text => text + "\n").join("") + report.conclusion(standing, stock) + "\n"
}

fn find(
  tray: Tray,
  stock: Stock,
  piece_count: PieceCount,
  options: FindOptions,
  style: Style,
) -> Outcome {
  claim any answer.confirm(_) returned findings {
    (if piece_count is :exactly(wanted) {
      every jam in findings.jams { jam.size == wanted }
    })
      and findings.standing.piece_count == piece_count
      and shows_answers(result, findings.jams, findings.standing, tray, stock, style)
  }

  goal = Goal.find(options.show, piece_count)
  Findings { jams, standing } =
    answer.confirm(run_search(tray, stock, goal, options.time, options.stats))
  var answers = List<Text>()
  for i, pieces in jams {
    invariant answers.size == i
      and every j, text in answers { shows_answer(text, jams[j], tray, stock, style) }

    answers.push(report.found(answer.certify(tray, stock, pieces), proof_only(stock), style))
  }

  Outcome { text: with_conclusion(answers, standing, stock), status: status_of(standing) }
}
