fn inked_row(ink: Ink) -> Row { [Cell { ink }; lanes] }

test "a shifted row leaves its overhanging lanes alone" {
  var inked = inked_row(Ink { cyan: 8 }), clean = clean_row()
  press_together(edit inked, edit clean, 3)
  expect clean[..4].map(cell => cell.ink.cyan) == [0, 0, 0, 4]
  expect inked[lanes - 4..].map(cell => cell.ink.cyan) == [4, 8, 8, 8]
}

test "a recessed cell takes no ink, so the roller keeps its full film there" {
  var roller = inked_row(Ink { magenta: 10 }), plate = clean_row()
  plate[1].is_raised = false
  press_together(edit roller, edit plate, 0)
  expect plate[..3].map(cell => cell.ink.magenta) == [5, 0, 5]
  expect roller[..3].map(cell => cell.ink.magenta) == [5, 10, 5]
}

test "a surface that shrinks leaves the lost rows' ink on the rag, and grows back clean" {
  var surface = Surface { rows: List.filled(5, inked_row(Ink { yellow: 3 })) }
  var rag = Tally {}, left = Tally {}
  surface.resize(3, edit rag)
  surface.resize(8, edit rag)
  surface.count_into(edit left)
  expect rag == Tally { yellow: 2 * lanes * 3 }
  expect left == Tally { yellow: 3 * lanes * 3 }
}

test "a cell that's cut away gives its ink to the rag, and takes no dab" {
  var cell = Cell { ink: Ink { cyan: 9 } }, rag = Tally {}, dabbed = Tally {}
  cell.set_raised(false, edit rag)
  cell.dab(Ink { cyan: 5 }, edit dabbed)
  expect (cell.ink, rag, dabbed) == (Ink {}, Tally { cyan: 9 }, Tally {})
}

test "an odd unit stays on the row that had more, whichever is named first" {
  var a = inked_row(Ink { cyan: 7, yellow: 2 }), b = inked_row(Ink { cyan: 2, yellow: 7 })
  press_together(edit a, edit b, 0)
  expect (a[0].ink, b[0].ink) == (Ink { cyan: 5, yellow: 4 }, Ink { cyan: 4, yellow: 5 })
}
