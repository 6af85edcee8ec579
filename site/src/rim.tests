import ./train { Rows, fewest_rows, plate_rows }

test "the seats run clockwise from three o'clock" {
  hours = [(9, 0), (9, 9), (0, 9), (-9, 9), (-9, 0), (-9, -9), (0, -9), (9, -9)]
  expect hours.map(((x, y)) => seat_facing(Arrow { x: Length(x), y: Length(y) }, 40))
    == [0, 5, 10, 15, 20, 25, 30, 35]
  expect seat_facing(Arrow { x: 1000, y: -1 }, 40) == 0
}

// How far an arrow points from a place on the rim, in rows, by a formula that the code doesn't use.
fn rows_between(arrow: Arrow, place: F64, rows: Int) -> F64 {
  turns = F64(arrow.y).atan2(F64(arrow.x)) / tau - place / F64(rows)
  (turns - turns.round()).abs() * F64(rows)
}

// The claims take the marks on trust, so this tries them all.
test "every mark on a roller of every size points where it should" {
  for rows in fewest_rows..=plate_rows {
    for number in 0..=2 * rows {
      expect rows_between(mark(number, u8(rows)), F64(number) / 2.0, rows) < 0.0001
      expect number == 2 * rows or is_short_step(mark(number, u8(rows)), mark(number + 1, u8(rows)))
    }
  }
}

test "the seat that's found is the nearest" (toward: Arrow, rows: Rows) {
  if toward == (Arrow { x: 0, y: 0 }) { return }
  expect rows_between(toward, F64(seat_facing(toward, u8(rows))), rows) < 0.5001
}
