import shading { vec2 }
import ./ink { Ink }
import ./press { Spot }
import ./shop { Shop }
import ./train { Mount, plate }

fn barrel_of(press: Press, roller: Size) -> Barrel {
  barrels(press, 0).first_where(barrel => Int(barrel.roller) == roller) else panic("it's drawn")
}

// The row that's drawn on one roller where it faces another.
fn row_toward(press: Press, roller: Size, other: Size) -> Int {
  mounts = press.train.mounts
  toward = fitting.center(mounts[other]) - fitting.center(mounts[roller])
  barrel_of(press, roller).row_facing(toward).to_int_clamped()
}

test "the rows that share ink are the ones that are drawn touching" {
  var shop = Shop(:grand, :blank)
  for _ in 0..each(0, 7, 150) { _ = shop.step() }
  press = shop.press
  expect barrel_of(press, plate).row_facing(vec2(0, 1)).to_int_clamped() == press.printing_row()
  for nip in press.train.nips {
    expect row_toward(press, nip.first, nip.second) == press.row_at(nip.first, nip.first_seat)
    expect row_toward(press, nip.second, nip.first) == press.row_at(nip.second, nip.second_seat)
  }
}

test "a point on a barrel is traced back to its row and its lane" {
  barrel = Barrel { roller: 2, center: vec2(100, 100), rows: 100, turned: 10, slides: false }
  skin = barrel.skin_at(vec2(100 + barrel.radius(), 100) + lane_step * 40.5)
  expect (skin.row.to_int_clamped(), skin.lane.to_int_clamped()) == (90, 40)
}

// How many lanes from the front of the press one of a roller's lanes is drawn.
fn drawn_depth(press: Press, roller: Size, lane: Int) -> F32 {
  slid =
    barrel_of(press, roller).center - stage.from_train(fitting.center(press.train.mounts[roller]))
  F32(lane) + slid.dot(lane_step) / lane_step.length_squared()
}

test "the lanes that share ink are the ones that are drawn touching, however a roller has slid" {
  var press = Press()
  press.add_roller(Mount { x: 0, y: -2520, rows: 60, slides: true })
  for _ in 0..each(0, 30, 65, 180) { press.step() }
  press.dab(Spot { roller: 2, row: row_toward(press, 2, plate), lane: 70 }, Ink { cyan: 8 })
  (row, dab_depth) = (row_toward(press, plate, 2), drawn_depth(press, 2, 70))
  press.step()
  inked = press.surfaces[plate].rows[row].find_where(cell => cell.ink.cyan == 4) else -1
  expect (drawn_depth(press, plate, inked) - dab_depth).abs() < 0.5
}

test "between steps, each roller is drawn turning toward where the next step puts it" {
  var shop = Shop(:grand, :blank)
  almost = barrels(shop.press, 1)
  _ = shop.step()
  expect almost.map(barrel => modulo(barrel.turned, barrel.rows))
    == barrels(shop.press, 0).map(barrel => barrel.turned)
}
