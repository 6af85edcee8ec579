import shading { vec2 }
import ./shop { Shop }
import ./train { plate }

fn barrel_of(press: Press, roller: Size) -> Barrel {
  barrels(press, 0).first_where(barrel => Int(barrel.roller) == roller) else panic("it's drawn")
}

// The row that's drawn on one roller where it faces another.
fn row_toward(press: Press, roller: Size, other: Size) -> Int {
  mounts = press.train.mounts
  toward = fitting.center(mounts[other]) - fitting.center(mounts[roller])
  barrel_of(press, roller).row_facing(toward).to_int_clamped()
}

test "the rows that share ink are the ones that are drawn touching" {
  var shop = Shop(:grand, :blank)
  for _ in 0..each(0, 7, 150) { _ = shop.step() }
  press = shop.press
  expect barrel_of(press, plate).row_facing(vec2(0, 1)).to_int_clamped() == press.printing_row()
  for nip in press.train.nips {
    expect row_toward(press, nip.first, nip.second) == press.row_at(nip.first, nip.first_seat)
    expect row_toward(press, nip.second, nip.first) == press.row_at(nip.second, nip.second_seat)
  }
}

test "a point on a barrel is traced back to its row and its lane" {
  barrel = Barrel { roller: 2, center: vec2(100, 100), rows: 100, turned: 10, slides: false }
  skin = barrel.skin_at(vec2(100 + barrel.radius(), 100) + lane_step * 40.5)
  expect (skin.row.to_int_clamped(), skin.lane.to_int_clamped()) == (90, 40)
}
