// Which part of a roller's rim faces which way. The rim has a seat for each row, numbered clockwise
// from three o'clock, and the seats stay put as the rows turn past them.
import math { tau }

const mark_length = 1_000_000
pub type Length = Int where -mark_length <= it <= mark_length

// A direction, with y running down. It's in whole numbers, so that claims about it can be proved.
pub data Arrow { x: Length, y: Length }

// This is positive if the other arrow is clockwise from this one, by less than half a turn.
fn Arrow.cross(self, other: Arrow) -> Int { @x * other.y - @y * other.x }

fn scaled(part: F64) -> Length {
  (part * mark_length).round().to_int_clamped(-mark_length, mark_length)
}

// The way from the axle to a mark on the rim. There's one at each half row, so the even ones are in
// the middles of the seats and the odd ones are between them.
fn mark(number: Int, rows: u8) -> Arrow {
  if number == 0 or number == 2 * Int(rows) { return Arrow { x: mark_length, y: 0 } }
  if number == rows { return Arrow { x: -mark_length, y: 0 } }
  angle = F64(number) / F64(2 * Int(rows)) * tau
  Arrow { x: scaled(angle.cos()), y: scaled(angle.sin()) }
}

// Whether an arrow points between this mark and the next.
spec fn follows_mark(number: Int, rows: u8, toward: Arrow) -> Bool {
  mark(number, rows).cross(toward) >= 0 and mark(number + 1, rows).cross(toward) <= 0
}

// Whether an arrow from the axle passes within half a row of the middle of this seat.
pub spec fn faces(seat: Int, rows: u8, toward: Arrow) -> Bool {
  before = if seat == 0 { 2 * Int(rows) - 1 } else { 2 * seat - 1 }
  0 <= seat < rows and (follows_mark(before, rows, toward) or follows_mark(2 * seat, rows, toward))
}

// Closes in on the arrow from both ends of the half of the rim that it's in.
fn mark_before(toward: Arrow, rows: u8) -> Int {
  require rows > 0
  claim 0 <= result < 2 * Int(rows) and follows_mark(result, rows, toward)

  var behind: Int = if toward.y >= 0 { 0 } else { Int(rows) }, ahead = behind + rows
  while ahead > behind + 1 {
    invariant 0 <= behind < ahead <= 2 * Int(rows)
    invariant mark(behind, rows).cross(toward) >= 0 and mark(ahead, rows).cross(toward) <= 0

    middle = (behind + ahead) / 2
    if mark(middle, rows).cross(toward) >= 0 { behind = middle } else { ahead = middle }
  }

  behind
}

pub fn seat_facing(toward: Arrow, rows: u8) -> Int {
  require rows > 0
  claim faces(result, rows, toward)

  seat = (mark_before(toward, rows) + 1) / 2
  if seat == rows { 0 } else { seat }
}
