// Which part of a roller's rim faces which way. The rim has a seat for each row, numbered clockwise
// from three o'clock, and the seats stay put as the rows turn past them.
import math { tau }

part proofs/rim

const mark_length = 1_000_000
pub type Length = Int where -mark_length <= it <= mark_length

// A direction, with y running down. It's in whole numbers, so that claims about it can be proved.
pub data Arrow { x: Length, y: Length }

pub fn Arrow.dot(self, other: Arrow) -> Int { @x * other.x + @y * other.y }

// This is positive if the other arrow is clockwise from this one, by less than half a turn.
pub fn Arrow.cross(self, other: Arrow) -> Int { @x * other.y - @y * other.x }

// Whether two arrows are within 5.7 degrees, which is just over half a row of the smallest roller.
pub fn Arrow.is_near(self, other: Arrow) -> Bool { 10 * @cross(other).abs() <= @dot(other) }

// Whether two arrows are within 14 degrees.
pub spec fn Arrow.is_alongside(self, other: Arrow) -> Bool {
  4 * @cross(other).abs() <= @dot(other)
}

fn scaled(part: F64) -> Length {
  (part * mark_length).round().to_int_clamped(-mark_length, mark_length)
}

// The way from the axle to a mark on the rim. There's one at each half row, so the even ones are in
// the middles of the seats and the odd ones are between them.
fn mark(number: Int, rows: u8) -> Arrow {
  if number == 0 or number == 2 * Int(rows) { return Arrow { x: mark_length, y: 0 } }
  if number == rows { return Arrow { x: -mark_length, y: 0 } }
  angle = F64(number) / F64(2 * Int(rows)) * tau
  Arrow { x: scaled(angle.cos()), y: scaled(angle.sin()) }
}

// Whether one mark is a short way clockwise from another.
fn is_short_step(from: Arrow, to: Arrow) -> Bool { from.cross(to) > 0 and from.is_near(to) }

// Whether an arrow points between this mark and the next.
spec fn follows_mark(number: Int, rows: u8, toward: Arrow) -> Bool {
  (from, to) = (mark(number, rows), mark(number + 1, rows))
  is_short_step(from, to) and from.cross(toward) >= 0 and to.cross(toward) <= 0
}

// Whether an arrow from the axle passes within half a row of the middle of this seat.
pub spec fn faces(seat: Int, rows: u8, toward: Arrow) -> Bool {
  before = if seat == 0 { 2 * Int(rows) - 1 } else { 2 * seat - 1 }
  0 <= seat < rows and (follows_mark(before, rows, toward) or follows_mark(2 * seat, rows, toward))
}

// Closes in on the arrow from both ends of the half of the rim that it's in.
fn mark_before(toward: Arrow, rows: u8) -> Int {
  require rows > 0
  claim 0 <= result < 2 * Int(rows) and follows_mark(result, rows, toward)

  var behind: Int = if toward.y >= 0 { 0 } else { Int(rows) }, ahead = behind + rows
  while ahead > behind + 1 {
    // The arrow stays between the two marks.
    invariant mark(behind, rows).cross(toward) >= 0 and mark(ahead, rows).cross(toward) <= 0

    middle = (behind + ahead) / 2
    if mark(middle, rows).cross(toward) >= 0 { behind = middle } else { ahead = middle }
  }

  // The prover can't follow a sine, so this is checked here, and tested for every mark.
  if not is_short_step(mark(behind, rows), mark(ahead, rows)) {
    panic("the marks on a rim are close together")
  }

  behind
}

pub fn seat_facing(toward: Arrow, rows: u8) -> Int {
  require rows > 0
  claim faces(result, rows, toward)

  seat = (mark_before(toward, rows) + 1) / 2
  if seat == rows { 0 } else { seat }
}

pub proof fn same_seat_same_way(seat: Int, rows: u8, a: Arrow, b: Arrow) {
  require faces(seat, rows, a) and faces(seat, rows, b)
  claim a.is_alongside(b)

  is_near_middle(seat, rows, a)
  is_near_middle(seat, rows, b)
  are_near_each_other(mark(2 * seat, rows), a, b)
}
