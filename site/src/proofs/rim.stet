part of rim

proof fn is_near_middle(seat: Int, rows: u8, arrow: Arrow) {
  require faces(seat, rows, arrow)

  spec middle = mark(2 * seat, rows)
  claim middle.dot(middle) > 0 and middle.is_near(arrow)

  if follows_mark(2 * seat, rows, arrow) {
    is_near_both(middle, mark(2 * seat + 1, rows), arrow)
  } else if seat == 0 {
    is_near_both(mark(2 * Int(rows) - 1, rows), middle, arrow)
  } else {
    is_near_both(mark(2 * seat - 1, rows), middle, arrow)
  }
}

// An arrow between two near marks is a mix of them, so it's near them both.
proof fn is_near_both(from: Arrow, to: Arrow, arrow: Arrow) {
  require from.cross(to) > 0 and from.is_near(to)
  require from.cross(arrow) >= 0 and to.cross(arrow) <= 0
  claim from.is_near(arrow) and to.is_near(arrow)
  claim from.dot(from) > 0 and to.dot(to) > 0

  (past, short, gap) = (from.cross(arrow), arrow.cross(to), from.cross(to))

  // The mix is `short` parts of one mark and `past` parts of the other, as seen from each of them.
  prove gap * from.dot(arrow) == short * from.dot(from) + past * from.dot(to)
    and gap * to.dot(arrow) == past * to.dot(to) + short * from.dot(to)
  cancel_gap(gap, to.dot(arrow), past, to.dot(to), short, from.dot(to))
}

proof fn cancel_gap(gap: Int, along: Int, own: Int, square: Int, aside: Int, dot: Int) {
  require gap * along == own * square + aside * dot
  require gap > 0, own >= 0, square >= 0, aside >= 0, dot >= 10 * gap
  claim 10 * aside <= along
}

proof fn are_near_each_other(middle: Arrow, a: Arrow, b: Arrow) {
  require middle.dot(middle) > 0 and middle.is_near(a) and middle.is_near(b)
  claim a.is_alongside(b)

  (square, p, q) = (middle.dot(middle), middle.dot(a), middle.cross(a))
  (r, s) = (middle.dot(b), middle.cross(b))

  // These are the formulas for the cosine and the sine of the difference between two angles.
  prove square * a.dot(b) == p * r + q * s and square * a.cross(b) == p * s - q * r
  add_slopes(square, a.dot(b), a.cross(b), p, q, r, s)
}

proof fn add_slopes(square: Int, dot: Int, cross: Int, p: Int, q: Int, r: Int, s: Int) {
  require square > 0, 10 * q.abs() <= p, 10 * s.abs() <= r
  require square * dot == p * r + q * s, square * cross == p * s - q * r
  claim 4 * cross.abs() <= dot
}
