expect split(10, 0) == (5, 5)
expect split(7, 0) == (4, 3)
expect split(0, 7) == (3, 4)
expect split(1, 0) == (1, 0)
expect split(most_units, most_units - 1) == (most_units, most_units - 1)

test "yellow against cyan leaves both cells green" {
  var yellow = Ink { yellow: 101 }, cyan = Ink { cyan: 40 }
  yellow.share_with(edit cyan)
  expect yellow == Ink { cyan: 20, yellow: 51 }
  expect cyan == Ink { cyan: 20, yellow: 50 }
}

test "two cells that rest against each other settle at once" (a: Ink, b: Ink) {
  var first = copy a, second = copy b
  first.share_with(edit second)
  settled = (first, second)
  first.share_with(edit second)
  expect (first, second) == settled
}

test "a full cell takes only the part of a dab that fits" {
  var full = Ink { cyan: most_units - 3 }
  expect full.add(Ink { cyan: 10, yellow: 10 }) == Ink { cyan: 3, yellow: 10 }
}
