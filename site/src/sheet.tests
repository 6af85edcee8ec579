import ./ink { Ink, Tally }

// A sheet of one raised cell, which is said to be this even.
pub fn sample_sheet(number: Int, evenness: Int?, strength: i32 = 100) -> Sheet {
  var paper = Surface.clean(1), dabbed = Tally {}
  paper.rows[0][0].dab(Ink { cyan: strength * 10 }, edit dabbed)
  Sheet { ..Sheet.judged(number, 0, paper, [strength * 10], [1, 0, 0, 0, 0, 0]), evenness }
}

expect sample_sheet(1, 80, strength: 74).readings
  == Readings { stripes: [74, none, none, none, none, none], strength: 74 }
