// A printed sheet, and how well it came out.
import ./readings { Coverage, Readings }
import ./surface { Surface }

// `evenness` is a percentage, and is none if the sheet came out blank. `edition` is the shop's, as
// it was when the sheet was begun. Nothing changes a Sheet once it's made.
pub type Sheet {
  pub readonly number: Int,
  pub readonly edition: Int,
  pub readonly paper: Frozen<Surface>,
  pub readonly raised: Coverage,
  pub readonly evenness: Int?,
  pub readonly readings: Readings,
}
  claim @readings.are_true_to(@paper, @raised)

// `films` has the thickness that each raised cell of the plate left on the paper.
pub fn Sheet.judged(
  number: Int,
  edition: Int,
  take paper: Surface,
  films: [i32],
  raised: Coverage,
) -> Sheet {
  Sheet {
    number,
    edition,
    raised,
    evenness: evenness(films),
    readings: Readings.of(paper, raised),
    paper: Frozen.of(paper),
  }
}

// This is 100 if every film is equally thick. It loses two points for each percent by which a film
// is typically off the average.
fn evenness(films: [i32]) -> Int? {
  total = films.sum(film => film)
  if total == 0 { return none }
  average = F64(total) / F64(films.size)
  var deviation = 0.0
  for film in films { deviation += (F64(film) - average).abs() }
  (100.0 - 200.0 * deviation / F64(total)).round().to_int_clamped(0, 100)
}

expect evenness([500, 500, 500]) == 100
expect evenness([90, 110]) == 80
expect evenness([0, 0, 0, 800]) == 0
expect evenness([0, 0]) is none
expect evenness([]) is none
