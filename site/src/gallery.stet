// The printed sheets, which hang beside the press to be compared.
import shading { Quad, random, smoothstep }
import ./layout { Layout, last_peg }
import ./readings { TargetStrength }
import ./sheet { Sheet }

const flight_seconds: F32 = 0.9

// A sheet on its way from one place to another. It has arrived when `progress` is 1.0.
// `is_pale` goes by the target as it was when the sheet was hung.
pub data Print { sheet: Sheet, is_pale: Bool, from: Quad, progress: F32 = 0 }

// `prints` has the newest first. `best` is the most even sheet that was printed wholly since the
// plate or the target last changed and isn't pale, or else the last one that was. A `chosen` sheet
// is shown in its place.
pub type Gallery {
  pub readonly prints: List<Print> = [],
  pub readonly best: Print? = none,
  pub readonly chosen: Print? = none,
}
  claim if @best is some(best) { best.sheet.evenness is not none and not best.is_pale }
  // Only a new sheet or taking it down changes the best, so the search outlasts a chosen one.
  claim every method except [hang, let_go] { @best?.sheet == old @best?.sheet }
  // A hanging sheet stays as it is, and pale or not for good.
  claim every method except [hang] {
    @prints.size == old @prints.size
      and every age, print in @prints { print.is_of((old @prints)[age]) }
  }

spec fn Print.is_of(self, before: Print) -> Bool {
  identical(@sheet, before.sheet) and @is_pale == before.is_pale
}

pub fn Gallery.new() -> Gallery { Gallery {} }

// The sheet that's on show beside the latest.
pub fn Gallery.kept(self) -> read Print? {
  if @chosen is none { @best } else { @chosen }
}

// The others each move along a peg. Only the top two of the wad can be seen, so only they are held.
// `edition` and `target` are the shop's as they are now.
pub fn Gallery.hang(
  edit self,
  sheet: Sheet,
  edition: Int,
  target: TargetStrength,
  from: Quad,
  layout: Layout,
) {
  spec is_weak = sheet.readings.strength is some(strength) and 100 * strength < 75 * target
  spec counts = sheet.edition == edition and sheet.evenness is not none and not is_weak
  claim identical(@chosen, old @chosen)
  claim identical(@prints[0].sheet, sheet) and @prints[0].is_pale == is_weak
  claim every age in 1..@prints.size { @prints[age].is_of((old @prints)[age - 1]) }

  // A sheet that counts is never better than the best, which is then of the same edition.
  claim if counts {
    @best is some(best) and best.sheet.edition == edition and score(best.sheet) >= score(sheet)
  }

  // The best only gives way to one that counts, and to one of its own edition only if it's beaten.
  claim identical(@best, old @best) or (counts and @best?.sheet == sheet)
  claim if old @best is some(was) and was.sheet.edition == edition {
    score(sheet) > score(was.sheet) or identical(@best, old @best)
  }

  for age, edit print in @prints {
    print = Print { ..print, from: print.on_way_to(layout.place(age)), progress: 0 }
  }

  is_pale = sheet.readings.are_pale(target)
  @prints.insert(0, Print { sheet, is_pale, from })
  @prints.truncate(last_peg + 2)
  if sheet.edition != edition or sheet.evenness is none or is_pale { return }
  is_beaten =
    @best is some(best) and best.sheet.edition == edition and score(best.sheet) >= score(sheet)
  if not is_beaten { @best = Print { sheet, is_pale, from } }
}

fn score(sheet: Sheet) -> Int { sheet.evenness else -1 }

// Keeps a sheet on show until it's let go. It may have been dropped since it was picked.
pub fn Gallery.keep(edit self, number: Int, layout: Layout) {
  age = @prints.find_where(print => print.sheet.number == number) else return
  @chosen = Print { ..@prints[age], from: layout.place(age), progress: 0 }
}

// Takes down the sheet on show. If that's the best, the search starts again with the next one.
pub fn Gallery.let_go(edit self) {
  claim @chosen is none
  claim if old @chosen is none { @best is none } else { identical(@best, old @best) }

  if @chosen.take() is none { @best = none }
}

pub fn Gallery.advance(edit self, seconds: F32) {
  for edit print in @prints { print.advance(seconds) }
  if edit @best is some(best) { best.advance(seconds) }
  if edit @chosen is some(chosen) { chosen.advance(seconds) }
}

fn Print.advance(edit self, seconds: F32) {
  @progress = min(@progress + seconds / flight_seconds, 1.0)
}

fn Print.on_way_to(self, place: Quad) -> Quad {
  // No sheet is pegged quite straight.
  tilt = shading.direction((random(@sheet.number) - 0.5) * 0.9 / place.across.x)
  eased = smoothstep(0, 1, @progress)
  Quad {
    center: @from.center.mix(place.center, eased),
    across: @from.across.mix(place.across.rotate(tilt), eased),
    down: @from.down.mix(place.down.rotate(tilt), eased),
  }
}

// Each sheet and where it is now, from the hindmost to the foremost.
pub fn Gallery.on_show(self, layout: Layout) -> List<(Sheet, Quad)> {
  var shown = List<(Sheet, Quad)>()
  for age, print in reverse @prints {
    shown.push((print.sheet, print.on_way_to(layout.place(age))))
  }

  // The newest sheet flies up in front of the kept one.
  if @kept() is some(kept) {
    shown.insert(max(shown.size - 1, 0), (kept.sheet, kept.on_way_to(layout.kept_place())))
  }

  shown
}

// Where the latest sheet and the kept one are now.
pub fn Gallery.large_on_show(self, layout: Layout) -> List<Quad> {
  [@prints.first()?.on_way_to(layout.place(0)), @kept()?.on_way_to(layout.kept_place())].filter_map(
    place => place
  )
}

// How many sheets are in the wad on the last peg.
pub fn Gallery.wad_size(self) -> Int { max((@prints.first()?.sheet.number else 0) - last_peg, 0) }
