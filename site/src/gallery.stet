// The printed sheets, which hang beside the press to be compared.
import shading { Quad, random, smoothstep }
import ./layout { Layout, last_peg }
import ./sheet { Sheet }

const flight_seconds: F32 = 0.9

// A sheet on its way from one place to another. It has arrived when `progress` is 1.0.
pub data Print { sheet: Sheet, from: Quad, progress: F32 = 0 }

// `prints` has the newest first. One sheet is kept on show, and unless someone `has_chosen` it,
// it's the most even so far.
pub type Gallery {
  pub readonly prints: List<Print> = [],
  pub readonly kept: Print? = none,
  pub readonly has_chosen: Bool = false,
}

pub fn Gallery.new() -> Gallery { Gallery {} }

// The others each move along a peg. Only the top two of the wad can be seen, so only they are held.
pub fn Gallery.hang(edit self, sheet: Sheet, from: Quad, layout: Layout) {
  for age, edit print in @prints {
    print = Print { sheet: print.sheet, from: print.on_way_to(layout.place(age)) }
  }

  @prints.insert(0, Print { sheet, from })
  @prints.truncate(last_peg + 2)
  if not @has_chosen and score(sheet) > (@kept.map(kept => score(kept.sheet)) else -1) {
    @kept = Print { sheet, from }
  }
}

fn score(sheet: Sheet) -> Int { sheet.evenness else -1 }

// Keeps a sheet on show until it's let go. It may have been dropped since it was picked.
pub fn Gallery.keep(edit self, number: Int, layout: Layout) {
  age = @prints.find_where(print => print.sheet.number == number) else return
  @kept = Print { sheet: @prints[age].sheet, from: layout.place(age) }
  @has_chosen = true
}

// The search for the most even sheet starts again with the next one.
pub fn Gallery.let_go(edit self) { (@kept, @has_chosen) = (none, false) }

pub fn Gallery.advance(edit self, seconds: F32) {
  for edit print in @prints { print.advance(seconds) }
  if edit @kept is some(kept) { kept.advance(seconds) }
}

fn Print.advance(edit self, seconds: F32) {
  @progress = min(@progress + seconds / flight_seconds, 1.0)
}

fn Print.on_way_to(self, place: Quad) -> Quad {
  // No sheet is pegged quite straight.
  tilt = shading.direction((random(@sheet.number) - 0.5) * 0.9 / place.across.x)
  eased = smoothstep(0, 1, @progress)
  Quad {
    center: @from.center.mix(place.center, eased),
    across: @from.across.mix(place.across.rotate(tilt), eased),
    down: @from.down.mix(place.down.rotate(tilt), eased),
  }
}

// Each sheet and where it is now, from the hindmost to the foremost.
pub fn Gallery.on_show(self, layout: Layout) -> List<(Sheet, Quad)> {
  var shown = List<(Sheet, Quad)>()
  for age, print in reverse @prints {
    shown.push((print.sheet, print.on_way_to(layout.place(age))))
  }

  // The newest sheet flies up in front of the kept one.
  if @kept is some(kept) {
    shown.insert(max(shown.size - 1, 0), (kept.sheet, kept.on_way_to(layout.kept_place())))
  }

  shown
}

// How many sheets are in the wad on the last peg.
pub fn Gallery.wad_size(self) -> Int { max((@prints.first()?.sheet.number else 0) - last_peg, 0) }
