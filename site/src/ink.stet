// Ink, counted in whole units of three pigments, and how two cells split it.

pub type Pigment = cyan | magenta | yellow

// One cell holds no more than this of any pigment.
pub const most_units = 30_000
pub type Units = i32 where 0 <= it <= most_units

// The ink on one cell of a surface.
pub data Ink { cyan: Units = 0, magenta: Units = 0, yellow: Units = 0 }

pub fn Ink.units(self, pigment: Pigment) -> Int {
  match pigment {
    :cyan => @cyan
    :magenta => @magenta
    :yellow => @yellow
  }
}

pub fn Ink.thickness(self) -> i32 { @cyan + @magenta + @yellow }

// Halves what two cells hold between them. An odd unit stays with the cell that had more, so that
// it can't creep along the train, or hop back and forth between two cells that are at rest.
pub fn split(a: Units, b: Units) -> (Units, Units) {
  claim result.0 + result.1 == a + b
  claim if a >= b { 0 <= result.0 - result.1 <= 1 } else { 0 <= result.1 - result.0 <= 1 }

  smaller = (a + b) / 2
  larger = a + b - smaller
  if a >= b { (larger, smaller) } else { (smaller, larger) }
}

// Splits each pigment by itself, which is what blends two colors.
pub fn Ink.share_with(edit self, edit other: Ink) {
  claim every pigment: Pigment {
    @units(pigment) + other.units(pigment) == old @units(pigment) + (old other).units(pigment)
      and (@units(pigment) - other.units(pigment)).abs() <= 1
  }

  (@cyan, other.cyan) = split(@cyan, other.cyan)
  (@magenta, other.magenta) = split(@magenta, other.magenta)
  (@yellow, other.yellow) = split(@yellow, other.yellow)
}

// Adds as much of a dab as fits, and returns what was added.
pub fn Ink.add(edit self, dab: Ink) -> Ink {
  claim every pigment: Pigment {
    @units(pigment) == min(old @units(pigment) + dab.units(pigment), most_units)
      and result.units(pigment) == @units(pigment) - old @units(pigment)
  }

  added = Ink {
    cyan: min(dab.cyan, most_units - @cyan),
    magenta: min(dab.magenta, most_units - @magenta),
    yellow: min(dab.yellow, most_units - @yellow),
  }

  @cyan += added.cyan
  @magenta += added.magenta
  @yellow += added.yellow
  added
}

// The ink of many cells, added up.
pub data Tally { cyan: Int = 0, magenta: Int = 0, yellow: Int = 0 }

pub fn Tally.units(self, pigment: Pigment) -> Int {
  match pigment {
    :cyan => @cyan
    :magenta => @magenta
    :yellow => @yellow
  }
}

pub fn Tally.total(self) -> Int { @cyan + @magenta + @yellow }

pub fn Tally.count(edit self, ink: Ink) {
  @cyan += ink.cyan
  @magenta += ink.magenta
  @yellow += ink.yellow
}
