// Ink, counted in whole units of three pigments, and how two cells split it.

pub type Pigment = cyan | magenta | yellow

// One cell holds no more than this of any pigment.
pub const most_units = 30_000
pub type Units = i32 where 0 <= it <= most_units

// The ink on one cell of a surface.
pub data Ink { cyan: Units = 0, magenta: Units = 0, yellow: Units = 0 }

pub fn Ink.units(self, pigment: Pigment) -> Int {
  match pigment {
    :cyan => @cyan
    :magenta => @magenta
    :yellow => @yellow
  }
}

pub fn Ink.thickness(self) -> i32 { @cyan + @magenta + @yellow }

// Whether two amounts have been halved between them. An odd unit stays with the one that had more,
// so that it can't creep along the train, or hop back and forth between two cells that are at rest.
spec fn are_halved(a: Int, b: Int, new_a: Int, new_b: Int) -> Bool {
  new_a + new_b == a + b and if a >= b { 0 <= new_a - new_b <= 1 } else { 0 <= new_b - new_a <= 1 }
}

// Whether two cells have ended up with even shares of each pigment.
pub spec fn are_shared(a: Ink, b: Ink, new_a: Ink, new_b: Ink) -> Bool {
  are_halved(a.cyan, b.cyan, new_a.cyan, new_b.cyan)
    and are_halved(a.magenta, b.magenta, new_a.magenta, new_b.magenta)
    and are_halved(a.yellow, b.yellow, new_a.yellow, new_b.yellow)
}

pub fn split(a: Units, b: Units) -> (Units, Units) {
  claim are_halved(a, b, result.0, result.1)

  smaller = (a + b) / 2
  larger = a + b - smaller
  if a >= b { (larger, smaller) } else { (smaller, larger) }
}

// Splits each pigment by itself, which is what blends two colors.
pub fn Ink.share_with(edit self, edit other: Ink) {
  claim are_shared(old self, old other, self, other)

  // Ink never runs uphill: neither cell ends up with more than both had, or less.
  claim every pigment: Pigment {
    (a, b) = (old @units(pigment), (old other).units(pigment))
    min(a, b) <= @units(pigment) <= max(a, b) and min(a, b) <= other.units(pigment) <= max(a, b)
  }

  (@cyan, other.cyan) = split(@cyan, other.cyan)
  (@magenta, other.magenta) = split(@magenta, other.magenta)
  (@yellow, other.yellow) = split(@yellow, other.yellow)
}

// Adds as much of a dab as fits, and returns what was added.
pub fn Ink.add(edit self, dab: Ink) -> Ink {
  claim every pigment: Pigment {
    @units(pigment) == min(old @units(pigment) + dab.units(pigment), most_units)
      and result.units(pigment) == @units(pigment) - old @units(pigment)
  }

  added = Ink {
    cyan: min(dab.cyan, most_units - @cyan),
    magenta: min(dab.magenta, most_units - @magenta),
    yellow: min(dab.yellow, most_units - @yellow),
  }

  @cyan += added.cyan
  @magenta += added.magenta
  @yellow += added.yellow
  added
}

// The ink of many cells, added up.
pub data Tally { cyan: Int = 0, magenta: Int = 0, yellow: Int = 0 }

pub fn Tally.units(self, pigment: Pigment) -> Int {
  match pigment {
    :cyan => @cyan
    :magenta => @magenta
    :yellow => @yellow
  }
}

pub fn Tally.total(self) -> Int {
  claim result == @units(:cyan) + @units(:magenta) + @units(:yellow)

  @cyan + @magenta + @yellow
}

pub spec fn Tally.covers(self, other: Tally) -> Bool {
  @cyan >= other.cyan and @magenta >= other.magenta and @yellow >= other.yellow
}

pub fn Tally.count(edit self, ink: Ink) {
  @cyan += ink.cyan
  @magenta += ink.magenta
  @yellow += ink.yellow
}

// The claims about ink all read it through `units`, so they'd miss a pigment that it left out.
pub proof fn each_pigment_is_counted(ink: Ink, tally: Tally) {
  claim ink.units(:cyan) == ink.cyan and tally.units(:cyan) == tally.cyan
  claim ink.units(:magenta) == ink.magenta and tally.units(:magenta) == tally.magenta
  claim ink.units(:yellow) == ink.yellow and tally.units(:yellow) == tally.yellow
  claim ink.thickness() == ink.units(:cyan) + ink.units(:magenta) + ink.units(:yellow)
}
