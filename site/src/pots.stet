// The inks on the shelf, in order around the color wheel.
import json { Json }
import ./ink { Ink, Units }

// A recipe is in twelfths, so that every ink is equally thick. `swatch` is how it looks in the pot.
pub table Pot | label: Str | cyan: i32 | magenta: i32 | yellow: i32 | swatch: Literal {
  rose        | "Rose"     | 0         | 12           | 0           | "#e2347f"
  red         | "Red"      | 0         | 8            | 4           | "#e8453c"
  orange      | "Orange"   | 0         | 4            | 8           | "#f07d1e"
  gold        | "Gold"     | 0         | 0            | 12          | "#f6c915"
  green       | "Green"    | 4         | 0            | 8           | "#5aae32"
  teal        | "Teal"     | 9         | 0            | 3           | "#0f9f8c"
  sky         | "Sky"      | 12        | 0            | 0           | "#1596d1"
  blue        | "Blue"     | 8         | 4            | 0           | "#3560c4"
  violet      | "Violet"   | 4         | 8            | 0           | "#8544b4"
}

pub Pot is Json

// This many units on one cell of paper print a full, bright color.
pub const full_color = 1000

// About this many units of the ink. It's rounded down to whole twelfths, to keep the color true.
pub fn Pot.measure(self, units: Units) -> Ink {
  part = units / 12
  Ink { cyan: part * @cyan, magenta: part * @magenta, yellow: part * @yellow }
}

// Whether a cell has gained some of this ink, and nothing else.
pub spec fn Pot.was_added(self, before: Ink, now: Ink) -> Bool {
  gain = now.thickness() - before.thickness()
  gain > 0
    and 12 * (now.cyan - before.cyan) == gain * @cyan
    and 12 * (now.magenta - before.magenta) == gain * @magenta
    and 12 * (now.yellow - before.yellow) == gain * @yellow
}

// The pot that's this many places further around the wheel.
pub fn Pot.shifted(self, places: Int) -> Pot {
  Pot.all[(Int(self) + places).floor_mod(Pot.all.size)]
}

expect Pot.all.all(pot => pot.measure(1205).thickness() == 1200)
expect Pot.violet.shifted(1) == :rose and Pot.rose.shifted(-2) == :blue
