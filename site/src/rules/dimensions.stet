// The manager's own dimension table, and the paint that she buys.
import json { Json }
import ./lengths { foot, inch }

pub const least_measure = 3 * foot
pub const most_measure = 60 * foot

pub type Measure = Int where least_measure <= it <= most_measure

pub table Angle | degrees: Int {
  straight      | 90
  seventy_five  | 75
  sixty         | 60
  forty_five    | 45
}

// These are worked out by the build, so that a proof knows their values.
const sines = Angle.all.map(angle => F64(angle.degrees).to_radians().sin())
const slants = Angle.all.map(angle => F64(90 - angle.degrees).to_radians().tan())

pub fn Angle.sine(self) -> F64 { sines[Int(self)] }

// How far a stall's lines run along the aisle, for each unit that they run away from it.
pub fn Angle.slant(self) -> F64 { slants[Int(self)] }

// `width` is square to a stall's lines, and `depth` is square to the aisle. The others are the
// widths of the aisle.
pub data Sizes { width: Measure, depth: Measure, one_way: Measure, two_way: Measure }

pub data Dimensions {
  by_angle: [Sizes; 4] = [
    Sizes { width: 9 * foot, depth: 18 * foot, one_way: 24 * foot, two_way: 24 * foot },
    Sizes { width: 9 * foot, depth: 20 * foot, one_way: 20 * foot, two_way: 24 * foot },
    Sizes { width: 9 * foot, depth: 20 * foot, one_way: 16 * foot, two_way: 24 * foot },
    Sizes { width: 9 * foot, depth: 19 * foot, one_way: 13 * foot, two_way: 22 * foot },
  ],
  one_way_lane: Measure = 14 * foot,  // A lane is an aisle with no stalls.
  two_way_lane: Measure = 22 * foot,
  accessible_width: Measure = 8 * foot,
  van_width: Measure = 11 * foot,
  side_space: Measure = 5 * foot,
}

pub Dimensions is Json

pub fn Dimensions.at(self, angle: Angle) -> Sizes { @by_angle[Int(angle)] }

pub const thinnest_line = 2 * inch
pub const thickest_line = 12 * inch

pub type LineWidth = Int where thinnest_line <= it <= thickest_line
pub type Coverage = Int where 10 <= it <= 1000, "Enter from 10 to 1,000 square feet."
pub type Coats = Int where 1 <= it <= 4, "Enter from 1 to 4 coats."

// `coverage` is in square feet to a gallon.
pub data Paint { line_width: LineWidth = 4 * inch, coverage: Coverage = 100, coats: Coats = 1 }
pub Paint is Json
