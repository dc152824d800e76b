// How much paint the markings take.
import ./dimensions { Paint }
import ./layers { Layers, rounded_off }
import ./lengths { foot }
import ./markings { Markings, symbol_side }
import ./owners { lines_in }
import ./stripes { counts_each_once }

// These are the areas of the usual stencils, in square feet. A symbol is a white figure on blue.
pub const arrow_area = 10
pub const figure_area = 4
pub const symbol_area = symbol_side * symbol_side / (foot * foot)

pub type Gallons = Decimal(1)

pub data Estimate {
  line_length: Int,
  hatch_length: Int,
  red_length: Int,
  arrows: Int,
  symbols: Int,
  white: Gallons,
  blue: Gallons,
  red: Gallons,
}

pub fn Estimate.new(markings: Markings, paint: Paint) -> Estimate {
  // A shared line is counted once, in one color, and no other is left out. It's red if either line
  // is, and a bar gives way to any other line.
  spec reds = lines_in(rounded_off(markings.zones.red))
  spec outlines = reds + lines_in(markings.lines) + lines_in(rounded_off(markings.zones.white))
  spec everything =
    outlines + lines_in(markings.hatching) + lines_in(rounded_off(markings.zones.bars))
  claim counts_each_once(result.red_length, reds, 0)
  claim counts_each_once(result.line_length, outlines, reds.size)
  claim counts_each_once(result.hatch_length, everything, outlines.size)

  // An arrow takes 10 square feet of white, and a symbol takes 4 of white and 16 of blue.
  spec striped = (result.line_length + result.hatch_length) * paint.line_width
  spec white_stencils = (10 * markings.arrows.size + 4 * markings.symbols.size) * foot * foot
  claim is_just_enough(result.white, striped + white_stencils, paint)
  claim is_just_enough(result.blue, 16 * markings.symbols.size * foot * foot, paint)
  claim is_just_enough(result.red, result.red_length * paint.line_width, paint)

  layers = Layers(markings)
  red_length = layers.red.length()
  line_length = layers.white.length()
  hatch_length = layers.bars.length()
  (arrow_count, symbols) = (markings.arrows.size, markings.symbols.size)
  stenciled = (arrow_count * arrow_area + symbols * figure_area) * foot * foot
  Estimate {
    line_length,
    hatch_length,
    red_length,
    arrows: arrow_count,
    symbols,
    white: gallons((line_length + hatch_length) * paint.line_width + stenciled, paint),
    blue: gallons(symbols * symbol_area * foot * foot, paint),
    red: gallons(red_length * paint.line_width, paint),
  }
}

// The crew never runs short, and has less than a tenth of a gallon over.
spec fn is_just_enough(amount: Gallons, area: Int, paint: Paint) -> Bool {
  opaque

  per_gallon = paint.coverage * foot * foot
  (amount.units - 1) * per_gallon < 10 * area * paint.coats <= amount.units * per_gallon
}

fn gallons(area: Int, paint: Paint) -> Gallons {
  claim result.units * paint.coverage * foot * foot >= 10 * area * paint.coats
  claim (result.units - 1) * paint.coverage * foot * foot < 10 * area * paint.coats

  Gallons.units((10 * area * paint.coats).ceil_div(paint.coverage * foot * foot))
}
