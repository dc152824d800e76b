// Lemmas that follow a bay's sizes through floats and rounding.
part of packing

proof fn rounding_keeps_the_width(bay: Bay, start: F64, width: Measure, angle: Angle) {
  require start.abs() <= 5e6 and (F64(bay.start) - start).abs() <= 0.51
  require (F64(bay.end) - (start + along_aisle(width, angle))).abs() <= 0.51
  claim is_as_wide_as(bay, width, angle)

  prove 0.0 <= F64(width) * stretch(angle) <= 6000.0
}

spec fn are_within(a: Vec, b: Vec, gap: F64) -> Bool {
  (a.x - b.x).abs() <= gap and (a.y - b.y).abs() <= gap
}

// Whichever way the two places are rounded, they end up close.
spec fn round_close(a: Vec, b: Vec) -> Bool {
  every first: Point {
    every second: Point {
      if first.is_rounded_from(a) and second.is_rounded_from(b) { are_close(first, second) }
    }
  }
}

proof fn core_is_close(band: Band, start: F64, end: F64) {
  require start.abs() <= 5e6 and end.abs() <= 5e6

  spec rim = F64(touch)
  spec inset = band.margin_share()
  claim round_close(band.at(start + rim, inset), band.at(start, 0.0))
  claim round_close(band.at(start + rim, 1.0 - inset), band.at(start, 1.0))
  claim round_close(band.at(end - rim, 1.0 - inset), band.at(end, 1.0))
  claim round_close(band.at(end - rim, inset), band.at(end, 0.0))

  corner_is_close(band, start + rim, inset, start, 0.0)
  corner_is_close(band, start + rim, 1.0 - inset, start, 1.0)
  corner_is_close(band, end - rim, 1.0 - inset, end, 1.0)
  corner_is_close(band, end - rim, inset, end, 0.0)
}

proof fn corner_is_close(band: Band, along: F64, share: F64, other_along: F64, other_share: F64) {
  require along.abs() <= 6e6 and other_along.abs() <= 6e6 and (along - other_along).abs() <= 2.001
  require 0.0 <= share <= 1.0 and 0.0 <= other_share <= 1.0
  require (band.lead * (share - other_share)).abs() <= 2.001
  require ((band.back - band.front) * (share - other_share)).abs() <= 2.001
  claim round_close(band.at(along, share), band.at(other_along, other_share))

  depth = band.back - band.front
  short_step_stays_close(
    band.ruler,
    Vec { x: along + band.lead * share, y: band.front + depth * share },
    Vec { x: other_along + band.lead * other_share, y: band.front + depth * other_share },
  )

  rounding_stays_close(band.at(along, share), band.at(other_along, other_share))
}

proof fn rounding_stays_close(a: Vec, b: Vec) {
  require are_within(a, b, 4.95)
  claim round_close(a, b)
}

// Each place is given as how far it is along the ruler, and how far across.
proof fn short_step_stays_close(ruler: Ruler, a: Vec, b: Vec) {
  require ruler.is_sound()
  require a.x.abs() <= 1e7 and a.y.abs() <= 1e7 and b.x.abs() <= 1e7 and b.y.abs() <= 1e7
  require (a.x - b.x).abs() <= 4.01 and (a.y - b.y).abs() <= 2.01
  claim are_within(ruler.at(a.x, across: a.y), ruler.at(b.x, across: b.y), 4.95)
}
