// What the 2010 ADA Standards ask of a parking lot, in sections 208.2 and 502.
import ./dimensions { Dimensions }
import ./lengths { foot }

pub fn stalls_required(total: Size) -> Int {
  claim 0 <= result <= total
  claim result * 100 >= total

  match total {
    0..=100 => total.ceil_div(25)
    101..=200 => 2 + total.ceil_div(50)
    201..=500 => 4 + total.ceil_div(100)
    501..=1000 => total.ceil_div(50)
    else => 10 + total.ceil_div(100)
  }
}

pub fn vans_required(total: Size) -> Int { stalls_required(total).ceil_div(6) }

// A van stall may be as narrow as a car's if its side space is 8 feet wide.
pub fn is_wide_enough(sizes: Dimensions) -> Bool {
  least_van = if sizes.side_space >= 8 * foot { 8 * foot } else { 11 * foot }
  sizes.accessible_width >= 8 * foot
    and sizes.side_space >= 5 * foot
    and sizes.van_width >= least_van
}
