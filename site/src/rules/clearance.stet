// How much room a car needs.
import ./leeway { float_error, slack }
import ./lengths { foot }

// A car needs a strip this wide, down the middle of an aisle, to be clear of solid obstacles. Nor
// can it pass a gate, a neck or a pinch that's any narrower.
pub const car_width = 7 * foot

// That's 6' 11½". A neck of exactly this width is closed.
pub const widest_neck = F64(car_width - slack)

// A pinch of exactly 6' 11½" is open, unlike a neck. Only one that's narrower than this is closed.
pub const pinch_limit = F64(car_width - slack) - float_error
