// The half inch that's allowed for rounding, which would otherwise cost a slanted lot its stalls.
// It's two rules. Spec functions and the tests' models spell out their own half inch, so that a
// slip here can't change them too.
import ./lengths { inch }

// What's no further than this into a shape, or over the edge, only touches it. So a shape is judged
// by its core, which lacks this much all round, and a line by what's this far to both sides of it.
pub const touch = inch / 2

// A length may miss its limit by this much. clearance.stet has the one place where two such limits
// differ over exactly half an inch.
pub const slack = inch / 2

// Floats could put what's exactly on a limit to either side of it. Adding this lets it off.
pub const float_error = 0.0001
