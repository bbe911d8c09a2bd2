// How strong a signal is when it reaches the telescope.
import math { pi }

// A level is in dBW/m2, and a loss is in dB. Both are whole tenths, so they compare exactly.
pub type Decibels = Decimal(1)
pub type Loss = Decibels where it >= 0, "can't be negative"

// Floats put a level off by far less than this many decibels. Without it, a level that's just above
// a tenth could be rounded down, and then dropped as too weak.
const rounding_margin = 1e-10

// The power is spread over a sphere, and the level is rounded up to a tenth.
pub fn at_distance(power_dbw: F64, meters_away: Int) -> Decibels {
  meters = F64(max(meters_away, 1))
  level = power_dbw - 10.0 * (4.0 * pi * meters * meters).log10()
  tenths = (10.0 * (level + rounding_margin)).ceil().to_int() else panic("a power is in range")
  Decibels.units(tenths)
}
