// What a student can ask for.

// Radio ends at 3 THz.
pub type Hertz = Int where 0 <= it <= 3_000_000_000_000
pub type SweepCount = Int where 1 <= it <= 65_535

// Asks for the frequencies from `low` up to but not including `high`, as one value for each `width`
// of them, with `sweeps` sweeps combined in each slice.
pub data Request { low: Hertz, high: Hertz, width: Hertz, sweeps: SweepCount }
  where low < high and width > 0 and (high - low) % width == 0

// Returns none unless the range is a whole number of widths, and at least one.
pub fn Request.of(low: Hertz, high: Hertz, width: Hertz, sweeps: SweepCount) -> Request? {
  if low >= high or width == 0 or (high - low) % width != 0 { return none }
  Request { low, high, width, sweeps }
}
