// What the receiver is tuned to, what a student can ask for, and whether the two fit.

pub const max_channels = 65_536

// Radio ends at 3 THz.
pub type Hertz = Int where 0 <= it <= 3_000_000_000_000
pub type ChannelCount = Int where 1 <= it <= max_channels
pub type ChannelIndex = Int where 0 <= it <= max_channels
pub type SweepCount = Int where 1 <= it <= 65_535

// The frequencies from `low` up to but not including `high`, divided into equal channels. A channel
// needn't be a whole number of hertz wide.
pub data Band { low: Hertz, high: Hertz, channels: ChannelCount } where low < high

pub fn Band.of(low: Hertz, high: Hertz, channels: ChannelCount) -> Band? {
  if low < high { Band { low, high, channels } } else { none }
}

// A channel's middle is at low + (channel + 1/2) * (high - low) / channels. This compares it
// without dividing, so nothing is rounded.
pub spec fn Band.is_centered_below(self, channel: Int, frequency: Int) -> Bool {
  (2 * channel + 1) * (@high - @low) < 2 * @channels * (frequency - @low)
}

// The channels before `edge` are just those whose middles are below `frequency`.
pub spec fn Band.splits_at(self, edge: Int, frequency: Int) -> Bool {
  0 <= edge <= @channels
    and every channel in 0..@channels { (channel < edge) == @is_centered_below(channel, frequency) }
}

// Returns how many channels have their middles below `frequency`.
pub fn Band.channels_below(self, frequency: Hertz) -> ChannelIndex {
  require @low <= frequency <= @high
  claim @splits_at(result, frequency)

  span = @high - @low
  (2 * @channels * (frequency - @low) + span - 1) / (2 * span)
}

// Each retuning gets a new number, even to the same band, since the gain or the aim may have
// changed.
pub data Tuning { number: Size, band: Band }

// Asks for the frequencies from `low` up to but not including `high`, as one value for each `width`
// of them, with `sweeps` sweeps combined in each slice.
pub data Request {
  low: Hertz,
  high: Hertz,
  width: Hertz,
  sweeps: SweepCount,
  compares: Bool = false,  // It came as a Compare, so its slices have references too.
} where low < high and width > 0 and (high - low) % width == 0

// Returns none unless the range is a whole number of widths, and at least one.
pub fn Request.of(
  low: Hertz,
  high: Hertz,
  width: Hertz,
  sweeps: SweepCount,
  compares: Bool,
) -> Request? {
  if low >= high or width == 0 or (high - low) % width != 0 { return none }
  Request { low, high, width, sweeps, compares }
}

pub fn Request.value_count(self) -> Int { (@high - @low) / @width }

// Where value `index` begins, and the one before it ends.
pub spec fn Request.boundary(self, index: Int) -> Int { @low + index * @width }

// Whether a request can be served, or else why not.
pub type Coverage = off_air | live | outside | too_fine

pub spec fn Request.fits(self, band: Band) -> Bool {
  band.low <= @low and @high <= band.high and @width * band.channels >= band.high - band.low
}

pub fn Request.coverage(self, tuning: Tuning?) -> Coverage {
  // A student is told "outside" exactly when some of the range isn't being received.
  claim if tuning is some(tuned) {
    (result == :outside) == not (tuned.band.low <= @low and @high <= tuned.band.high)
  }

  // It's served whenever it's inside the band, and no finer than the band's channels.
  claim (result == :live) == (tuning is some(tuned) and @fits(tuned.band))

  Tuning { band, .. } = tuning else return :off_air
  if @low < band.low or @high > band.high { return :outside }
  if @width * band.channels < band.high - band.low { return :too_fine }
  :live
}
