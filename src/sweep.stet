// One row of readings from the receiver, ready to be summed over any run of channels.
import ./spectrum { Band, ChannelIndex, Tuning, max_channels }

pub const max_power = 0xffff_ffff

pub data Reading { power: u32, is_flagged: Bool }

// The sum of some clean readings, and how many they were.
pub data Total { sum: u64 = 0, count: u32 = 0 }

// What a reading adds to a sum, and to a count.
pub spec fn Reading.clean_power(self) -> Int {
  if @is_flagged { 0 } else { @power }
}

pub spec fn Reading.clean_count(self) -> Int {
  if @is_flagged { 0 } else { 1 }
}

pub type Sweep {
  pub readonly tuning: Tuning,
  pub readonly number: Size,
  pub readonly readings: List<Reading>,

  // Item i is the total of the first i channels. So a value costs one subtraction, however wide it
  // is, and students with different requests share the work too.
  running: List<Total>,
}
  claim @readings.size == @tuning.band.channels and @running.size == @readings.size + 1
  claim every i, total in @running { is_total_of(total, @readings[..i]) }

pub spec fn is_total_of(total: Total, readings: [Reading]) -> Bool {
  total.sum == readings.sum(reading => reading.clean_power())
    and total.count == readings.sum(reading => reading.clean_count())
}

// The sweeps were all taken under this tuning, and none was skipped or repeated.
pub spec fn is_run(sweeps: [Sweep], tuning: Tuning, first: Int) -> Bool {
  every i, sweep in sweeps { sweep.tuning == tuning and sweep.number == first + i }
}

// With at most 65,535 sweeps, this keeps a count under 2^32 and a sum under 2^64.
pub spec fn is_bounded(total: Total, sweeps: Int) -> Bool {
  total.count <= max_channels * sweeps and total.sum <= max_power * total.count
}

// The readings of the channels whose middles are from `low` up to but not including `high`.
pub spec fn Sweep.readings_between(self, low: Int, high: Int) -> [Reading] {
  centered_between(@tuning.band, @readings, low, high)
}

pub spec fn centered_between(band: Band, readings: [Reading], low: Int, high: Int) -> [Reading] {
  last = readings.last() else return []
  channel = readings.size - 1
  is_between = not band.is_centered_below(channel, low) and band.is_centered_below(channel, high)
  centered_between(band, readings[..channel], low, high) + if is_between { [last] } else { [] }
}

pub fn Sweep.new(tuning: Tuning, number: Size, take readings: List<Reading>) -> Sweep {
  require readings.size == tuning.band.channels
  claim result.tuning == tuning and result.number == number and result.readings == old readings

  var total = Total {}, running: List<Total> = [Total {}]
  for reading in readings {
    if not reading.is_flagged {
      total.sum += reading.power
      total.count += 1
    }

    running.push(total)
  }

  Sweep { tuning, number, readings, running }
}

// Returns the total of the channels from `first` up to but not including `end`.
pub fn Sweep.total(self, first: ChannelIndex, end: ChannelIndex) -> Total {
  require first <= end <= @readings.size
  claim is_total_of(result, @readings[first..end])
  claim result.count <= max_channels and result.sum <= max_power * result.count

  Total {
    sum: @running[end].sum - @running[first].sum,
    count: @running[end].count - @running[first].count,
  }
}

// The channels between two frequencies are one unbroken run.
pub proof fn channels_are_a_run(
  band: Band,
  readings: [Reading],
  low: Int,
  high: Int,
  first: Int,
  end: Int,
) {
  require band.splits_at(first, low) and band.splits_at(end, high)
  require first <= end and readings.size <= band.channels
  claim centered_between(band, readings, low, high)
    == readings[min(first, readings.size)..min(end, readings.size)]

  if readings.size > 0 {
    channels_are_a_run(band, readings[..readings.size - 1], low, high, first, end)
  }
}
