// A row is the readings of one sweep or one reference, ready to be summed over any range of
// channels.
import ./spectrum { Band, ChannelIndex, Tuning, max_channels }

pub const max_power = 0xffff_ffff

pub data Reading { power: u32, is_flagged: Bool }

// The sum of some clean readings, and how many they were.
pub data Total { sum: u64 = 0, count: u32 = 0 }

// What a reading adds to a sum, and to a count.
spec fn Reading.clean_power(self) -> Int {
  if @is_flagged { 0 } else { @power }
}

spec fn Reading.clean_count(self) -> Int {
  if @is_flagged { 0 } else { 1 }
}

pub spec fn power_of(readings: [Reading]) -> Int { readings.sum(reading => reading.clean_power()) }

pub spec fn count_of(readings: [Reading]) -> Int { readings.sum(reading => reading.clean_count()) }

pub type Row {
  pub readonly tuning: Tuning,
  pub readonly number: Size,  // Sweeps and references are numbered apart.
  pub readonly readings: List<Reading>,

  // Item i is the total of the first i channels. So a value costs one subtraction, however wide it
  // is, and students with different requests share the work too.
  cumulative: List<Total>,
}
  claim @readings.size == @tuning.band.channels and @cumulative.size == @readings.size + 1
  claim every i, total in @cumulative { is_total_of(total, @readings[..i]) }

pub spec fn is_total_of(total: Total, readings: [Reading]) -> Bool {
  total.sum == power_of(readings) and total.count == count_of(readings)
}

// The rows were all taken under this tuning, and none was skipped or repeated.
pub spec fn are_consecutive(rows: [Row], tuning: Tuning, first: Int) -> Bool {
  every i, row in rows { row.tuning == tuning and row.number == first + i }
}

// With at most 65,535 rows, this keeps a count under 2^32 and a sum under 2^64.
pub spec fn is_bounded(total: Total, rows: Int) -> Bool {
  total.count <= max_channels * rows and total.sum <= max_power * total.count
}

// The readings of the channels whose middles are from `low` up to but not including `high`.
pub spec fn Row.readings_between(self, low: Int, high: Int) -> [Reading] {
  centered_between(@tuning.band, @readings, low, high)
}

pub spec fn centered_between(band: Band, readings: [Reading], low: Int, high: Int) -> [Reading] {
  last = readings.last() else return []
  channel = readings.size - 1
  is_between = not band.is_centered_below(channel, low) and band.is_centered_below(channel, high)
  centered_between(band, readings[..channel], low, high) + if is_between { [last] } else { [] }
}

pub fn Row.new(tuning: Tuning, number: Size, take readings: List<Reading>) -> Row {
  require readings.size == tuning.band.channels
  claim result.tuning == tuning and result.number == number and result.readings == old readings

  var total = Total {}, cumulative: List<Total> = [Total {}]
  for reading in readings {
    if not reading.is_flagged {
      total.sum += reading.power
      total.count += 1
    }

    cumulative.push(total)
  }

  Row { tuning, number, readings, cumulative }
}

// Returns the total of the channels from `first` up to but not including `end`.
pub fn Row.total(self, first: ChannelIndex, end: ChannelIndex) -> Total {
  require first <= end <= @readings.size
  claim is_total_of(result, @readings[first..end])
  claim result.count <= max_channels and result.sum <= max_power * result.count

  Total {
    sum: @cumulative[end].sum - @cumulative[first].sum,
    count: @cumulative[end].count - @cumulative[first].count,
  }
}

// The channels between two frequencies have no gap among them.
pub proof fn channels_are_adjacent(
  band: Band,
  readings: [Reading],
  low: Int,
  high: Int,
  first: Int,
  end: Int,
) {
  require band.splits_at(first, low) and band.splits_at(end, high)
  require first <= end and readings.size <= band.channels
  claim centered_between(band, readings, low, high)
    == readings[min(first, readings.size)..min(end, readings.size)]

  if readings.size > 0 {
    channels_are_adjacent(band, readings[..readings.size - 1], low, high, first, end)
  }
}
