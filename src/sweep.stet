// One row of readings from the receiver, ready to be summed over any run of channels.
import ./spectrum { ChannelIndex, Tuning, max_channels }

pub const max_power = 0xffff_ffff

pub data Reading { power: u32, is_flagged: Bool }

// The sum of some clean readings, and how many they were.
pub data Total { sum: u64 = 0, count: u32 = 0 }

// What a reading adds to a sum, and to a count.
pub spec fn Reading.clean_power(self) -> Int {
  if @is_flagged { 0 } else { @power }
}

pub spec fn Reading.clean_count(self) -> Int {
  if @is_flagged { 0 } else { 1 }
}

pub type Sweep {
  pub readonly tuning: Tuning,
  pub readonly number: Size,
  pub readonly readings: List<Reading>,

  // Item i is the total of the first i channels. So a value costs one subtraction, however wide it
  // is, and students with different requests share the work too.
  running: List<Total>,
}
  claim @readings.size == @tuning.band.channels and @running.size == @readings.size + 1
  claim every i, total in @running { is_total_of(total, @readings[..i]) }

pub spec fn is_total_of(total: Total, readings: [Reading]) -> Bool {
  total.sum == readings.sum(reading => reading.clean_power())
    and total.count == readings.sum(reading => reading.clean_count())
}

pub fn Sweep.new(tuning: Tuning, number: Size, take readings: List<Reading>) -> Sweep {
  require readings.size == tuning.band.channels
  claim result.tuning == tuning and result.number == number and result.readings == old readings

  var total = Total {}, running: List<Total> = [Total {}]
  for reading in readings {
    if not reading.is_flagged {
      total.sum += reading.power
      total.count += 1
    }

    running.push(total)
  }

  Sweep { tuning, number, readings, running }
}

// Returns the total of the channels from `first` up to but not including `end`.
pub fn Sweep.total(self, first: ChannelIndex, end: ChannelIndex) -> Total {
  require first <= end <= @readings.size
  claim is_total_of(result, @readings[first..end])
  claim result.count <= max_channels and result.sum <= max_power * result.count

  Total {
    sum: @running[end].sum - @running[first].sum,
    count: @running[end].count - @running[first].count,
  }
}
