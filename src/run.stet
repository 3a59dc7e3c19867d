// References with no sweep between them, added together as they arrive. So a long run takes no more
// memory than a short one, and can serve a request that comes after it.
import ./spectrum { ChannelIndex, Tuning }
import ./sweep { Sweep, Total }

// The most that a Comparison can have, and the most of a run that count.
pub const max_references = 65_535

pub type ReferenceCount = Int where 0 <= it <= max_references

// A reference has the same form as a sweep, so each is passed in as a Sweep with its own numbering.
pub type Run {
  pub readonly tuning: Tuning,
  pub readonly sweeps_before: Size,
  pub readonly first: Size,
  pub readonly next_reference: Size,
  pub readonly counted: ReferenceCount = 0,

  // Item i is the total of the first i channels, over all the references that count.
  running: List<Total>,
}

// The run is empty until its first reference is added.
pub fn Run.new(tuning: Tuning, first: Size, sweeps_before: Size) -> Run {
  running = List.filled(tuning.band.channels + 1, Total {})
  Run { tuning, sweeps_before, first, next_reference: first, running }
}

pub fn Run.add(edit self, reference: Sweep) {
  @next_reference += 1
  if @counted == max_references { return }

  for end, edit total in @running {
    part = reference.total(0, end)
    total.sum += part.sum
    total.count += part.count
  }

  @counted += 1
}

// Returns the total of the channels from `first` up to but not including `end`.
pub fn Run.total(self, first: ChannelIndex, end: ChannelIndex) -> Total {
  Total {
    sum: @running[end].sum - @running[first].sum,
    count: @running[end].count - @running[first].count,
  }
}
