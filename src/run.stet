// References with no sweep between them, added together as they arrive. So a long run takes no more
// memory than a short one, and can serve a request that comes after it.
import ./row {
  Reading, Row, Total, are_consecutive, count_of, is_bounded, is_total_of, max_power, power_of,
}
import ./spectrum { ChannelIndex, Tuning }

// The most that a Comparison can have, and the most of a run that count.
pub const max_references = 65_535

pub type ReferenceCount = Int where 0 <= it <= max_references

pub type Run {
  pub readonly tuning: Tuning,
  pub readonly sweeps_before: Size,
  pub readonly first: Size,
  pub readonly next_reference: Size,
  pub readonly counted: ReferenceCount = 0,
  pub readonly rows: ProofOnly<List<Row>> = proof_only([]),  // the references that count

  // Item i is the total of the first i channels, over all the references that count.
  cumulative: List<Total>,
}
  claim @counted == min(@next_reference - @first, 65_535)
  claim @rows.size == @counted and are_consecutive(@rows, @tuning, @first)
  claim @cumulative.size == @tuning.band.channels + 1
  claim every end, total in @cumulative { is_total_of(total, readings_in(@rows, 0, end)) }
  claim every total in @cumulative { is_bounded(total, @counted) }

// Every row's readings of the channels from `first` up to but not including `end`.
pub spec fn readings_in(rows: [Row], first: Int, end: Int) -> [Reading] {
  last = rows.last() else return []
  readings_in(rows[..rows.size - 1], first, end) + (last.readings.slice(first, end) else [])
}

// The run is empty until its first reference is added.
pub fn Run.new(tuning: Tuning, first: Size, sweeps_before: Size) -> Run {
  claim result.tuning == tuning and result.sweeps_before == sweeps_before
  claim result.first == first and result.next_reference == first

  cumulative = List.filled(tuning.band.channels + 1, Total {})
  Run { tuning, sweeps_before, first, next_reference: first, cumulative }
}

pub fn Run.add(edit self, reference: Row) {
  proved require reference.tuning == @tuning and reference.number == @next_reference
  claim @tuning == old @tuning and @sweeps_before == old @sweeps_before and @first == old @first
  claim @next_reference == reference.number + 1
  claim @rows == if old @counted < 65_535 { old @rows + [reference] } else { old @rows }

  @next_reference += 1
  if @counted == max_references { return }

  for end, edit total in @cumulative {
    part = reference.total(0, end)
    total.sum += part.sum
    total.count += part.count
  }

  @rows = proof_only(@rows + [reference])
  @counted += 1
}

// Returns the total of the channels from `first` up to but not including `end`.
pub fn Run.total(self, first: ChannelIndex, end: ChannelIndex) -> Total {
  proved require first <= end <= @tuning.band.channels
  claim is_total_of(result, readings_in(@rows, first, end)) and is_bounded(result, @counted)

  proof totals_split(@rows, first, end)
  Total {
    sum: @cumulative[end].sum - @cumulative[first].sum,
    count: @cumulative[end].count - @cumulative[first].count,
  }
}

proof fn totals_split(rows: [Row], first: Int, end: Int) {
  require 0 <= first <= end and every row in rows { end <= row.readings.size }

  spec whole = readings_in(rows, 0, end)
  spec below = readings_in(rows, 0, first)
  spec part = readings_in(rows, first, end)
  claim power_of(whole) == power_of(below) + power_of(part)
  claim count_of(whole) == count_of(below) + count_of(part)
  claim 0 <= power_of(part) <= max_power * count_of(part)

  if rows.size > 0 { totals_split(rows[..rows.size - 1], first, end) }
}
