// Combines sweeps into slices, for one request under one tuning.
import ./matching { are_matched, have_right_ends, is_latest_run, right_ends_are_enough }
import ./row {
  Reading, Row, Total, are_consecutive, centered_between, channels_are_adjacent, count_of,
  is_bounded, is_total_of, power_of,
}
import ./run { ReferenceCount, Run, max_references, readings_in }
import ./spectrum { Band, ChannelIndex, Request, Tuning, max_channels }

// The sums of the `count` references that are numbered from `first`, with a total for each value.
pub type References {
  pub readonly first: Size = 0,
  pub readonly count: ReferenceCount = 0,
  pub readonly totals: List<Total>,
  pub readonly rows: ProofOnly<List<Row>> = proof_only([]),
}

// There are references just if the request asks for them. They're the ones that are named, all from
// this tuning, and their sums are exact.
spec fn are_summed(references: References?, request: Request, tuning: Tuning) -> Bool {
  (references is not none) == request.compares
    and if references is some(sums) { sums.are_exact_for(request, tuning) }
}

pub spec fn rows_of(references: References?) -> [Row] {
  if references is some(sums) { sums.rows } else { [] }
}

spec fn References.are_exact_for(self, request: Request, tuning: Tuning) -> Bool {
  @rows.size == @count
    and are_consecutive(@rows, tuning, @first)
    and (@count > 0 or @first == 0)
    and are_exact(@totals, request, @rows)
    and every total in @totals { is_bounded(total, @count) }
}

// Returns the sums of no references, or none if the request doesn't ask for any.
fn References.start(request: Request) -> References? {
  if not request.compares { return none }
  References { totals: List.filled(request.value_count(), Total {}) }
}

// A run is only taken if it follows on from the references so far. So none is taken twice, and once
// one has been left out, or cut short, so are all that come after it.
fn References.has_place_for(self, run: Run) -> Bool {
  @count == 0 or (run.first == @first + @count and @count + run.counted <= max_references)
}

// What a sweep that's matched with `run` does to the references: they gain the run if they have a
// place for it, and otherwise stay as they were.
pub spec fn takes_run_if_it_fits(before: References?, run: Run?, after: References?) -> Bool {
  if before is some(sums) and run is some(matched) and sums.has_place_for(matched) {
    after is some(now)
      and now.rows == sums.rows + matched.rows
      and now.count == sums.count + matched.counted
      and now.first == matched.first - sums.count
  } else {
    identical(after, before)
  }
}

fn References.add(edit self, run: Run, request: Request, edges: [ChannelIndex]) {
  proved require @are_exact_for(request, run.tuning) and run.counted > 0
  proved require edges.size == @totals.size + 1
  proved require every index in 0..@totals.size { edges[index] <= edges[index + 1] }
  proved require every index, edge in edges {
    run.tuning.band.splits_at(edge, request.boundary(index))
  }

  claim @are_exact_for(request, run.tuning)
  claim takes_run_if_it_fits(old self, run, self)

  if not @has_place_for(run) { return }
  add_run_to_totals(edit @totals, edges, run, @count)
  prove every index, total in @totals {
    is_total_of(total, readings_of_value(request, index, @rows + run.rows))
  } by {
    value_gains_its_channels(request, index, @rows, run.rows, edges[index], edges[index + 1])
  }

  if @count == 0 { @first = run.first }
  @count += run.counted
  @rows = proof_only(@rows + run.rows)
}

fn add_run_to_totals(edit totals: [Total], edges: [ChannelIndex], run: Run, count: ReferenceCount) {
  proved require edges.size == totals.size + 1 and count + run.counted <= max_references
  proved require every index in 0..totals.size {
    edges[index] <= edges[index + 1] <= run.tuning.band.channels
  }

  proved require every total in totals { is_bounded(total, count) }
  claim every total in totals { is_bounded(total, count + run.counted) }
  claim every index, total in totals {
    part = readings_in(run.rows, edges[index], edges[index + 1])
    total.sum == (old totals)[index].sum + power_of(part)
      and total.count == (old totals)[index].count + count_of(part)
  }

  for index, edit total in totals {
    part = run.total(edges[index], edges[index + 1])
    total.sum += part.sum
    total.count += part.count
  }
}

proof fn value_gains_its_channels(
  request: Request,
  index: Int,
  rows: [Row],
  more: [Row],
  first: Int,
  end: Int,
) {
  require first <= end and every row in more {
    row.tuning.band.splits_at(first, request.boundary(index))
      and row.tuning.band.splits_at(end, request.boundary(index + 1))
  }

  claim readings_of_value(request, index, rows + more)
    == readings_of_value(request, index, rows) + readings_in(more, first, end)

  if more.last() is some(last) {
    value_gains_its_channels(request, index, rows, more[..more.size - 1], first, end)
    channels_are_adjacent(
      last.tuning.band,
      last.readings,
      request.boundary(index),
      request.boundary(index + 1),
      first,
      end,
    )
  }
}

// A finished answer to a request, which is sent as a Comparison if it has `references`. Only this
// module can make one.
pub type Slice {
  pub readonly request: Request,
  pub readonly tuning: Tuning,
  pub readonly first_sweep: Size,
  pub readonly totals: List<Total>,
  pub readonly references: References?,
  pub readonly sweeps: ProofOnly<List<Row>>,
}
  claim @request.fits(@tuning.band) and @totals.size <= max_channels
  claim @sweeps.size == @request.sweeps and are_consecutive(@sweeps, @tuning, @first_sweep)
  claim are_exact(@totals, @request, @sweeps)
  claim @request.boundary(@totals.size) == @request.high  // None of the range is left off.
  claim are_summed(@references, @request, @tuning)

// There's a total for each width of the range, of just the clean readings that fall there.
spec fn are_exact(totals: [Total], request: Request, rows: [Row]) -> Bool {
  totals.size == request.value_count()
    and every index, total in totals { is_total_of(total, readings_of_value(request, index, rows)) }
}

spec fn readings_of_value(request: Request, index: Int, rows: [Row]) -> [Reading] {
  last = rows.last() else return []
  readings_of_value(request, index, rows[..rows.size - 1])
    + last.readings_between(request.boundary(index), request.boundary(index + 1))
}

pub type Accumulator {
  pub readonly request: Request,
  pub readonly tuning: Tuning,
  pub readonly next_sweep: Size,
  pub readonly sweeps_added: Size = 0,
  pub readonly sweeps: ProofOnly<List<Row>> = proof_only([]),
  pub readonly references: References?,

  // Value i is made of the channels from edges[i] up to edges[i + 1].
  edges: List<ChannelIndex>,
  totals: List<Total>,
}
  claim @request.fits(@tuning.band) and @totals.size <= max_channels
  claim @sweeps.size == @sweeps_added
    and @sweeps_added < @request.sweeps
    and @sweeps_added <= @next_sweep
  claim are_consecutive(@sweeps, @tuning, @first_sweep())
  claim are_exact(@totals, @request, @sweeps)
  claim are_summed(@references, @request, @tuning)
  claim if @sweeps_added == 0 { rows_of(@references).size == 0 }
  claim every total in @totals { is_bounded(total, @sweeps_added) }
  claim @edges.size == @totals.size + 1
  claim every index in 0..@totals.size { @edges[index] <= @edges[index + 1] }
  claim every index, edge in @edges { @tuning.band.splits_at(edge, @request.boundary(index)) }

// Where the slice that's under way begins.
pub fn Accumulator.first_sweep(self) -> Size { @next_sweep - @sweeps_added }

// This is the same for each of its slices.
pub spec fn Accumulator.phase(self) -> Int {
  opaque
  @first_sweep() % @request.sweeps
}

pub proof fn is_empty_when_in_phase(accumulator: Accumulator) {
  claim if accumulator.phase() == accumulator.next_sweep % accumulator.request.sweeps {
    accumulator.sweeps_added == 0
  }
}

pub spec fn Accumulator.has_kept_up(self, positions: [Size]) -> Bool {
  if @references is some(sums) {
    have_right_ends(sums.first, sums.count, positions, @first_sweep(), @next_sweep)
  }
}

pub spec fn Slice.has_matched_references(self, positions: [Size]) -> Bool {
  if @references is some(sums) {
    are_matched(sums.first, sums.count, positions, @first_sweep, @first_sweep + @request.sweeps)
  }
}

pub fn Accumulator.new(request: Request, tuning: Tuning, next_sweep: Size) -> Accumulator {
  proved require request.fits(tuning.band)
  claim result.request == request and result.tuning == tuning
  claim result.next_sweep == next_sweep and result.sweeps_added == 0
  claim result.phase() == next_sweep % request.sweeps

  count = request.value_count()
  edges = List.filled_by(
    count + 1,
    index => tuning.band.channels_below(request.low + index * request.width),
  )
  references = References.start(request)
  Accumulator {
    request,
    tuning,
    next_sweep,
    references,
    edges,
    totals: List.filled(count, Total {}),
  }
}

// Returns a slice if this sweep completes one, and then starts on the next. `run` is the one that
// the sweep is matched with.
pub fn Accumulator.add(
  edit self,
  sweep: Row,
  run: Run?,
  positions: ProofOnly<List<Size>>,
) -> Slice? {
  proved require sweep.tuning == @tuning and sweep.number == @next_sweep
  proved require if run is some(matched) { matched.tuning == @tuning }
  proved require is_latest_run(run, positions, @next_sweep) and @has_kept_up(positions)
  claim @has_kept_up(positions)
    and if result is some(slice) { slice.has_matched_references(positions) }
  claim @request == old @request and @tuning == old @tuning and @next_sweep == sweep.number + 1
  claim @phase() == (old self).phase()
  claim (result is not none) == (old @sweeps_added + 1 == @request.sweeps)
  claim if result is some(slice) {
    slice.request == @request
      and slice.tuning == @tuning
      and slice.sweeps == old @sweeps + [sweep]
      and @sweeps_added == 0
  } else {
    @sweeps == old @sweeps + [sweep]
  }

  claim takes_run_if_it_fits(
    old @references,
    run,
    if result is some(slice) { slice.references } else { @references },
  )

  spec first_sweep = @first_sweep()
  add_to_totals(edit @totals, @edges, sweep, @sweeps_added)
  prove every index, total in @totals {
    is_total_of(total, readings_of_value(@request, index, @sweeps + [sweep]))
  } by {
    channels_are_adjacent(
      @tuning.band,
      sweep.readings,
      @request.boundary(index),
      @request.boundary(index + 1),
      @edges[index],
      @edges[index + 1],
    )
  }

  if edit @references is some(references) and run is some(matched) {
    references.add(matched, @request, @edges)
  }

  @sweeps = proof_only(@sweeps + [sweep])
  @sweeps_added += 1
  @next_sweep += 1
  prove @has_kept_up(positions)
  if @sweeps_added < @request.sweeps { return none }

  if @references is some(sums) {
    proof right_ends_are_enough(sums.first, sums.count, positions, first_sweep, @next_sweep)
  }

  slice = Slice {
    request: @request,
    tuning: @tuning,
    first_sweep: @next_sweep - @request.sweeps,  // Kept from above, it would slow the summing.
    totals: replace(edit @totals, List.filled(@totals.size, Total {})),
    references: replace(edit @references, References.start(@request)),
    sweeps: @sweeps,
  }

  @sweeps = proof_only([])
  @sweeps_added = 0
  slice
}

fn add_to_totals(edit totals: [Total], edges: [ChannelIndex], sweep: Row, sweeps_added: Size) {
  proved require edges.size == totals.size + 1 and sweeps_added < 65_535
  proved require every index in 0..totals.size {
    edges[index] <= edges[index + 1] <= sweep.readings.size
  }

  proved require every total in totals { is_bounded(total, sweeps_added) }
  claim every total in totals { is_bounded(total, sweeps_added + 1) }
  claim every index, total in totals {
    part = sweep.readings[edges[index]..edges[index + 1]]
    total.sum == (old totals)[index].sum + power_of(part)
      and total.count == (old totals)[index].count + count_of(part)
  }

  for index, edit total in totals {
    part = sweep.total(edges[index], edges[index + 1])
    total.sum += part.sum
    total.count += part.count
  }
}

// However loud the interference was, it makes no difference to a slice.
pub proof fn interference_changes_nothing(a: Slice, b: Slice) {
  require a.request == b.request and a.tuning == b.tuning
  require every i, sweep in a.sweeps {
    differ_only_where_flagged(sweep.readings, b.sweeps[i].readings)
  }

  claim a.totals == b.totals

  prove every index in 0..a.totals.size { a.totals[index] == b.totals[index] } by {
    values_ignore_interference(a.request, index, a.sweeps, b.sweeps)
  }
}

spec fn differ_only_where_flagged(a: [Reading], b: [Reading]) -> Bool {
  a.size == b.size
    and every i, reading in a { reading == b[i] or (reading.is_flagged and b[i].is_flagged) }
}

spec fn have_same_total(a: [Reading], b: [Reading]) -> Bool {
  power_of(a) == power_of(b) and count_of(a) == count_of(b)
}

proof fn values_ignore_interference(request: Request, index: Int, a: [Row], b: [Row]) {
  require a.size == b.size
  require every i, sweep in a {
    sweep.tuning == b[i].tuning and differ_only_where_flagged(sweep.readings, b[i].readings)
  }

  claim have_same_total(readings_of_value(request, index, a), readings_of_value(request, index, b))

  if a.size > 0 {
    last = a.size - 1
    values_ignore_interference(request, index, a[..last], b[..last])
    channels_ignore_interference(
      a[last].tuning.band,
      a[last].readings,
      b[last].readings,
      request.boundary(index),
      request.boundary(index + 1),
    )
  }
}

proof fn channels_ignore_interference(band: Band, a: [Reading], b: [Reading], low: Int, high: Int) {
  require differ_only_where_flagged(a, b)
  claim have_same_total(centered_between(band, a, low, high), centered_between(band, b, low, high))

  if a.size > 0 {
    channels_ignore_interference(band, a[..a.size - 1], b[..b.size - 1], low, high)
  }
}
