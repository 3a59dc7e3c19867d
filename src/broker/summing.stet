// Adds the sweep in hand to the sums, a turn at a time, and queues the slices that it completes.
part of broker

// How many values to sum in one turn.
pub type TurnSize = Int where it > 0

pub fn Broker.is_summing(self) -> Bool { @in_hand is not none }

// Whatever comes after a sweep has to find it in everyone's sums.
fn Broker.check_not_summing(self) {
  claim @in_hand is none

  if @in_hand is not none {
    panic("a session waits until the sweep in hand has been added")
  }
}

// This allows a turn for each set of sums that lacks the sweep, and one to find that none does.
spec fn Broker.max_turns_left(self) -> Int {
  if @in_hand is some(sweep) { 1 + count_lacking(@accumulators, sweep) } else { 0 }
}

spec fn count_lacking(accumulators: Map<Series, Accumulator>, sweep: Row) -> Int {
  accumulators.count((_, accumulator) => accumulator.next_sweep == sweep.number)
}

// The series has been given a sweep since `before`.
spec fn Broker.has_advanced(self, series: Series, before: Broker) -> Bool {
  @accumulators.get(series)?.next_sweep != before.accumulators.get(series)?.next_sweep
}

// The next sweep that this series is given will complete a slice.
spec fn Broker.is_due(self, series: Series) -> Bool {
  series.request.coverage(@tuning) is :live
    and @accumulators.get(series) is some(accumulator)
    and accumulator.sweeps_added + 1 == series.request.sweeps
}

// The slice is made of the latest sweeps that were published, as many as its request asks for.
spec fn Broker.is_latest(self, slice: Slice) -> Bool {
  @tuning == slice.tuning
    and slice.first_sweep + slice.request.sweeps == @published.size
    and were_published(slice.sweeps, @published)
    and were_published(rows_of(slice.references), @referenced)
    and slice.has_matched_references(@positions)
}

// Adds the sweep in hand to more of the sums, and stops once those have `max_values` values.
pub fn Broker.sum_more(edit self, max_values: TurnSize) {
  claim @tuning == old @tuning

  // Each turn makes progress, so the turns come to an end.
  claim if (old self).is_summing() { 0 <= @max_turns_left() < (old self).max_turns_left() }

  // No sweep is left out of anyone's sums, or used in two of their slices.
  claim every series, before in old @accumulators {
    @accumulators.get(series) is some(after)
      and if @has_advanced(series, old self) {
        after.next_sweep == before.next_sweep + 1
          and after.sweeps_added
            == if (old self).is_due(series) { 0 } else { before.sweeps_added + 1 }
      } else {
        identical(after, before)
      }
  }

  // A student gets a slice just when one is due, so never for a range that isn't served.
  claim every student_id, before in old @students {
    @students.get(student_id) is some(after)
      and if (old self).is_due(before.series) and @has_advanced(before.series, old self) {
        after.has_one_more_slice(before)
          and after.outbox.messages.last() is some(:slice(slice))
          and @is_latest(slice.value)
          and slice.first_sweep >= before.restarted_at
      } else {
        after == before
      }
  }

  sweep = @in_hand else return
  finished = add_sweep(edit @accumulators, sweep, @latest_run, @positions, max_values)

  // These two steps keep the proof about students quick and steady.
  prove every _, slice in finished { @is_latest(slice.value) }
  prove every _, student in @students {
    finished.has(student.series)
      == ((old self).is_due(student.series) and @has_advanced(student.series, old self))
  }

  deliver(edit @students, finished)
  if @accumulators.all((_, accumulator) => accumulator.next_sweep == @next_sweep) {
    @in_hand = none
  }
}

// Adds the sweep to some of the accumulators that lack it, and returns the slices that it
// completes.
fn add_sweep(
  edit accumulators: Map<Series, Accumulator>,
  sweep: Row,
  run: Run?,
  positions: ProofOnly<List<Size>>,
  max_values: TurnSize,
) -> Map<Series, Frozen<Slice>> {
  proved require are_in_step(accumulators, sweep.tuning, sweep.number + 1, sweep)
  proved require if run is some(matched) { matched.tuning == sweep.tuning }
  proved require is_latest_run(run, positions, sweep.number)
  proved require every _, accumulator in accumulators { accumulator.has_kept_up(positions) }
  claim every _, accumulator in accumulators { accumulator.has_kept_up(positions) }
  claim every _, slice in result { slice.has_matched_references(positions) }
  claim are_in_step(accumulators, sweep.tuning, sweep.number + 1, sweep)
  claim count_lacking(accumulators, sweep) <= max(count_lacking(old accumulators, sweep) - 1, 0)
  claim every series: Series { accumulators.has(series) == (old accumulators).has(series) }
  claim every series, slice in result {
    slice.request == series.request and (old accumulators).has(series)
  }

  claim every series, before in old accumulators {
    accumulators.get(series) is some(after)
      and if after.next_sweep == before.next_sweep {
        identical(after, before) and not result.has(series)
      } else {
        before.next_sweep == sweep.number
          and result.has(series) == (before.sweeps_added + 1 == series.request.sweeps)
          and if result.get(series) is some(slice) {
            slice.sweeps == before.sweeps + [sweep]
              and takes_run_if_it_fits(before.references, run, slice.references)
              and after.sweeps_added == 0
          } else {
            after.sweeps == before.sweeps + [sweep]
              and takes_run_if_it_fits(before.references, run, after.references)
          }
      }
  }

  var finished = Map<Series, Frozen<Slice>>(), values_left: Int = max_values
  for series, edit accumulator in accumulators {
    invariant count_lacking(accumulators, sweep) + Int(values_left < max_values)
      <= count_lacking(old accumulators, sweep)
    invariant values_left < max_values
      or every other, sums in accumulators { _rest.has(other) or sums.next_sweep != sweep.number }

    if values_left <= 0 or accumulator.next_sweep != sweep.number { continue }
    values_left -= series.request.value_count()
    if accumulator.add(sweep, run, positions) is some(slice) { finished[series] = Frozen.of(slice) }
  }

  finished
}

fn deliver(edit students: Map<StudentId, Student>, finished: Map<Series, Frozen<Slice>>) {
  proved require every series, slice in finished { slice.request == series.request }
  claim students.size == (old students).size
  claim every id: StudentId { students.get(id)?.series == (old students).get(id)?.series }
  claim every id: StudentId {
    students.get(id)?.restarted_at == (old students).get(id)?.restarted_at
  }

  claim every id, before in old students {
    students.get(id) is some(after)
      and if finished.get(before.series) is some(slice) {
        after.has_one_more_slice(before) and after.outbox.messages.last() == :slice(slice)
      } else {
        after == before
      }
  }

  for _, edit student in students {
    if finished.get(student.series) is some(slice) { student.outbox.add(:slice(slice)) }
  }
}
