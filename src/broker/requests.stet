// What students ask for, and which sums they share.
part of broker

// The student is told how the request stands. It shares sums that were under way for an identical
// one, if any have no sweep from before the student's Restart, and otherwise starts from the next.
spec fn Broker.has_subscribed(self, id: StudentId, request: Request, before: Broker) -> Bool {
  @students.get(id) is some(student)
    and student.series.request == request
    and student.is_told(@tuning)
    and if before.has_sums_for(request, student.restarted_at) {
      before.accumulators.has(student.series) and @has_same_sums(student.series, before)
    } else {
      if @accumulators.get(student.series) is some(accumulator) { accumulator.sweeps_added == 0 }
    }
}

spec fn Broker.has_sums_for(self, request: Request, earliest: Int) -> Bool {
  any series, accumulator in @accumulators {
    series.request == request and accumulator.first_sweep() >= earliest
  }
}

pub fn Broker.join(edit self, request: Request) -> StudentId fails Denial {
  claim fails == (old @students.size == @capacity)
  claim if fails { identical(self, old self) }
  claim if succeeds {
    not (old self).has_given(result.number) and not (old @students).has(result)
  }

  claim if succeeds {
    @has_subscribed(result, request, old self) and @disturbs_nobody_but(result, old self)
  }

  claim if succeeds { @students.get(result)?.restarted_at == 0 }

  @check_not_summing()
  if @students.size >= @capacity { fail Denial.full }
  id = StudentId { number: @next_id }
  @next_id += 1
  series = @series_for(request, restarted_at: 0)
  var student = Student { series }
  student.tell_status(@tuning)
  @students[id] = student
  start_accumulator(edit @accumulators, series, @tuning, @next_sweep)
  id
}

// Replaces the request of a student who has joined.
pub fn Broker.subscribe(edit self, id: StudentId, request: Request) {
  claim @has_subscribed(id, request, old self) and @disturbs_nobody_but(id, old self)

  // Repeating a request keeps its unfinished sums.
  claim if (old @students).get(id) is some(student) and student.series.request == request {
    @students.get(id)?.series == student.series and @has_same_sums(student.series, old self)
  }

  @check_not_summing()
  before = @students.get(id) else student_has_left()
  is_repeated = before.series.request == request
  series = if is_repeated { before.series } else { @series_for(request, before.restarted_at) }
  edit student = @students.get(id) else student_has_left()
  student.series = series
  student.tell_status(@tuning)
  start_accumulator(edit @accumulators, series, @tuning, @next_sweep)
  drop_unwanted(edit @accumulators, @students)
}

// The student moves to a series that begins with the next sweep. The old sums aren't emptied, since
// others may share them.
pub fn Broker.restart(edit self, id: StudentId) {
  claim @disturbs_nobody_but(id, old self)
  claim @students.get(id) is some(after)
    and after.is_told(@tuning)
    and after.restarted_at == @published.size
    and if @accumulators.get(after.series) is some(accumulator) { accumulator.sweeps_added == 0 }

  @check_not_summing()

  // If that series is under way already, it has just finished a slice.
  prove every series, accumulator in @accumulators {
    if series == Series.starting_at(series.request, @next_sweep) { accumulator.sweeps_added == 0 }
  } by {
    is_empty_when_in_phase(accumulator)
  }

  // Before a tuning's first sweep, a Restart leaves the student with the others.
  prove if @next_sweep == 0 {
    every _, other in @students {
      if other.series.request.coverage(@tuning) is :live {
        other.series == Series.starting_at(other.series.request, 0)
      }
    }
  }

  edit student = @students.get(id) else student_has_left()
  student.restarted_at = @next_sweep
  student.series = Series.starting_at(student.series.request, @next_sweep)
  student.tell_status(@tuning)
  start_accumulator(edit @accumulators, student.series, @tuning, @next_sweep)
  prove every _, other in @students {
    if other.series.request.coverage(@tuning) is :live { @accumulators.has(other.series) }
  }

  drop_unwanted(edit @accumulators, @students)
}

pub fn Broker.leave(edit self, id: StudentId) {
  claim not @students.has(id) and @disturbs_nobody_but(id, old self)

  @students.swap_remove(id)
  drop_unwanted(edit @accumulators, @students)
}

// Returns a series that's under way for an identical request, with no sweep from before
// `restarted_at`, or else a new one. It prefers that of whoever has gone longest without a Restart,
// so those who never restart stay together.
fn Broker.series_for(self, request: Request, restarted_at: Size) -> Series {
  proved require restarted_at <= @next_sweep and @in_hand is none
  claim result.request == request
  claim if @has_sums_for(request, restarted_at) {
    @accumulators.get(result) is some(accumulator) and accumulator.first_sweep() >= restarted_at
  } else {
    not @accumulators.has(result) and result == Series.starting_at(request, @next_sweep)
  }

  claim every _, twin in @students {
    if restarted_at == 0 and twin.restarted_at == 0 and twin.series.request == request {
      result == twin.series or request.coverage(@tuning) is not :live
    }
  }

  choices = @students.filter_map((_, twin) => {
    if twin.series.request != request { return none }
    first_sweep = (try @accumulators.get(twin.series)).first_sweep()
    if first_sweep >= restarted_at { (twin.restarted_at, first_sweep) } else { none }
  })

  (_, first_sweep) = choices.min() else return Series.starting_at(request, @next_sweep)
  Series.starting_at(request, first_sweep)
}

// Does nothing if the series has one already, or can't be served.
fn start_accumulator(
  edit accumulators: Map<Series, Accumulator>,
  series: Series,
  tuning: Tuning?,
  next_sweep: Size,
) {
  request = series.request
  if tuning is some(tuned) and request.coverage(tuned) is :live and not accumulators.has(series) {
    accumulators[series] = Accumulator.new(request, tuned, next_sweep)
  }
}

fn drop_unwanted(edit accumulators: Map<Series, Accumulator>, students: Map<StudentId, Student>) {
  claim every _, student in students {
    identical(accumulators.get(student.series), (old accumulators).get(student.series))
  }

  accumulators.retain((series, _) => students.any((_, student) => student.series == series))
}
