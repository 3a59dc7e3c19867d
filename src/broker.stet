// The state that all connections share, and its rules. It's edited in place and not through
// shared_state, whose drafts would copy every set of sums at every sweep.
import ./accumulator { Accumulator, Slice, takes_run_if_it_fits, is_empty_when_in_phase, rows_of }
import ./matching { is_latest_run }
import ./outbox { Outbox, Status }
import ./run { Run }
import ./spectrum { Band, Request, Tuning }
import ./row as sweep { Reading, Row }

part broker/student, broker/summing, broker/receiver

pub const max_students = 100

// How many students this machine has room for.
pub type Capacity = Int where 1 <= it <= max_students

// Each of these stands for one connection, and is never given to another.
pub type ReceiverId { number: Size }
pub type StudentId { number: Size }

pub type Denial = full | replaced | wrong_row

pub type Broker {
  capacity: Capacity,
  next_id: Size = 0,
  receiver: ReceiverId? = none,
  tunings_so_far: Size = 0,
  tuning: Tuning? = none,
  next_sweep: Size = 0,     // counted from the start of the tuning
  latest_run: Run? = none,  // what the next sweep will be matched with
  in_hand: Row? = none,     // the latest sweep, until it has been added to everyone's sums
  students: Map<StudentId, Student> = Map(),

  // The readings that `publish` has accepted under this tuning, in order.
  published: ProofOnly<List<List<Reading>>> = proof_only([]),

  // The same for `add_reference`, and how many sweeps came before each.
  referenced: ProofOnly<List<List<Reading>>> = proof_only([]),
  positions: ProofOnly<List<Size>> = proof_only([]),

  // Students who are on the same series share one of these.
  accumulators: Map<Series, Accumulator> = Map(),
}
  claim @students.size <= @capacity

  // Nothing that was summed under an earlier tuning is kept, and no accumulator has missed a sweep.
  claim are_in_step(@accumulators, @tuning, @next_sweep, @in_hand)
  claim if @in_hand is some(sweep) {
    @tuning == sweep.tuning
      and sweep.number + 1 == @next_sweep
      and @published.get(sweep.number) == sweep.readings
      and is_latest_run(@latest_run, @positions, sweep.number)
  }

  // All unfinished sums are of sweeps that were published, and only `publish` adds to those.
  claim @published.size == @next_sweep
  claim every _, accumulator in @accumulators { were_published(accumulator.sweeps, @published) }
  claim every method except [publish] {
    @published == if @tuning == old @tuning { old @published } else { [] }
  }

  // So it is with references, which only `add_reference` adds to.
  claim @referenced.size == @positions.size and is_latest_run(@latest_run, @positions, @next_sweep)
  claim every _, accumulator in @accumulators { accumulator.has_kept_up(@positions) }
  claim if @latest_run is some(run) {
    @tuning == run.tuning and were_published(run.rows, @referenced)
  }

  claim every _, accumulator in @accumulators {
    were_published(rows_of(accumulator.references), @referenced)
  }
  claim every method except [add_reference] {
    @referenced == (if @tuning == old @tuning { old @referenced } else { [] })
      and @positions == if @tuning == old @tuning { old @positions } else { [] }
  }

  // Everyone who can be served has sums under way.
  claim every _, student in @students {
    if student.series.request.coverage(@tuning) is :live { @accumulators.has(student.series) }
  }

  // Nobody's sums have a sweep from before their latest Restart.
  claim every _, student in @students {
    student.restarted_at <= @next_sweep
      and if @accumulators.get(student.series) is some(accumulator) {
        student.restarted_at <= accumulator.first_sweep()
      }
  }

  // A Restart is remembered through any change of request, for as long as the tuning stands.
  claim every method except [restart, leave] {
    if @tuning == old @tuning {
      every id, student in old @students { @students.get(id)?.restarted_at == student.restarted_at }
    }
  }

  // Those who haven't restarted under this tuning have one set of sums for each request.
  claim every _, a in @students {
    every _, b in @students {
      if a.restarted_at == 0 and b.restarted_at == 0 and a.series.request == b.series.request {
        a.series == b.series or a.series.request.coverage(@tuning) is not :live
      }
    }
  }

  // No sums are kept that nobody wants.
  claim every series, _ in @accumulators { is_wanted(series, @students) }

  claim if @tuning is some(tuning) { tuning.number <= @tunings_so_far }

  // The dish is only on the air while it has a receiver.
  claim if @receiver is some(id) { @has_given(id.number) } else { @tuning is none }
  claim every id, _ in @students { @has_given(id.number) }

  // An id that has been given stays given, and a receiver that's out is out for good.
  claim every method { @next_id >= old @next_id and @capacity == old @capacity }
  claim every method {
    every id: ReceiverId {
      if (old self).has_dismissed(id) { @has_dismissed(id) }
    }
  }

  // Nothing that happens between two turns puts off the end of a sweep.
  claim every method except [publish] { @max_turns_left() <= (old self).max_turns_left() }

  // Nothing else removes a student, or adds to or takes from the slices that they're owed.
  claim every method except [sum_more, take_outbox, leave] {
    keeps_slices(old @students, @students)
  }

  // Only a student can change their request, so it stands through every retuning.
  claim every method except [subscribe, leave] { keeps_requests(old @students, @students) }

  // However the tuning changes, every student is told, and no tuning's number is used again.
  claim every method {
    if @tuning != old @tuning {
      every _, student in @students { student.is_told(@tuning) }
    }
  }

  claim every method { @tunings_so_far >= old @tunings_so_far }
  claim every pub method {
    if @tuning is some(tuning) and @tuning != old @tuning { tuning.number > old @tunings_so_far }
  }

spec fn Broker.has_given(self, number: Int) -> Bool { number < @next_id }

spec fn Broker.has_dismissed(self, id: ReceiverId) -> Bool {
  @has_given(id.number) and @receiver != id
}

spec fn were_published(rows: [Row], published: [List<Reading>]) -> Bool {
  every row in rows { published.get(row.number) == row.readings }
}

spec fn keeps_slices(before: Map<StudentId, Student>, after: Map<StudentId, Student>) -> Bool {
  every id, student in before {
    after.get(id) is some(now) and now.outbox.slices_owed() == student.outbox.slices_owed()
  }
}

spec fn keeps_requests(before: Map<StudentId, Student>, after: Map<StudentId, Student>) -> Bool {
  every id, student in before { after.get(id)?.series.request == student.series.request }
}

spec fn is_wanted(series: Series, students: Map<StudentId, Student>) -> Bool {
  any _, student in students { student.series == series }
}

// Each accumulator is ready for the next sweep, or else for the one in hand.
spec fn are_in_step(
  accumulators: Map<Series, Accumulator>,
  tuning: Tuning?,
  next_sweep: Int,
  in_hand: Row?,
) -> Bool {
  every series, accumulator in accumulators {
    accumulator.request == series.request
      and accumulator.phase() == series.phase
      and tuning == accumulator.tuning
      and (accumulator.next_sweep == next_sweep or in_hand?.number == accumulator.next_sweep)
  }
}

pub fn Broker.new(capacity: Capacity) -> Broker {
  claim result.capacity == capacity and result.students.size == 0 and result.receiver is none

  Broker { capacity }
}

// Does nothing if the series has one already, or can't be served.
fn start_accumulator(
  edit accumulators: Map<Series, Accumulator>,
  series: Series,
  tuning: Tuning?,
  next_sweep: Size,
) {
  request = series.request
  if tuning is some(tuned) and request.coverage(tuned) is :live and not accumulators.has(series) {
    accumulators[series] = Accumulator.new(request, tuned, next_sweep)
  }
}

// The feed is as it was, and so are everyone else's request, waiting messages and unfinished sums.
spec fn Broker.disturbs_nobody_but(self, id: StudentId, before: Broker) -> Bool {
  identical(self, Broker {
    ..before,
    next_id: @next_id,
    students: @students,
    accumulators: @accumulators,
  })
    and every other: StudentId {
      other == id or identical(@students.get(other), before.students.get(other))
    }
    and every other, student in before.students {
      other == id or @has_same_sums(student.series, before)
    }
}

spec fn Broker.has_same_sums(self, series: Series, before: Broker) -> Bool {
  identical(@accumulators.get(series), before.accumulators.get(series))
}

// The student is told how the request stands. It shares sums that were under way for an identical
// one, if any have no sweep from before the student's Restart, and otherwise starts from the next.
spec fn Broker.has_subscribed(self, id: StudentId, request: Request, before: Broker) -> Bool {
  @students.get(id) is some(student)
    and student.series.request == request
    and student.is_told(@tuning)
    and if before.has_sums_for(request, student.restarted_at) {
      before.accumulators.has(student.series) and @has_same_sums(student.series, before)
    } else {
      if @accumulators.get(student.series) is some(accumulator) { accumulator.sweeps_added == 0 }
    }
}

spec fn Broker.has_sums_for(self, request: Request, earliest: Int) -> Bool {
  any series, accumulator in @accumulators {
    series.request == request and accumulator.first_sweep() >= earliest
  }
}

// Returns a series that's under way for an identical request, with no sweep from before
// `restarted_at`, or else a new one. It prefers that of whoever has gone longest without a Restart,
// so those who never restart stay together.
fn Broker.series_for(self, request: Request, restarted_at: Size) -> Series {
  proved require restarted_at <= @next_sweep and @in_hand is none
  claim result.request == request
  claim if @has_sums_for(request, restarted_at) {
    @accumulators.get(result) is some(accumulator) and accumulator.first_sweep() >= restarted_at
  } else {
    not @accumulators.has(result) and result == Series.starting_at(request, @next_sweep)
  }

  claim every _, twin in @students {
    if restarted_at == 0 and twin.restarted_at == 0 and twin.series.request == request {
      result == twin.series or request.coverage(@tuning) is not :live
    }
  }

  choices = @students.filter_map((_, twin) => {
    if twin.series.request != request { return none }
    first_sweep = (try @accumulators.get(twin.series)).first_sweep()
    if first_sweep >= restarted_at { (twin.restarted_at, first_sweep) } else { none }
  })

  (_, first_sweep) = choices.min() else return Series.starting_at(request, @next_sweep)
  Series.starting_at(request, first_sweep)
}

pub fn Broker.join(edit self, request: Request) -> StudentId fails Denial {
  claim fails == (old @students.size == @capacity)
  claim if fails { identical(self, old self) }
  claim if succeeds {
    not (old self).has_given(result.number) and not (old @students).has(result)
  }

  claim if succeeds {
    @has_subscribed(result, request, old self) and @disturbs_nobody_but(result, old self)
  }

  claim if succeeds { @students.get(result)?.restarted_at == 0 }

  @check_not_summing()
  if @students.size >= @capacity { fail Denial.full }
  id = StudentId { number: @next_id }
  @next_id += 1
  series = @series_for(request, restarted_at: 0)
  var student = Student { series }
  student.tell_status(@tuning)
  @students[id] = student
  start_accumulator(edit @accumulators, series, @tuning, @next_sweep)
  id
}

// Replaces the request of a student who has joined.
pub fn Broker.subscribe(edit self, id: StudentId, request: Request) {
  claim @has_subscribed(id, request, old self) and @disturbs_nobody_but(id, old self)

  // Repeating a request keeps its unfinished sums.
  claim if (old @students).get(id) is some(student) and student.series.request == request {
    @students.get(id)?.series == student.series and @has_same_sums(student.series, old self)
  }

  @check_not_summing()
  before = @students.get(id) else student_has_left()
  is_repeated = before.series.request == request
  series = if is_repeated { before.series } else { @series_for(request, before.restarted_at) }
  edit student = @students.get(id) else student_has_left()
  student.series = series
  student.tell_status(@tuning)
  start_accumulator(edit @accumulators, series, @tuning, @next_sweep)
  drop_unwanted(edit @accumulators, @students)
}

// The student moves to a series that begins with the next sweep. The old sums aren't emptied, since
// others may share them.
pub fn Broker.restart(edit self, id: StudentId) {
  claim @disturbs_nobody_but(id, old self)
  claim @students.get(id) is some(after)
    and after.is_told(@tuning)
    and after.restarted_at == @published.size
    and if @accumulators.get(after.series) is some(accumulator) { accumulator.sweeps_added == 0 }

  @check_not_summing()

  // If that series is under way already, it has just finished a slice.
  prove every series, accumulator in @accumulators {
    if series == Series.starting_at(series.request, @next_sweep) { accumulator.sweeps_added == 0 }
  } by {
    is_empty_when_in_phase(accumulator)
  }

  // Before a tuning's first sweep, a Restart leaves the student with the others.
  prove if @next_sweep == 0 {
    every _, other in @students {
      if other.series.request.coverage(@tuning) is :live {
        other.series == Series.starting_at(other.series.request, 0)
      }
    }
  }

  edit student = @students.get(id) else student_has_left()
  student.restarted_at = @next_sweep
  student.series = Series.starting_at(student.series.request, @next_sweep)
  student.tell_status(@tuning)
  start_accumulator(edit @accumulators, student.series, @tuning, @next_sweep)
  prove every _, other in @students {
    if other.series.request.coverage(@tuning) is :live { @accumulators.has(other.series) }
  }

  drop_unwanted(edit @accumulators, @students)
}

pub fn Broker.leave(edit self, id: StudentId) {
  claim not @students.has(id) and @disturbs_nobody_but(id, old self)

  @students.swap_remove(id)
  drop_unwanted(edit @accumulators, @students)
}

fn drop_unwanted(edit accumulators: Map<Series, Accumulator>, students: Map<StudentId, Student>) {
  claim every _, student in students {
    identical(accumulators.get(student.series), (old accumulators).get(student.series))
  }

  accumulators.retain((series, _) => students.any((_, student) => student.series == series))
}

pub fn Broker.has_messages(self, id: StudentId) -> Bool {
  claim @students.get(id) is some(found)
    and result == (found.outbox.missed > 0 or found.outbox.messages.size > 0)

  student = @students.get(id) else student_has_left()
  not student.outbox.is_empty()
}

pub fn Broker.take_outbox(edit self, id: StudentId) -> Outbox {
  claim @disturbs_nobody_but(id, old self) and identical(@accumulators, old @accumulators)
  claim (old @students).get(id) is some(before)
    and identical(result, before.outbox)
    and @students.get(id) is some(after)
    and after.series == before.series
    and after.outbox.is_empty()

  edit student = @students.get(id) else student_has_left()
  replace(edit student.outbox, Outbox.new())
}

pub fn Broker.set_stalled(edit self, id: StudentId, is_stalled: Bool) {
  claim @disturbs_nobody_but(id, old self) and identical(@accumulators, old @accumulators)
  claim (old @students).get(id) is some(before)
    and @students.get(id) is some(after)
    and identical(after, Student { ..before, is_stalled })

  edit student = @students.get(id) else student_has_left()
  student.is_stalled = is_stalled
}

// Whether the receiver's next frame is sure to cost nobody a slice.
pub fn Broker.has_room_for_all(self) -> Bool {
  claim result == every _, student in @students { student.has_room() }

  @students.all((_, student) => student.has_room())
}

// The same, but leaving out the students who are stalled.
pub fn Broker.has_room_for_readers(self) -> Bool {
  claim result == every _, student in @students { student.is_stalled or student.has_room() }

  // Only a student who isn't stalled, and has something to be sent, can hold up the receiver.
  claim result
    or any _, student in @students { not student.is_stalled and not student.outbox.is_empty() }

  @students.all((_, student) => student.is_stalled or student.has_room())
}

fn student_has_left() -> never { panic("a student only leaves once its connection has ended") }
