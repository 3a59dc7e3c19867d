// The state that all connections share, and its rules. It's edited in place and not through
// shared_state, whose drafts would copy every set of sums at every sweep.
//
// This file has what's always true of that state, and each part in broker/ has one subject's
// methods.
import ./accumulator { Accumulator, Slice, is_empty_when_in_phase, rows_of, takes_run_if_it_fits }
import ./matching { is_latest_run }
import ./outbox { Outbox, Status }
import ./row { Reading, Row }
import ./run { Run }
import ./spectrum { Band, Request, Tuning }

part broker/receiver, broker/requests, broker/sending, broker/student, broker/summing

pub const max_students = 100

// How many students this machine has room for.
pub type Capacity = Int where 1 <= it <= max_students

// Each of these stands for one connection, and is never given to another.
pub type ReceiverId { number: Size }
pub type StudentId { number: Size }

pub type Denial = full | replaced | wrong_row

pub type Broker {
  capacity: Capacity,
  next_id: Size = 0,
  receiver: ReceiverId? = none,
  tunings_so_far: Size = 0,
  tuning: Tuning? = none,
  next_sweep: Size = 0,     // counted from the start of the tuning
  latest_run: Run? = none,  // what the next sweep will be matched with
  in_hand: Row? = none,     // the latest sweep, until it has been added to everyone's sums
  students: Map<StudentId, Student> = Map(),

  // The readings that `publish` has accepted under this tuning, in order.
  published: ProofOnly<List<List<Reading>>> = proof_only([]),

  // The same for `add_reference`, and how many sweeps came before each.
  referenced: ProofOnly<List<List<Reading>>> = proof_only([]),
  positions: ProofOnly<List<Size>> = proof_only([]),

  // Students who are on the same series share one of these.
  accumulators: Map<Series, Accumulator> = Map(),
}
  claim @students.size <= @capacity

  // Nothing that was summed under an earlier tuning is kept, and no accumulator has missed a sweep.
  claim are_in_step(@accumulators, @tuning, @next_sweep, @in_hand)
  claim if @in_hand is some(sweep) {
    @tuning == sweep.tuning
      and sweep.number + 1 == @next_sweep
      and @published.get(sweep.number) == sweep.readings
      and is_latest_run(@latest_run, @positions, sweep.number)
  }

  // All unfinished sums are of sweeps that were published, and only `publish` adds to those.
  claim @published.size == @next_sweep
  claim every _, accumulator in @accumulators { were_published(accumulator.sweeps, @published) }
  claim every method except [publish] {
    @published == if @tuning == old @tuning { old @published } else { [] }
  }

  // So it is with references, which only `add_reference` adds to.
  claim @referenced.size == @positions.size and is_latest_run(@latest_run, @positions, @next_sweep)
  claim every _, accumulator in @accumulators { accumulator.has_kept_up(@positions) }
  claim if @latest_run is some(run) {
    @tuning == run.tuning and were_published(run.rows, @referenced)
  }

  claim every _, accumulator in @accumulators {
    were_published(rows_of(accumulator.references), @referenced)
  }
  claim every method except [add_reference] {
    @referenced == (if @tuning == old @tuning { old @referenced } else { [] })
      and @positions == if @tuning == old @tuning { old @positions } else { [] }
  }

  // Everyone who can be served has sums under way.
  claim every _, student in @students {
    if student.series.request.coverage(@tuning) is :live { @accumulators.has(student.series) }
  }

  // Nobody's sums have a sweep from before their latest Restart.
  claim every _, student in @students {
    student.restarted_at <= @next_sweep
      and if @accumulators.get(student.series) is some(accumulator) {
        student.restarted_at <= accumulator.first_sweep()
      }
  }

  // A Restart is remembered through any change of request, for as long as the tuning stands.
  claim every method except [restart, leave] {
    if @tuning == old @tuning {
      every id, student in old @students { @students.get(id)?.restarted_at == student.restarted_at }
    }
  }

  // Those who haven't restarted under this tuning have one set of sums for each request.
  claim every _, a in @students {
    every _, b in @students {
      if a.restarted_at == 0 and b.restarted_at == 0 and a.series.request == b.series.request {
        a.series == b.series or a.series.request.coverage(@tuning) is not :live
      }
    }
  }

  // No sums are kept that nobody wants.
  claim every series, _ in @accumulators { is_wanted(series, @students) }

  claim if @tuning is some(tuning) { tuning.number <= @tunings_so_far }

  // The dish is only on the air while it has a receiver.
  claim if @receiver is some(id) { @has_given(id.number) } else { @tuning is none }
  claim every id, _ in @students { @has_given(id.number) }

  // An id that has been given stays given, and a receiver that's out is out for good.
  claim every method { @next_id >= old @next_id and @capacity == old @capacity }
  claim every method {
    every id: ReceiverId {
      if (old self).has_dismissed(id) { @has_dismissed(id) }
    }
  }

  // Nothing that happens between two turns puts off the end of a sweep.
  claim every method except [publish] { @max_turns_left() <= (old self).max_turns_left() }

  // Nothing else removes a student, or adds to or takes from the slices that they're owed.
  claim every method except [sum_more, take_outbox, leave] {
    keeps_slices(old @students, @students)
  }

  // Only a student can change their request, so it stands through every retuning.
  claim every method except [subscribe, leave] {
    every id, student in old @students {
      @students.get(id)?.series.request == student.series.request
    }
  }

  // However the tuning changes, every student is told, and no tuning's number is used again.
  claim every method {
    if @tuning != old @tuning {
      every _, student in @students { student.is_told(@tuning) }
    }
  }

  claim every method { @tunings_so_far >= old @tunings_so_far }
  claim every pub method {
    if @tuning is some(tuning) and @tuning != old @tuning { tuning.number > old @tunings_so_far }
  }

spec fn Broker.has_given(self, number: Int) -> Bool { number < @next_id }

spec fn Broker.has_dismissed(self, id: ReceiverId) -> Bool {
  @has_given(id.number) and @receiver != id
}

spec fn were_published(rows: [Row], published: [List<Reading>]) -> Bool {
  every row in rows { published.get(row.number) == row.readings }
}

spec fn keeps_slices(before: Map<StudentId, Student>, after: Map<StudentId, Student>) -> Bool {
  every id, student in before {
    after.get(id) is some(now) and now.outbox.slices_owed() == student.outbox.slices_owed()
  }
}

spec fn is_wanted(series: Series, students: Map<StudentId, Student>) -> Bool {
  any _, student in students { student.series == series }
}

// Each accumulator is ready for the next sweep, or else for the one in hand.
spec fn are_in_step(
  accumulators: Map<Series, Accumulator>,
  tuning: Tuning?,
  next_sweep: Int,
  in_hand: Row?,
) -> Bool {
  every series, accumulator in accumulators {
    accumulator.request == series.request
      and accumulator.phase() == series.phase
      and tuning == accumulator.tuning
      and (accumulator.next_sweep == next_sweep or in_hand?.number == accumulator.next_sweep)
  }
}

pub fn Broker.new(capacity: Capacity) -> Broker {
  claim result.capacity == capacity and result.students.size == 0 and result.receiver is none

  Broker { capacity }
}

// The feed is as it was, and so are everyone else's request, waiting messages and unfinished sums.
spec fn Broker.disturbs_nobody_but(self, id: StudentId, before: Broker) -> Bool {
  identical(self, Broker {
    ..before,
    next_id: @next_id,
    students: @students,
    accumulators: @accumulators,
  })
    and every other: StudentId {
      other == id or identical(@students.get(other), before.students.get(other))
    }
    and every other, student in before.students {
      other == id or @has_same_sums(student.series, before)
    }
}

spec fn Broker.has_same_sums(self, series: Series, before: Broker) -> Bool {
  identical(@accumulators.get(series), before.accumulators.get(series))
}

fn student_has_left() -> never { panic("a student only leaves once its connection has ended") }
