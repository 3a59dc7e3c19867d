// What the receiver does: it signs in, tunes, and sends sweeps and references.
part of broker

// The newest receiver takes over, so that one whose connection died unnoticed can come straight
// back.
pub fn Broker.attach_receiver(edit self) -> ReceiverId {
  claim not (old self).has_given(result.number) and @receiver == result and @tuning is none
  claim if old @receiver is some(replaced) { @has_dismissed(replaced) }

  id = ReceiverId { number: @next_id }
  @next_id += 1
  @receiver = id
  @go_off_air()
  id
}

pub fn Broker.detach_receiver(edit self, id: ReceiverId) {
  // A receiver that was replaced can't take its successor off the air as it leaves.
  claim if old @receiver == id {
    @has_dismissed(id) and @tuning is none
  } else {
    identical(self, old self)
  }

  if not @is_receiver(id) { return }
  @go_off_air()
  @receiver = none
}

pub fn Broker.is_receiver(self, id: ReceiverId) -> Bool { @receiver == id }

pub fn Broker.tune(edit self, id: ReceiverId, band: Band) fails Denial {
  claim fails == (old @receiver != id)
  claim if fails { identical(self, old self) }

  // The tuning's number is new, every sum starts again, and every student is told.
  claim if succeeds {
    @tuning is some(tuning) and tuning.band == band and tuning.number > old @tunings_so_far
  }

  claim if succeeds {
    every _, accumulator in @accumulators { accumulator.sweeps_added == 0 }
  }

  claim if succeeds {
    every _, student in @students { student.is_told(@tuning) }
  }

  if not @is_receiver(id) { fail Denial.replaced }
  @tunings_so_far += 1
  @change_tuning(Tuning { number: @tunings_so_far, band })
}

fn Broker.go_off_air(edit self) {
  if @tuning is not none { @change_tuning(none) }
}

fn Broker.change_tuning(edit self, tuning: Tuning?) {
  proved require if tuning is some(tuned) {
    tuned.number <= @tunings_so_far and @receiver is not none
  }

  proved require tuning != @tuning
  claim @tuning == tuning and @next_sweep == 0
  claim every _, student in @students { student.is_told(tuning) }

  @tuning = tuning
  @next_sweep = 0
  @latest_run = none
  @in_hand = none
  @published = proof_only([])
  @referenced = proof_only([])
  @positions = proof_only([])
  @accumulators.clear()
  start_everyone_again(edit @students, tuning)
  for _, student in @students {
    start_accumulator(edit @accumulators, student.series, tuning, 0)
  }
}

fn start_everyone_again(edit students: Map<StudentId, Student>, tuning: Tuning?) {
  claim every _, student in students { student.is_told(tuning) }
  claim every _, student in students { student.series.phase == 0 and student.restarted_at == 0 }
  claim students.size == (old students).size and keeps_slices(old students, students)
  claim every id: StudentId {
    students.get(id)?.series.request == (old students).get(id)?.series.request
  }

  for _, edit student in students {
    student.series.phase = 0
    student.restarted_at = 0
    student.tell_status(tuning)
  }
}

// A sweep or a reference has to come from the receiver, with a reading for each channel of the
// tuning.
spec fn Broker.accepts_row(self, id: ReceiverId, readings: [Reading]) -> Bool {
  @receiver == id and @tuning is some(tuned) and tuned.band.channels == readings.size
}

// Takes the sweep in hand, for `sum_more` to add.
pub fn Broker.publish(edit self, id: ReceiverId, take readings: List<Reading>) fails Denial {
  claim succeeds == (old self).accepts_row(id, old readings)
  claim if fails { identical(self, old self) }

  claim if succeeds {
    @published == old @published + [old readings] and @tuning == old @tuning
  }

  claim identical(@accumulators, old @accumulators) and identical(@students, old @students)

  sweep = Row.new(@tuning_for(id, readings), @next_sweep, readings)
  @check_not_summing()
  @next_sweep += 1
  @published = proof_only(@published + [sweep.readings])
  @in_hand = sweep
}

pub fn Broker.add_reference(edit self, id: ReceiverId, take readings: List<Reading>) fails Denial {
  claim succeeds == (old self).accepts_row(id, old readings)
  claim if fails { identical(self, old self) }
  claim if succeeds {
    @referenced == old @referenced + [old readings] and @positions == old @positions + [@next_sweep]
  }

  // It isn't a sweep, so nobody's sums or waiting messages change.
  claim identical(self, Broker {
    ..old self,
    latest_run: @latest_run,
    referenced: @referenced,
    positions: @positions,
  })

  tuning = @tuning_for(id, readings)
  @check_not_summing()
  reference = Row.new(tuning, @latest_run?.next_reference else 0, readings)
  if edit @latest_run is some(run) and run.sweeps_before == @next_sweep {
    run.add(reference)
  } else {
    var run = Run.new(tuning, reference.number, @next_sweep)
    run.add(reference)
    @latest_run = run
  }

  @referenced = proof_only(@referenced + [reference.readings])
  @positions = proof_only(@positions + [@next_sweep])
}

// Returns the tuning that a sweep or a reference is taken under, or refuses it.
fn Broker.tuning_for(self, id: ReceiverId, readings: [Reading]) -> Tuning fails Denial {
  if not @is_receiver(id) { fail Denial.replaced }
  tuning = @tuning else fail Denial.wrong_row
  if readings.size != tuning.band.channels { fail Denial.wrong_row }
  tuning
}
