// The state that all connections share, and its rules. It's edited in place, so a panic here would
// end the process, and every guard has to be proved.
must only panic explicitly

import ./accumulator { Accumulator, Slice }
import ./outbox { Outbox, Status }
import ./spectrum { Band, Request, Tuning }
import ./sweep { Reading, Sweep }

pub const max_students = 100

// Each of these stands for one connection, and is never given to another.
pub type ReceiverId { number: Size }
pub type StudentId { number: Size }

pub type Denial = full | replaced | wrong_sweep

type Student { request: Request, outbox: Outbox = Outbox.new() }

pub type Broker {
  next_id: Size = 0,
  receiver: ReceiverId? = none,
  tunings_so_far: Size = 0,
  tuning: Tuning? = none,
  next_sweep: Size = 0,  // counted from the start of the tuning
  students: Map<StudentId, Student> = Map(),

  // Students with identical requests share one of these.
  accumulators: Map<Request, Accumulator> = Map(),
}
  claim @students.size <= max_students

  // Nothing that was summed under an earlier tuning is kept, and no accumulator has missed a sweep.
  claim every request, accumulator in @accumulators {
    accumulator.request == request
      and @tuning == accumulator.tuning
      and accumulator.next_sweep == @next_sweep
  }

pub fn Broker.new() -> Broker { Broker {} }

// The newest receiver takes over, so that one whose connection died unnoticed can come straight
// back.
pub fn Broker.attach_receiver(edit self) -> ReceiverId {
  id = ReceiverId { number: @next_id }
  @next_id += 1
  @receiver = id
  @go_off_air()
  id
}

pub fn Broker.detach_receiver(edit self, id: ReceiverId) {
  if not @is_receiver(id) { return }
  @receiver = none
  @go_off_air()
}

pub fn Broker.is_receiver(self, id: ReceiverId) -> Bool { @receiver == id }

pub fn Broker.tune(edit self, id: ReceiverId, band: Band) fails Denial {
  if not @is_receiver(id) { fail Denial.replaced }
  @tunings_so_far += 1
  @change_tuning(Tuning { number: @tunings_so_far, band })
}

fn Broker.go_off_air(edit self) {
  if @tuning is not none { @change_tuning(none) }
}

fn Broker.change_tuning(edit self, tuning: Tuning?) {
  @tuning = tuning
  @next_sweep = 0
  @accumulators.clear()
  for _, edit student in @students {
    student.tell_status(tuning)
    start_accumulator(edit @accumulators, student.request, tuning, 0)
  }
}

// Does nothing if the request has one already, or can't be served.
fn start_accumulator(
  edit accumulators: Map<Request, Accumulator>,
  request: Request,
  tuning: Tuning?,
  next_sweep: Size,
) {
  if tuning is some(tuned) and request.coverage(tuned) is :live and not accumulators.has(request) {
    accumulators[request] = Accumulator.new(request, tuned, next_sweep)
  }
}

pub fn Broker.publish(edit self, id: ReceiverId, take readings: List<Reading>) fails Denial {
  if not @is_receiver(id) { fail Denial.replaced }
  tuning = @tuning else fail Denial.wrong_sweep
  if readings.size != tuning.band.channels { fail Denial.wrong_sweep }

  sweep = Sweep.new(tuning, @next_sweep, readings)
  @next_sweep += 1
  var finished = Map<Request, Frozen<Slice>>()
  for request, edit accumulator in @accumulators {
    if accumulator.add(sweep) is some(slice) { finished[request] = Frozen.of(slice) }
  }

  for _, edit student in @students {
    if finished.get(student.request) is some(slice) { student.outbox.add(:slice(slice)) }
  }
}

fn Student.tell_status(edit self, tuning: Tuning?) {
  @outbox.add(:status(Status { request: @request, tuning }))
}

pub fn Broker.join(edit self, request: Request) -> StudentId fails Denial {
  if @students.size >= max_students { fail Denial.full }
  id = StudentId { number: @next_id }
  @next_id += 1
  var student = Student { request }
  student.tell_status(@tuning)
  @students[id] = student
  start_accumulator(edit @accumulators, request, @tuning, @next_sweep)
  id
}

// Replaces the request of a student who has joined.
pub fn Broker.subscribe(edit self, id: StudentId, request: Request) {
  edit student = @students.get(id) else student_has_left()
  student.request = request
  student.tell_status(@tuning)
  start_accumulator(edit @accumulators, request, @tuning, @next_sweep)
  drop_unwanted(edit @accumulators, @students)
}

pub fn Broker.leave(edit self, id: StudentId) {
  @students.swap_remove(id)
  drop_unwanted(edit @accumulators, @students)
}

fn drop_unwanted(edit accumulators: Map<Request, Accumulator>, students: Map<StudentId, Student>) {
  accumulators.retain((request, _) => students.any((_, student) => student.request == request))
}

pub fn Broker.has_messages(self, id: StudentId) -> Bool {
  student = @students.get(id) else student_has_left()
  not student.outbox.is_empty()
}

pub fn Broker.take_outbox(edit self, id: StudentId) -> Outbox {
  edit student = @students.get(id) else student_has_left()
  replace(edit student.outbox, Outbox.new())
}

fn student_has_left() -> never { panic("a student only leaves once its connection has ended") }
