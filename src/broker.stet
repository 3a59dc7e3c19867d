// The state that all connections share, and its rules. It's edited in place, so a panic here would
// end the process, and every guard has to be proved.
must only panic explicitly

import ./outbox { Outbox, Status }
import ./spectrum { Band, Request, Tuning }

pub const max_students = 100

// Each of these stands for one connection, and is never given to another.
pub type ReceiverId { number: Size }
pub type StudentId { number: Size }

pub type Denial = full | replaced

type Student { request: Request, outbox: Outbox = Outbox.new() }

pub type Broker {
  next_id: Size = 0,
  receiver: ReceiverId? = none,
  tunings_so_far: Size = 0,
  tuning: Tuning? = none,
  students: Map<StudentId, Student> = Map(),
}
  claim @students.size <= max_students

pub fn Broker.new() -> Broker { Broker {} }

// The newest receiver takes over, so that one whose connection died unnoticed can come straight
// back.
pub fn Broker.attach_receiver(edit self) -> ReceiverId {
  id = ReceiverId { number: @next_id }
  @next_id += 1
  @receiver = id
  @go_off_air()
  id
}

pub fn Broker.detach_receiver(edit self, id: ReceiverId) {
  if not @is_receiver(id) { return }
  @receiver = none
  @go_off_air()
}

pub fn Broker.is_receiver(self, id: ReceiverId) -> Bool { @receiver == id }

pub fn Broker.tune(edit self, id: ReceiverId, band: Band) fails Denial {
  if not @is_receiver(id) { fail Denial.replaced }
  @tunings_so_far += 1
  @change_tuning(Tuning { number: @tunings_so_far, band })
}

fn Broker.go_off_air(edit self) {
  if @tuning is not none { @change_tuning(none) }
}

fn Broker.change_tuning(edit self, tuning: Tuning?) {
  @tuning = tuning
  for _, edit student in @students { student.tell_status(tuning) }
}

fn Student.tell_status(edit self, tuning: Tuning?) {
  @outbox.add(:status(Status { request: @request, tuning }))
}

pub fn Broker.join(edit self, request: Request) -> StudentId fails Denial {
  if @students.size >= max_students { fail Denial.full }
  id = StudentId { number: @next_id }
  @next_id += 1
  @students[id] = Student { request }
  @subscribe(id, request)
  id
}

// Replaces the request of a student who has joined.
pub fn Broker.subscribe(edit self, id: StudentId, request: Request) {
  edit student = @students.get(id) else student_has_left()
  student.request = request
  student.tell_status(@tuning)
}

pub fn Broker.leave(edit self, id: StudentId) { @students.swap_remove(id) }

pub fn Broker.has_messages(self, id: StudentId) -> Bool {
  student = @students.get(id) else student_has_left()
  not student.outbox.is_empty()
}

pub fn Broker.take_outbox(edit self, id: StudentId) -> Outbox {
  edit student = @students.get(id) else student_has_left()
  replace(edit student.outbox, Outbox.new())
}

fn student_has_left() -> never { panic("a student only leaves once its connection has ended") }
