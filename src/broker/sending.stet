// Hands each student's outbox to its connection, and says whether the outboxes have room.
part of broker

pub fn Broker.has_messages(self, id: StudentId) -> Bool {
  claim @students.get(id) is some(found)
    and result == (found.outbox.missed > 0 or found.outbox.messages.size > 0)

  student = @students.get(id) else student_has_left()
  not student.outbox.is_empty()
}

pub fn Broker.take_outbox(edit self, id: StudentId) -> Outbox {
  claim @disturbs_nobody_but(id, old self) and identical(@accumulators, old @accumulators)
  claim (old @students).get(id) is some(before)
    and identical(result, before.outbox)
    and @students.get(id) is some(after)
    and after.series == before.series
    and after.outbox.is_empty()

  edit student = @students.get(id) else student_has_left()
  replace(edit student.outbox, Outbox.new())
}

pub fn Broker.set_stalled(edit self, id: StudentId, is_stalled: Bool) {
  claim @disturbs_nobody_but(id, old self) and identical(@accumulators, old @accumulators)
  claim (old @students).get(id) is some(before)
    and @students.get(id) is some(after)
    and identical(after, Student { ..before, is_stalled })

  edit student = @students.get(id) else student_has_left()
  student.is_stalled = is_stalled
}

// Whether the receiver's next frame is sure to cost nobody a slice.
pub fn Broker.has_room_for_all(self) -> Bool {
  claim result == every _, student in @students { student.has_room() }

  @students.all((_, student) => student.has_room())
}

// The same, but leaving out the students who are stalled.
pub fn Broker.has_room_for_readers(self) -> Bool {
  claim result == every _, student in @students { student.is_stalled or student.has_room() }

  // Only a student who isn't stalled, and has something to be sent, can hold up the receiver.
  claim result
    or any _, student in @students { not student.is_stalled and not student.outbox.is_empty() }

  @students.all((_, student) => student.is_stalled or student.has_room())
}
