// Serves one student: sends what's waiting, and acts on each request and Restart.
import net
import tasks
import server/config
import server/listener { Connection }
import ./broker { StudentId }
import ./commands { read_command }
import ./feed { Feed }
import ./outbox { Outbox }
import ./pacing
import ./spectrum { Request }
import ./wire { Refusal }

const batch_size = 64 << 10

// However the connection ends, its student leaves.
unique type JoinedStudent { id: StudentId } cleanup pacing.leave(id)

pub fn serve(edit connection: Connection, first_request: Request) {
  // It acts only for its own student, and on the frame that was sent.
  claim before Feed.take_outbox(id) { last Feed.join returned joined and joined == id }
  claim before Feed.subscribe(id, request) {
    last Feed.join returned joined
      and joined == id
      and last read_command returned :subscribe(sent)
      and sent == request
  }

  claim before Feed.restart(id) {
    last Feed.join returned joined and joined == id and last read_command returned :restart
  }

  // Otherwise the broker would panic.
  claim before Feed.join(_) { last Feed.is_summing returned false }
  claim before Feed.subscribe(_, _) { last Feed.is_summing returned false }
  claim before Feed.restart(_) { last Feed.is_summing returned false }

  // Each outbox that's taken is handed on once, before the next is taken.
  claim before Feed.take_outbox(_) { Feed.take_outbox.calls.size == send_outbox.calls.size }
  claim before send_outbox(_, _, outbox) {
    last Feed.take_outbox returned taken and identical(taken, outbox)
  }

  // A student who has joined is only sent an Error from here, and after all that was waiting.
  claim if fails Refusal(_) { Feed.join never returned _ }
  claim before wire.encode_refusal(_) {
    after obey_student(_, _) failed { send_waiting returned _ }
  }

  // That includes the slice of a sweep that was being summed.
  claim before Feed.take_outbox(_) {
    after obey_student(_, _) failed { last Feed.is_summing returned false }
  }

  pacing.wait_until_summed()
  if not config.has_memory_for_growth() { fail Refusal.full }
  student = JoinedStudent { id: Feed.join(first_request) }
  connection.write_timeout = forever
  socket = connection.socket
  tasks.cancel_when(() => feed_student(edit connection, student.id), () => wait_until_gone(socket))
}

fn feed_student(edit connection: Connection, student: StudentId) {
  loop {
    send_waiting(edit connection, student)
    if pacing.wait_for_input(edit connection, () => Feed.has_messages(student)) {
      obey_student(edit connection, student) catch Refusal(refusal) {
        // This may wait for ever too, so it's done while the student still has a place. After that,
        // the connection would be one of those that are kept spare for the receiver.
        pacing.wait_until_summed()
        send_waiting(edit connection, student)
        return send(edit connection, student, wire.encode_refusal(refusal))
      }
    }
  }
}

fn obey_student(edit connection: Connection, student: StudentId) {
  command = if wire.has_whole_frame(connection.buffered()) {
    read_command(edit connection)
  } else {
    pacing.while_stalled(student, () => read_command(edit connection))  // The rest may never come.
  }

  pacing.wait_until_summed()
  match command {
    :subscribe(request) => Feed.subscribe(student, request)
    :restart => Feed.restart(student)
    :sign_in(_) | :tune(_) | :sweep(_) | :reference(_) => fail Refusal.not_allowed
  }
}

// A write that's waiting doesn't notice when a student closes just the sending side. The pause is
// for answering what was sent before the close.
fn wait_until_gone(socket: net.Conn) {
  _ = Net.wait_for_close(socket)
  _ = tasks.sleep(500ms)
}

fn send_waiting(edit connection: Connection, student: StudentId) {
  send_outbox(edit connection, student, pacing.take_outbox(student))
}

// Small frames are sent together, since a write for each would be slower than making them.
fn send_outbox(edit connection: Connection, student: StudentId, outbox: Outbox) {
  var batch = List<u8>()
  if outbox.missed > 0 { batch.append(wire.encode_missed(outbox.missed)) }
  for message in outbox.messages {
    batch.append(wire.encode(message))
    if batch.size >= batch_size { send(edit connection, student, replace(edit batch, [])) }
  }

  send(edit connection, student, batch)
}

// Connection.send doesn't say when the connection is full, so it's only used to wait for room.
fn send(edit connection: Connection, student: StudentId, bytes: [u8]) {
  var rest = bytes
  while not rest.is_empty() {
    :sent(count) = Net.write_some(connection.socket, rest) else fail listener.EndReason.aborted
    rest = rest[count..]
    if count == 0 {
      pacing.while_stalled(student, () => {
        connection.send(rest[..1])
        connection.flush()
      })

      rest = rest[1..]
    }
  }
}
