// Handles one connection, whose first frame says whether it's a student's or the receiver's.
import net
import tasks
import server/auth_throttle
import server/config { Tokens }
import server/listener { Connection }
import ./broker { Denial, StudentId }
import ./commands { read_command }
import ./feed { Feed }
import ./limits { frame_timeout }
import ./outbox { Outbox }
import ./pacing
import ./receiver_session
import ./spectrum { Request }
import ./wire { Refusal }

const batch_size = 64 << 10

// A refusal always ends the connection, since the client may be speaking some other protocol.
pub fn handle_connection(edit connection: Connection, tokens: Tokens) {
  serve(edit connection, tokens) catch e {
    refusal = match e {
      Refusal(refusal) => refusal
      Denial(denial) => refusal_for(denial)
      listener.EndReason(reason) => fail reason
    }

    connection.send(wire.encode_refusal(refusal))
  }
}

table refusal_for(denial: Denial) -> Refusal {
  :full      => :full
  :replaced  => :replaced
  :wrong_row => :bad_row
}

fn serve(edit connection: Connection, tokens: Tokens) {
  claim before Feed.attach_receiver() { auth_throttle.verify_token_text returned :valid(_) }
  claim before auth_throttle.verify_token_text(_, token, accepted) {
    last read_command returned :sign_in(sent) and sent == token and identical(accepted, tokens)
  }

  claim before Feed.join(request) {
    last read_command returned :subscribe(sent) and sent == request
  }

  // The listener only starts timing a frame at its first byte, which may itself take a minute.
  tasks.limit_waits(frame_timeout, () => wait_for_first_frame(edit connection))
  match read_command(edit connection) {
    :subscribe(request) => serve_student(edit connection, request)
    :sign_in(token) => {
      :valid(_) = auth_throttle.verify_token_text(connection.socket, token, tokens)
        else fail Refusal.bad_token
      receiver_session.serve(edit connection)
    }
    :tune(_) | :sweep(_) | :reference(_) | :restart => fail Refusal.not_allowed
  }
}

// It only peeks, since a full listener won't end a newcomer once any of its input has been taken.
fn wait_for_first_frame(edit connection: Connection) {
  claim connection.consumed == old connection.consumed

  connection.mark_idle()
  size = Int(connection.peek(4).load_be32(0))
  if size > wire.max_body_size { fail Refusal.malformed }
  _ = connection.peek(4 + size)
}

unique type JoinedStudent { id: StudentId } cleanup pacing.leave(id)

fn serve_student(edit connection: Connection, first_request: Request) {
  // It acts only for its own student, and on the frame that was sent.
  claim before Feed.take_outbox(id) { last Feed.join returned joined and joined == id }
  claim before Feed.subscribe(id, request) {
    last Feed.join returned joined
      and joined == id
      and last read_command returned :subscribe(sent)
      and sent == request
  }

  claim before Feed.restart(id) {
    last Feed.join returned joined and joined == id and last read_command returned :restart
  }

  // Otherwise the broker would panic.
  claim before Feed.join(_) { last Feed.is_summing returned false }
  claim before Feed.subscribe(_, _) { last Feed.is_summing returned false }
  claim before Feed.restart(_) { last Feed.is_summing returned false }

  // Each outbox that's taken is handed on once, before the next is taken.
  claim before Feed.take_outbox(_) { Feed.take_outbox.calls.size == send_outbox.calls.size }
  claim before send_outbox(_, _, outbox) {
    last Feed.take_outbox returned taken and identical(taken, outbox)
  }

  // A student who has joined is only sent an Error from here, and after all that was waiting.
  claim if fails Refusal(_) { Feed.join never returned _ }
  claim before wire.encode_refusal(_) {
    after obey_student(_, _) failed { send_waiting returned _ }
  }

  // That includes the slice of a sweep that was being summed.
  claim before Feed.take_outbox(_) {
    after obey_student(_, _) failed { last Feed.is_summing returned false }
  }

  pacing.wait_until_summed()
  if not config.has_memory_for_growth() { fail Refusal.full }
  student = JoinedStudent { id: Feed.join(first_request) }
  connection.write_timeout = forever
  socket = connection.socket
  tasks.cancel_when(() => feed_student(edit connection, student.id), () => wait_until_gone(socket))
}

fn feed_student(edit connection: Connection, student: StudentId) {
  loop {
    send_waiting(edit connection, student)
    if pacing.wait_for_input(edit connection, () => Feed.has_messages(student)) {
      obey_student(edit connection, student) catch Refusal(refusal) {
        // This may wait for ever too, so it's done while the student still has a place. After that,
        // the connection would be one of those that are kept spare for the receiver.
        pacing.wait_until_summed()
        send_waiting(edit connection, student)
        return send(edit connection, student, wire.encode_refusal(refusal))
      }
    }
  }
}

fn obey_student(edit connection: Connection, student: StudentId) {
  command = if wire.has_whole_frame(connection.buffered()) {
    read_command(edit connection)
  } else {
    pacing.while_stalled(student, () => read_command(edit connection))  // The rest may never come.
  }

  pacing.wait_until_summed()
  match command {
    :subscribe(request) => Feed.subscribe(student, request)
    :restart => Feed.restart(student)
    :sign_in(_) | :tune(_) | :sweep(_) | :reference(_) => fail Refusal.not_allowed
  }
}

// A write that's waiting doesn't notice when a student closes just the sending side. The pause is
// for answering what was sent before the close.
fn wait_until_gone(socket: net.Conn) {
  _ = Net.wait_for_close(socket)
  _ = tasks.sleep(500ms)
}

fn send_waiting(edit connection: Connection, student: StudentId) {
  send_outbox(edit connection, student, pacing.take_outbox(student))
}

// Small frames are sent together, since a write for each would be slower than making them.
fn send_outbox(edit connection: Connection, student: StudentId, outbox: Outbox) {
  var batch = List<u8>()
  if outbox.missed > 0 { batch.append(wire.encode_missed(outbox.missed)) }
  for message in outbox.messages {
    batch.append(wire.encode(message))
    if batch.size >= batch_size { send(edit connection, student, replace(edit batch, [])) }
  }

  send(edit connection, student, batch)
}

// Connection.send doesn't say when the connection is full, so it's only used to wait for room.
fn send(edit connection: Connection, student: StudentId, bytes: [u8]) {
  var rest = bytes
  while not rest.is_empty() {
    :sent(count) = Net.write_some(connection.socket, rest) else fail listener.EndReason.aborted
    rest = rest[count..]
    if count == 0 {
      pacing.while_stalled(student, () => {
        connection.send(rest[..1])
        connection.flush()
      })

      rest = rest[1..]
    }
  }
}

// The listener calls this whenever a connection ends, unless handle_connection returned normally.
pub fn send_goodbye(socket: net.Conn, reason: listener.EndReason) {
  // A client that's turned away gets error 3, and nobody else is sent anything.
  claim Net.write.calls.size == if reason is :full { 1 } else { 0 }
  claim before Net.write(_, bytes) { bytes.get(4) == 0xff and bytes.get(5) == 3 }

  match reason {
    :full => _ = Net.write(socket, wire.encode_refusal(:full))
    :draining | :idle | :too_long | :stopped(_) | :closed | :aborted => {}
  }
}
