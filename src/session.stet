// Greets a connection, whose first frame says whether it's a student's or the receiver's, and tells
// it why if it's refused.
import net
import tasks
import server/auth_throttle
import server/config { Tokens }
import server/listener { Connection }
import ./broker { Denial }
import ./commands { read_command }
import ./feed { Feed }
import ./limits { frame_timeout }
import ./receiver_session
import ./student_session
import ./wire { Refusal }

// A refusal always ends the connection, since the client may be speaking some other protocol.
pub fn handle_connection(edit connection: Connection, tokens: Tokens) {
  serve(edit connection, tokens) catch e {
    refusal = match e {
      Refusal(refusal) => refusal
      Denial(denial) => refusal_for(denial)
      listener.EndReason(reason) => fail reason
    }

    connection.send(wire.encode_refusal(refusal))
  }
}

table refusal_for(denial: Denial) -> Refusal {
  :full      => :full
  :replaced  => :replaced
  :wrong_row => :bad_row
}

fn serve(edit connection: Connection, tokens: Tokens) {
  claim before Feed.attach_receiver() { auth_throttle.verify_token_text returned :valid(_) }
  claim before auth_throttle.verify_token_text(_, token, accepted) {
    last read_command returned :sign_in(sent) and sent == token and identical(accepted, tokens)
  }

  claim before Feed.join(request) {
    last read_command returned :subscribe(sent) and sent == request
  }

  // The listener only starts timing a frame at its first byte, which may itself take a minute.
  tasks.limit_waits(frame_timeout, () => wait_for_first_frame(edit connection))
  match read_command(edit connection) {
    :subscribe(request) => student_session.serve(edit connection, request)
    :sign_in(token) => {
      :valid(_) = auth_throttle.verify_token_text(connection.socket, token, tokens)
        else fail Refusal.bad_token
      receiver_session.serve(edit connection)
    }
    :tune(_) | :sweep(_) | :reference(_) | :restart => fail Refusal.not_allowed
  }
}

// It only peeks, since a full listener won't end a newcomer once any of its input has been taken.
fn wait_for_first_frame(edit connection: Connection) {
  claim connection.consumed == old connection.consumed

  connection.mark_idle()
  size = Int(connection.peek(4).load_be32(0))
  if size > wire.max_body_size { fail Refusal.malformed }
  _ = connection.peek(4 + size)
}

// The listener calls this whenever a connection ends, unless handle_connection returned normally.
pub fn send_goodbye(socket: net.Conn, reason: listener.EndReason) {
  // A client that's turned away gets error 3, and nobody else is sent anything.
  claim Net.write.calls.size == if reason is :full { 1 } else { 0 }
  claim before Net.write(_, bytes) { bytes.get(4) == 0xff and bytes.get(5) == 3 }

  match reason {
    :full => _ = Net.write(socket, wire.encode_refusal(:full))
    :draining | :idle | :too_long | :stopped(_) | :closed | :aborted => {}
  }
}
