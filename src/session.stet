// Handles one connection, whose first frame says whether it's a student's or the receiver's.
import net
import tasks
import server/auth_throttle
import server/config { Tokens }
import server/listener { Connection }
import ./broker { Broker, ReceiverId }
import ./spectrum { Request }
import ./wire { Command, Refusal }

pub const options: listener.Options = listener.Options {
  files_per_connection: 0,
  request_read_timeout: 60s,
  shutdown_timeout: 4s,
}

const feed_changed = tasks.Notify.new()

pub shared port Feed = Broker { attach_receiver, detach_receiver, is_receiver }

// A refusal always ends the connection, since the client may be speaking some other protocol.
pub fn handle_connection(edit connection: Connection, tokens: Tokens) {
  serve(edit connection, tokens) catch Refusal(refusal) {
    connection.send(wire.encode_refusal(refusal))
  }
}

fn serve(edit connection: Connection, tokens: Tokens) {
  match read_command(edit connection) {
    :subscribe(request) => serve_student(edit connection, request)
    :sign_in(token) => {
      :valid(_) = auth_throttle.verify_token_text(connection.socket, token, tokens)
        else fail Refusal.bad_token
      serve_receiver(edit connection)
    }
  }
}

fn serve_student(edit connection: Connection, first_request: Request) {
  connection.send(wire.encode_status(first_request))
  loop {
    :subscribe(request) = read_command(edit connection) else fail Refusal.not_allowed
    connection.send(wire.encode_status(request))
  }
}

// However its connection ends, the receiver is detached.
unique type Receiver { id: ReceiverId } cleanup Feed.detach_receiver(id)

fn serve_receiver(edit connection: Connection) {
  receiver = Receiver { id: Feed.attach_receiver() }
  feed_changed.wake_all()
  connection.send(wire.encode_signed_in())
  loop {
    // The dish may be silent for as long as it likes. TCP keepalive finds a dead connection.
    connection.mark_idle()
    _ = connection.wait_for_input_or(feed_changed, forever, () => not Feed.is_receiver(receiver.id))
    if not Feed.is_receiver(receiver.id) { fail Refusal.replaced }
    match read_command(edit connection) {
      :subscribe(_) | :sign_in(_) => fail Refusal.not_allowed
    }
  }
}

fn read_command(edit connection: Connection) -> Command {
  connection.mark_idle()
  size = Int(connection.read_exact(4).load_be32(0))
  if size > wire.max_body_size { fail Refusal.malformed }
  wire.decode(connection.read_exact(size))
}

// The listener calls this whenever a connection ends, unless handle_connection returned normally.
pub fn send_goodbye(socket: net.Conn, reason: listener.EndReason) {
  match reason {
    :full => _ = Net.write(socket, wire.encode_refusal(:full))
    :draining | :idle | :too_long | :stopped(_) | :closed | :aborted => {}
  }
}
