// Handles one connection.
import net
import server/listener { Connection }
import ./wire { Command, Refusal }

pub const options: listener.Options = listener.Options {
  files_per_connection: 0,
  shutdown_timeout: 4s,
}

// A refusal always ends the connection, since the client may be speaking some other protocol.
pub fn handle_connection(edit connection: Connection) {
  serve_student(edit connection) catch Refusal(refusal) {
    connection.send(wire.encode_refusal(refusal))
  }
}

fn serve_student(edit connection: Connection) {
  loop {
    match read_command(edit connection) {
      :subscribe(request) => connection.send(wire.encode_status(request))
    }
  }
}

fn read_command(edit connection: Connection) -> Command {
  connection.mark_idle()
  size = Int(connection.read_exact(4).load_be32(0))
  if size > wire.max_body_size { fail Refusal.malformed }
  wire.decode(connection.read_exact(size))
}

// The listener calls this whenever a connection ends, unless handle_connection returned normally.
pub fn send_goodbye(socket: net.Conn, reason: listener.EndReason) {
  match reason {
    :full => _ = Net.write(socket, wire.encode_refusal(:full))
    :draining | :idle | :too_long | :stopped(_) | :closed | :aborted => {}
  }
}
