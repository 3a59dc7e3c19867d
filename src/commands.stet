// Reads a client's frames from its connection.
import server/listener { Connection }
import ./pacing
import ./wire { Command, Refusal }

pub fn read_command(edit connection: Connection, max_size: Size = wire.max_body_size) -> Command {
  // It takes exactly one frame from the connection, however that was split into packets.
  claim if succeeds {
    taken = connection.consumed[(old connection.consumed).size..]
    taken.size >= 4 and taken.load_be32(0) == taken.size - 4 and wire.is_body_of(taken[4..], result)
  }

  pacing.yield_between_frames()
  connection.mark_idle()
  size = Int(connection.read_exact(4).load_be32(0))
  if size > max_size { fail Refusal.malformed }
  wire.decode(connection.read_exact(size))
}
