// The listener's limits, and how many students this machine has room for.
import server/listener
import ./broker { Capacity, max_students }
import ./outbox { max_backlog }

pub const frame_timeout = 60s

pub const listener_options: listener.Options = listener.Options {
  files_per_connection: 0,

  // A newcomer uses under a tenth of this, so a crowd of them can't take the students' memory.
  memory_per_connection: 256 << 10,
  request_read_timeout: frame_timeout,
  shutdown_timeout: 4s,

  // A client that's refused keeps its connection while it goes on sending, for four times this.
  close_wait: 100ms,

  // When the core is busy, the listener can make new callers wait in line. A student who's ready
  // for more would then wait behind all those who have stalled.
  queues_new_callers: false,
}

const memory_per_seat = 3 * max_backlog  // one outbox being sent, one filling, and the sums

// One is for the receiver, and one for its replacement, in case its connection dies unnoticed.
const receiver_seats = 2

// These are for receivers and newcomers. A full listener only makes room at once if more than three
// of its connections are newcomers.
const spare_connections = 8

// Returns how many students this machine has room for, or none if there's no room.
pub fn machine_capacity() -> Capacity? {
  seated = listener.Options { ..listener_options, memory_per_connection: memory_per_seat }
  student_capacity(seated.effective_max_connections(), listener_options.effective_max_connections())
}

// A seat is the memory to serve a student or a receiver. A newcomer only needs a connection.
fn student_capacity(seats: Int, connections: Int) -> Capacity? {
  claim (result is not none) == (seats >= 3 and connections >= 9)
  claim if result is some(students) { students == min(min(seats - 2, connections - 8), 100) }

  if seats <= receiver_seats or connections <= spare_connections { return none }
  min(min(seats - receiver_seats, connections - spare_connections), max_students)
}
