// Helpers for scenes that have to say just when a student reads.
import net
import tasks
import server/listener
import server/scenarios { wait }
import ../frames { Ask, Dial, live, sign_in, status, subscribe, sweep, tune }
import ../main { token }

// A student who reads a frame at a time, where `receive` takes all that's waiting.
pub data Reader {
  connection: listener.Connection,
  slices: Int = 0,
  missed: Int = 0,
  statuses: Int = 0,
}

// The dish has to be on its first tuning, with no sweeps so far.
pub fn Reader.new(ask: Ask, dial: Dial) -> Reader {
  socket = net.connect("127.0.0.1", scenarios.port)
  var reader = Reader { connection: listener.wrap_outgoing(socket.into_id(), 5s) }
  reader.send(subscribe(ask))
  expect reader.next_frame() == status(ask, live, 1, dial)
  reader
}

pub fn Reader.send(self, bytes: [u8]) { expect Net.write(@connection.socket, bytes) is :sent }

pub fn Reader.next_frame(edit self) -> List<u8> {
  size = Int(@connection.peek(4).load_be32(0))
  @connection.read_exact(4 + size)
}

// A slice has to be the very next one that hasn't been accounted for.
pub fn Reader.read_one(edit self) {
  bytes = @next_frame()
  match bytes[4] {
    0x81 => @statuses += 1
    0x83 => @missed += Int(bytes.load_be64(5))
    else => {
      expect bytes[4] == 0x82 and bytes.load_be64(39) == @slices + @missed
      @slices += 1
    }
  }
}

pub fn Reader.catch_up(edit self, sweeps: Int) {
  while @slices + @missed < sweeps { @read_one() }
  expect @slices + @missed == sweeps
}

pub fn Reader.expect_error_and_close(edit self, code: u8) {
  error = @next_frame()
  expect error[4] == 0xff and error[5] == code
  expect @connection.peek(1) fails :closed
}

// Returns the connection of a receiver that has tuned.
pub fn tuned_dish(dial: Dial) -> net.Conn {
  dish = net.connect("127.0.0.1", scenarios.port)
  expect Net.write(dish, sign_in(token) + tune(dial)) is :sent
  wait(1s)
  dish
}

// Sends ten sweeps a second, and expects never to be held up.
pub fn send_sweeps(dish: net.Conn, dial: Dial, count: Int) {
  row = sweep(List.filled(dial.channels, 3))
  for _ in 0..count {
    expect tasks.limit_waits(50ms, () => Net.write(dish, row)) is :sent
    _ = tasks.sleep(100ms)
  }
}
