// Helpers for scenes whose connections have names, and read all that has arrived.
import server/scenarios { write_bytes }
import ../frames { Ask, Dial, compare, live, sign_in, status, subscribe, sweep, tune }
import ../main { token, with_server }

pub const four: Dial = Dial { low: 100, high: 140, channels: 4 }
pub const halves: Ask = Ask { low: 100, high: 140, width: 20, sweeps: 2 }
pub const thirds: Ask = Ask { ..halves, sweeps: 3 }

pub fn live_thirds() -> List<u8> { status(thirds, live, 1, four) }

// Each sweep has the same power in all four channels.
pub fn flat_sweeps(powers: [Int]) -> List<u8> { powers.flat_map(power => sweep([power; 4])) }

// Sends bytes on the named connection, which stays open, and returns what arrives within a second.
pub fn send(connection: Str, bytes: [u8]) -> List<u8> { write_bytes(connection, bytes, 1s).bytes() }

pub fn receive(connection: Str) -> List<u8> { send(connection, []) }

// Sends frames from the receiver, which gets no answer to them.
pub fn publish(bytes: [u8]) { expect send("dish", bytes).is_empty() }

// Returns the error's code, if the broker answers with just an error and closes the connection.
pub fn refusal_of(connection: Str, bytes: [u8]) -> u8? {
  reply = write_bytes(connection, bytes, 1s)
  answer = reply.bytes()
  is_error = answer.get(4) == 0xff and answer.load_be32(0) == answer.size - 4
  if is_error and reply.is_closed() { answer[5] } else { none }
}

pub fn is_dropped(connection: Str) -> Bool { write_bytes(connection, [], 1s).is_closed() }

pub fn start_receiver(connection: Str) {
  expect send(connection, sign_in(token)) == frames.signed_in()
}

// Runs `scenario` once the dish is tuned to `four` and Ann has asked for `ask`.
pub fn with_class(ask: Ask = halves, compares: Bool = false, scenario: fn()) {
  with_server(() => {
    start_receiver("dish")
    publish(tune(four))
    request = if compares { compare(ask) } else { subscribe(ask) }
    expect send("ann", request) == status(ask, live, 1, four)
    scenario()
  })
}

// Takes every place but Ann's.
pub fn fill_the_class() {
  for i in 0..99 { expect send("student-{i}", subscribe(halves)).get(4) == 0x81 }
}
