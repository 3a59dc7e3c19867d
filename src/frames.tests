// Builds frames as README.md describes them, without any of the broker's code.

pub const live: u8 = 1
pub const outside: u8 = 2
pub const too_fine: u8 = 3

pub const malformed: u8 = 1
pub const bad_request: u8 = 2
pub const full: u8 = 3
pub const bad_token: u8 = 4
pub const not_allowed: u8 = 5
pub const replaced: u8 = 6
pub const bad_tuning: u8 = 7
pub const bad_sweep: u8 = 8

pub fn number(value: Int, size: Size) -> List<u8> { copy u64(value).be_bytes()[8 - size..] }

pub fn frame(kind: u8, fields: [u8]) -> List<u8> {
  concat([number(fields.size + 1, 4), [kind], fields])
}

pub data Ask { low: Int, high: Int, width: Int, sweeps: Int }

fn Ask.fields(self) -> List<u8> {
  number(@low, 8) + number(@high, 8) + number(@width, 8) + number(@sweeps, 2)
}

pub fn subscribe(ask: Ask) -> List<u8> { frame(0x01, ask.fields()) }

pub fn compare(ask: Ask) -> List<u8> { frame(0x06, ask.fields()) }

pub fn restart() -> List<u8> { frame(0x07, []) }

pub fn sign_in(token: [u8]) -> List<u8> { frame(0x02, token) }

pub fn signed_in() -> List<u8> { frame(0x84, []) }

pub data Dial { low: Int, high: Int, channels: Int }

fn Dial.fields(self) -> List<u8> { number(@low, 8) + number(@high, 8) + number(@channels, 4) }

pub fn tune(dial: Dial) -> List<u8> { frame(0x03, dial.fields()) }

pub fn off_air(ask: Ask) -> List<u8> { frame(0x81, ask.fields() + [0]) }

pub fn status(ask: Ask, coverage: u8, tuning: Int, dial: Dial) -> List<u8> {
  frame(0x81, ask.fields() + [coverage] + number(tuning, 8) + dial.fields())
}

// A negative number stands for a flagged reading of that size.
fn readings(powers: [Int]) -> List<u8> {
  powers.flat_map(power => number(power.abs(), 4) + [u8(Int(power < 0))])
}

pub fn sweep(powers: [Int]) -> List<u8> { frame(0x04, readings(powers)) }

pub fn reference(powers: [Int]) -> List<u8> { frame(0x05, readings(powers)) }

// Each value is a sum and a count.
pub fn slice(ask: Ask, tuning: Int, first_sweep: Int, values: [(Int, Int)]) -> List<u8> {
  totals = values.flat_map(((sum, count)) => number(sum, 8) + number(count, 4))
  frame(0x82, ask.fields() + number(tuning, 8) + number(first_sweep, 8) + totals)
}

// `references` is the first one's number and how many there are. Each value is a sum and a count of
// the sweeps, and then of the references.
pub fn comparison(
  ask: Ask,
  tuning: Int,
  first_sweep: Int,
  references: (Int, Int),
  values: [(Int, Int, Int, Int)],
) -> List<u8> {
  numbers =
    number(tuning, 8) + number(first_sweep, 8) + number(references.0, 8) + number(references.1, 2)
  totals = values.flat_map(
    value => number(value.0, 8) + number(value.1, 4) + number(value.2, 8) + number(value.3, 4)
  )
  frame(0x85, ask.fields() + numbers + totals)
}

pub fn missed(slices: Int) -> List<u8> { frame(0x83, number(slices, 8)) }

pub fn error(code: u8, reason: [u8]) -> List<u8> { frame(0xff, [code] + reason) }

// Cuts bytes into the whole frames that they begin with.
pub fn split(bytes: [u8]) -> List<List<u8>> {
  var found = List<List<u8>>(), rest = bytes
  while rest.be32(0) is some(size) and rest.size >= 4 + Int(size) {
    found.push(rest[..4 + Int(size)])
    rest = rest[4 + Int(size)..]
  }

  found
}
