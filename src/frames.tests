// Builds frames as README.md describes them, without any of the broker's code.

pub const off_air: u8 = 0

pub const malformed: u8 = 1
pub const bad_request: u8 = 2
pub const bad_token: u8 = 4
pub const not_allowed: u8 = 5
pub const replaced: u8 = 6

pub fn number(value: Int, size: Size) -> List<u8> { copy u64(value).be_bytes()[8 - size..] }

pub fn frame(kind: u8, fields: [u8]) -> List<u8> {
  concat([number(fields.size + 1, 4), [kind], fields])
}

pub data Ask { low: Int, high: Int, width: Int, sweeps: Int }

fn Ask.fields(self) -> List<u8> {
  number(@low, 8) + number(@high, 8) + number(@width, 8) + number(@sweeps, 2)
}

pub fn subscribe(ask: Ask) -> List<u8> { frame(0x01, ask.fields()) }

pub fn sign_in(token: [u8]) -> List<u8> { frame(0x02, token) }

pub fn signed_in() -> List<u8> { frame(0x84, []) }

pub fn status(ask: Ask, coverage: u8) -> List<u8> { frame(0x81, ask.fields() + [coverage]) }
