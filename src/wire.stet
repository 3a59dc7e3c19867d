// The bytes of the protocol, which README.md describes. A frame is a four-byte size and then a
// body, whose first byte is its type. Every number is unsigned and big-endian.
import cursor { Cursor }
import ./spectrum { Hertz, Request, SweepCount }

pub const max_body_size = 256

// What a client can send.
pub type Command = subscribe(Request) | sign_in(token: Text)

// Why the broker ends a connection.
pub table Refusal | code: u8 | reason: Str {
  malformed       | 1        | "that frame has an unknown type or the wrong size"
  bad_request     | 2        | "ask for 1 or more whole widths up to 3 THz, and 1 or more sweeps"
  full            | 3        | "the broker is full"
  bad_token       | 4        | "that isn't the receiver's token"
  not_allowed     | 5        | "this connection may not send that frame"
  replaced        | 6        | "another receiver has signed in"
}

pub fn decode(body: [u8]) -> Command fails Refusal {
  var input = cursor.new(body)
  command = read_command(edit input) catch cursor.Error(_) { fail Refusal.malformed }
  if not input.is_at_end() { fail Refusal.malformed }
  command
}

fn read_command(edit input: Cursor) -> Command {
  match input.u8() {
    0x01 => :subscribe(read_request(edit input) else fail Refusal.bad_request)
    0x02 => :sign_in(input.bytes(input.remaining()).utf8() else fail Refusal.bad_token)
    else => fail Refusal.malformed
  }
}

fn read_request(edit input: Cursor) -> Request? {
  low = try Hertz.of(input.be64())
  high = try Hertz.of(input.be64())
  width = try Hertz.of(input.be64())
  sweeps = try SweepCount.of(input.be16())
  Request.of(low, high, width, sweeps)
}

// Tells a student that the request stands, but that no receiver is tuned.
pub fn encode_status(request: Request) -> List<u8> {
  var body: List<u8> = [0x81]
  put_request(edit body, request)
  body.push(0)
  frame(body)
}

pub fn encode_signed_in() -> List<u8> { frame([0x84]) }

pub fn encode_refusal(refusal: Refusal) -> List<u8> {
  var body: List<u8> = [0xff, refusal.code]
  body.extend(refusal.reason)
  frame(body)
}

fn put_request(edit body: List<u8>, request: Request) {
  body.put_be64(u64(request.low))
  body.put_be64(u64(request.high))
  body.put_be64(u64(request.width))
  body.put_be16(u16(request.sweeps))
}

fn frame(body: [u8]) -> List<u8> { concat([u32(body.size).be_bytes(), body]) }
