// The bytes of the protocol, which README.md describes. A frame is a four-byte size and then a
// body, whose first byte is its type. Every number is unsigned and big-endian.
import cursor { Cursor }
import ./accumulator { References, Slice }
import ./outbox { Message, Status }
import ./row { Reading, Total }
import ./spectrum { Band, ChannelCount, Coverage, Hertz, Request, SweepCount, max_channels }

const request_size = 26
const band_size = 20
const reading_size = 5
pub const max_token_size = 255

// Only a receiver that has signed in may send a large frame.
pub const max_body_size = 1 + max_token_size
pub const max_receiver_body_size = 1 + reading_size * max_channels

// What a client can send.
pub type Command =
  | subscribe(Request)
  | sign_in(token: Text)
  | tune(Band)
  | sweep(List<Reading>)
  | reference(List<Reading>)
  | restart

// Why the broker ends a connection.
pub table Refusal | code: u8 | reason: Str {
  malformed       | 1        | "that frame has an unknown type or the wrong size"
  bad_request     | 2        | "ask for 1 or more whole widths up to 3 THz, and 1 or more sweeps"
  full            | 3        | "the broker is full"
  bad_token       | 4        | "that isn't the receiver's token"
  not_allowed     | 5        | "this connection may not send that frame"
  replaced        | 6        | "another receiver has signed in"
  bad_tuning      | 7        | "tune to a range up to 3 THz, with 1 to 65,536 channels"
  bad_row         | 8        | "tune first, then send a reading and a flag of 0 or 1 for each channel"
}

// These describe a frame by the positions in README.md, without the code that reads or writes it.
spec fn is_frame(bytes: [u8], kind: Int) -> Bool {
  bytes.size >= 5 and bytes.load_be32(0) == bytes.size - 4 and bytes[4] == kind
}

spec fn holds_request(bytes: [u8], at: Size, request: Request) -> Bool {
  bytes.size >= at + 26
    and bytes.load_be64(at) == request.low
    and bytes.load_be64(at + 8) == request.high
    and bytes.load_be64(at + 16) == request.width
    and bytes.load_be16(at + 24) == request.sweeps
}

spec fn holds_band(bytes: [u8], at: Size, band: Band) -> Bool {
  bytes.size >= at + 20
    and bytes.load_be64(at) == band.low
    and bytes.load_be64(at + 8) == band.high
    and bytes.load_be32(at + 16) == band.channels
}

spec fn holds_readings(bytes: [u8], readings: [Reading]) -> Bool {
  bytes.size == 5 * readings.size and every channel, reading in readings {
    bytes.load_be32(5 * channel) == reading.power
      and bytes[5 * channel + 4] == if reading.is_flagged { 1 } else { 0 }
  }
}

pub spec fn is_body_of(body: [u8], command: Command) -> Bool {
  body.size >= 1 and match command {
    :subscribe(request) => body[0] == (if request.compares { 0x06 } else { 0x01 })
      and body.size == 27
      and holds_request(body, 1, request)
    :sign_in(token) => body[0] == 0x02 and body[1..] == token.bytes
    :tune(band) => body[0] == 0x03 and body.size == 21 and holds_band(body, 1, band)
    :sweep(readings) => body[0] == 0x04 and holds_readings(body[1..], readings)
    :reference(readings) => body[0] == 0x05 and holds_readings(body[1..], readings)
    :restart => body[0] == 0x07 and body.size == 1
  }
}

// Whether the bytes begin with all of a frame.
pub fn has_whole_frame(bytes: [u8]) -> Bool {
  bytes.be32(0) is some(size) and bytes.size - 4 >= size
}

pub fn decode(body: [u8]) -> Command fails Refusal {
  claim if succeeds { is_body_of(body, result) }

  // No well-formed request, tuning, sweep, reference or Restart is refused.
  claim every command: Command {
    if command is not :sign_in(_) and is_body_of(body, command) { succeeds }
  }

  // A request or a Tune is malformed just when its size is wrong, and only one of the right size is
  // blamed on its numbers.
  claim if body.first() is some(0x01 | 0x06) { (fails :malformed) == (body.size != 27) }
  claim if body.first() == 0x03 { (fails :malformed) == (body.size != 21) }
  claim if fails :bad_request { body.size == 27 and body[0] is 0x01 | 0x06 }
  claim if fails :bad_tuning { body.size == 21 and body[0] == 0x03 }

  var input = cursor.new(body)
  command = parse_command(edit input) catch cursor.Error(_) { fail Refusal.malformed }
  if not input.is_at_end() { fail Refusal.malformed }
  command
}

fn parse_command(edit input: Cursor) -> Command {
  match input.u8() {
    0x01 => :subscribe(parse_request(edit input, compares: false) else fail Refusal.bad_request)
    0x02 => :sign_in(input.bytes(input.remaining()).utf8() else fail Refusal.bad_token)
    0x03 => :tune(parse_band(edit input) else fail Refusal.bad_tuning)
    0x04 => :sweep(parse_readings(input.bytes(input.remaining())) else fail Refusal.bad_row)
    0x05 => :reference(parse_readings(input.bytes(input.remaining())) else fail Refusal.bad_row)
    0x06 => :subscribe(parse_request(edit input, compares: true) else fail Refusal.bad_request)
    0x07 => :restart
    else => fail Refusal.malformed
  }
}

fn parse_request(edit input: Cursor, compares: Bool) -> Request? {
  if input.remaining() != request_size { fail Refusal.malformed }
  low = try Hertz.of(input.be64())
  high = try Hertz.of(input.be64())
  width = try Hertz.of(input.be64())
  sweeps = try SweepCount.of(input.be16())
  Request.of(low, high, width, sweeps, compares)
}

fn parse_band(edit input: Cursor) -> Band? {
  if input.remaining() != band_size { fail Refusal.malformed }
  low = try Hertz.of(input.be64())
  high = try Hertz.of(input.be64())
  Band.of(low, high, try ChannelCount.of(input.be32()))
}

fn parse_readings(bytes: [u8]) -> List<Reading>? {
  claim (result is not none)
    == (bytes.size % 5 == 0 and every channel in 0..bytes.size / 5 { bytes[5 * channel + 4] <= 1 })
  claim if result is some(found) {
    found.size * reading_size == bytes.size and every channel, reading in found {
      reading.power == bytes.load_be32(5 * channel)
        and reading.is_flagged == (bytes[5 * channel + 4] != 0)
    }
  }

  if bytes.size % reading_size != 0 { return none }
  var readings = List<Reading>()
  for channel in 0..bytes.size / reading_size {
    at = channel * reading_size
    flag = bytes[at + 4]
    if flag > 1 { return none }
    readings.push(Reading { power: bytes.load_be32(at), is_flagged: flag == 1 })
  }

  readings
}

spec fn is_status_frame(bytes: [u8], status: Status) -> Bool {
  is_frame(bytes, 0x81)
    and holds_request(bytes, 5, status.request)
    and if status.tuning is some(tuning) {
      bytes.size == 60
        and bytes[31] == code_on_air(status.request, tuning.band)
        and bytes.load_be64(32) == tuning.number
        and holds_band(bytes, 40, tuning.band)
    } else {
      bytes.size == 32 and bytes[31] == 0
    }
}

spec fn code_on_air(request: Request, band: Band) -> Int {
  if request.low < band.low or request.high > band.high { return 2 }
  if request.fits(band) { 1 } else { 3 }
}

// A Slice and a Comparison begin alike.
spec fn holds_slice_header(bytes: [u8], slice: Slice) -> Bool {
  bytes.size >= 47
    and holds_request(bytes, 5, slice.request)
    and bytes.load_be64(31) == slice.tuning.number
    and bytes.load_be64(39) == slice.first_sweep
}

spec fn is_slice_frame(bytes: [u8], slice: Slice) -> Bool {
  is_frame(bytes, 0x82)
    and holds_slice_header(bytes, slice)
    and holds_totals(bytes, 47, slice.totals)
}

spec fn is_comparison_frame(bytes: [u8], slice: Slice, references: References) -> Bool {
  is_frame(bytes, 0x85)
    and holds_slice_header(bytes, slice)
    and bytes.load_be64(47) == references.first
    and bytes.load_be16(55) == references.count
    and holds_pairs(bytes, 57, slice.totals, references.totals)
}

pub fn encode(message: Message) -> List<u8> {
  claim match message {
    :status(status) => is_status_frame(result, status)
    :slice(slice) if slice.request.compares =>
      slice.references is some(references) and is_comparison_frame(result, slice.value, references)
    :slice(slice) => is_slice_frame(result, slice.value)
  }

  match message {
    :status(status) => encode_status(status)
    :slice(slice) => match slice.references {
      some(references) => encode_comparison(slice.value, references)
      none => encode_slice(slice.value)
    }
  }
}

fn encode_status(status: Status) -> List<u8> {
  claim is_status_frame(result, status)

  var bytes = start_frame(0x81)
  put_request(edit bytes, status.request)
  bytes.push(coverage_code(status.request.coverage(status.tuning)))
  if status.tuning is some(tuning) {
    bytes.put_be64(u64(tuning.number))
    bytes.put_be64(u64(tuning.band.low))
    bytes.put_be64(u64(tuning.band.high))
    bytes.put_be32(u32(tuning.band.channels))
  }

  finish_frame(bytes)
}

table coverage_code(coverage: Coverage) -> u8 {
  :off_air  => 0
  :live     => 1
  :outside  => 2
  :too_fine => 3
}

fn encode_slice(slice: Slice) -> List<u8> {
  claim is_slice_frame(result, slice)

  var bytes = start_frame(0x82)
  put_slice_header(edit bytes, slice)
  put_totals(edit bytes, slice.totals)
  finish_frame(bytes)
}

spec fn holds_totals(bytes: [u8], start: Int, totals: [Total]) -> Bool {
  bytes.size == start + 12 * totals.size and every index, total in totals {
    bytes.be64(start + 12 * index) == total.sum
      and bytes.be32(start + 12 * index + 8) == total.count
  }
}

fn put_totals(edit bytes: List<u8>, totals: [Total]) {
  claim holds_totals(bytes, old bytes.size, totals) and bytes[..old bytes.size] == old bytes

  bytes.reserve(12 * totals.size)
  for total in totals {
    bytes.put_be64(total.sum)
    bytes.put_be32(total.count)
  }
}

fn encode_comparison(slice: Slice, references: References) -> List<u8> {
  proved require references.totals.size == slice.totals.size
  claim is_comparison_frame(result, slice, references)

  var bytes = start_frame(0x85)
  put_slice_header(edit bytes, slice)
  bytes.put_be64(u64(references.first))
  bytes.put_be16(u16(references.count))
  put_pairs(edit bytes, slice.totals, references.totals)
  finish_frame(bytes)
}

spec fn holds_pairs(bytes: [u8], start: Int, totals: [Total], references: [Total]) -> Bool {
  bytes.size == start + 24 * totals.size
    and references.size == totals.size
    and every index, total in totals {
      bytes.be64(start + 24 * index) == total.sum
        and bytes.be32(start + 24 * index + 8) == total.count
        and bytes.be64(start + 24 * index + 12) == references[index].sum
        and bytes.be32(start + 24 * index + 20) == references[index].count
    }
}

fn put_pairs(edit bytes: List<u8>, totals: [Total], references: [Total]) {
  proved require references.size == totals.size
  claim holds_pairs(bytes, old bytes.size, totals, references)
    and bytes[..old bytes.size] == old bytes

  for index, total in totals {
    invariant holds_pairs(bytes, old bytes.size, totals[..index], references[..index])

    bytes.put_be64(total.sum)
    bytes.put_be32(total.count)
    bytes.put_be64(references[index].sum)
    bytes.put_be32(references[index].count)
  }
}

pub fn encode_missed(slices: Size) -> List<u8> {
  claim is_frame(result, 0x83) and result.size == 13 and result.load_be64(5) == slices

  var bytes = start_frame(0x83)
  bytes.put_be64(u64(slices))
  finish_frame(bytes)
}

pub fn encode_signed_in() -> List<u8> {
  claim is_frame(result, 0x84) and result.size == 5

  finish_frame(start_frame(0x84))
}

pub fn encode_refusal(refusal: Refusal) -> List<u8> {
  claim is_frame(result, 0xff) and result.get(5) == refusal.code
  claim result[6..] == refusal.reason.bytes

  var bytes = start_frame(0xff)
  bytes.push(refusal.code)
  bytes.extend(refusal.reason)
  finish_frame(bytes)
}

fn put_request(edit bytes: List<u8>, request: Request) {
  bytes.put_be64(u64(request.low))
  bytes.put_be64(u64(request.high))
  bytes.put_be64(u64(request.width))
  bytes.put_be16(u16(request.sweeps))
}

fn put_slice_header(edit bytes: List<u8>, slice: Slice) {
  proved require bytes.size == 5
  claim bytes.size == 47 and holds_slice_header(bytes, slice) and bytes[..5] == old bytes

  put_request(edit bytes, slice.request)
  bytes.put_be64(u64(slice.tuning.number))
  bytes.put_be64(u64(slice.first_sweep))
}

// This leaves room for the size, so that a large frame needn't be copied to put that in front.
fn start_frame(kind: u8) -> List<u8> {
  var bytes = List<u8>()
  bytes.put_be32(0)
  bytes.push(kind)
  bytes
}

fn finish_frame(take bytes: List<u8>) -> List<u8> {
  require 5 <= bytes.size < 1 << 32
  claim result.size == old bytes.size and result.load_be32(0) == result.size - 4
  claim result[4..] == (old bytes)[4..]

  bytes.store_be32(0, u32(bytes.size - 4))
  bytes
}
