import ./accumulator { Accumulator }
import ./row { Reading, Row }
import ./spectrum { Band }

const every_channel: Request = Request { low: 0, high: 65_536, width: 1, sweeps: 1 }

fn tuning(number: Size) -> Tuning {
  Tuning { number, band: Band { low: 0, high: 65_536, channels: 65_536 } }
}

fn status(number: Size) -> Message {
  :status(Status { request: every_channel, tuning: tuning(number) })
}

fn largest_slice(compares: Bool = false) -> Message {
  var accumulator = Accumulator.new(Request { ..every_channel, compares }, tuning(1), 0)
  sweep = Row.new(tuning(1), 0, List.filled(65_536, Reading { power: 1, is_flagged: false }))
  :slice(
    Frozen.of(
      accumulator.add(sweep, none, proof_only([])) else panic("one sweep completes the slice")
    )
  )
}

fn Outbox.summary(self) -> List<Text> {
  @messages.map(message => match message {
    :status(told) => "status {told.tuning?.number else 0}"
    :slice(_) => "slice"
  })
}

test "an outbox that overflows counts its slices as missed, and keeps its latest status" {
  slice = largest_slice()
  var outbox = Outbox.new()
  for message in [status(1), slice, status(2), slice, slice] { outbox.add(message) }
  expect outbox.missed == 0 and outbox.messages.size == 5

  outbox.add(slice)
  expect outbox.missed == 3 and outbox.summary() == ["status 2", "slice"]
  for _ in 0..3 { outbox.add(slice) }
  expect outbox.missed == 6 and outbox.summary() == ["status 2", "slice"]
}

test "one of the largest Comparisons fits, and one that's dropped counts as a slice" {
  comparison = largest_slice(compares: true)
  var outbox = Outbox.new()
  for message in [status(1), comparison] { outbox.add(message) }
  expect outbox.missed == 0 and outbox.summary() == ["status 1", "slice"]

  outbox.add(comparison)
  expect outbox.missed == 1 and outbox.summary() == ["status 1", "slice"]
}

test "statuses alone can't grow without limit" {
  var outbox = Outbox.new()
  for number in 1..=16_385 { outbox.add(status(number)) }
  expect outbox.missed == 0 and outbox.summary() == ["status 16384", "status 16385"]
}
