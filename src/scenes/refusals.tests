// Which error each bad frame gets, and what a student is sent before it.
import server/scenarios { wait }
import ../frames {
  Ask, Dial, compare, frame, live, off_air, outside, reference, restart, sign_in, slice, status,
  subscribe, sweep, tune,
}
import ../main { token, with_server }
import ./clients {
  fill_the_class, four, halves, publish, receive, refusal_of, send, start_receiver, thirds,
  with_class,
}
import ./reader { Reader, send_sweeps, tuned_dish }
import ./slow_class {
  SlowStep, brimful, every_channel, wide, with_brimful_student, with_slow_class,
}

with scenarios

test "a request that makes no sense is refused" {
  ask = each(
    Ask { ..halves, high: 100 },
    Ask { ..halves, high: 80 },
    Ask { ..halves, width: 0 },
    Ask { ..halves, width: 30 },
    Ask { ..halves, width: 80 },
    Ask { ..halves, sweeps: 0 },
    Ask { ..halves, high: 3_000_000_000_020 },
  )

  with_server(() => {
    expect refusal_of("ann", subscribe(ask)) == frames.bad_request
  })
}

test "a frame of an unknown type or the wrong size is refused" {
  fields = subscribe(halves)[5..]
  bytes = each(
    frames.number(0, 4),
    frames.number(0xffff_ffff, 4),
    frame(0x7f, fields),
    frame(0x01, fields[1..]),
    frame(0x01, fields + [0]),
  )

  with_server(() => { expect refusal_of("ann", bytes) == frames.malformed })
}

// Each field is a value and its size in bytes.
fn packed(kind: u8, fields: [(Int, Size)]) -> List<u8> {
  frame(kind, fields.flat_map(((value, size)) => frames.number(value, size)))
}

test "a request or a Tune with a field of the wrong size isn't blamed on its numbers" {
  (connection, bytes) = each(
    ("ann", packed(0x01, [(100, 8), (140, 8), (20, 8), (3, 4)])),
    ("ann", packed(0x06, [(100, 8), (140, 8), (20, 8), (3, 4)])),
    ("ann", packed(0x01, [(1_420_000_000, 4), (1_420_800_000, 4), (50_000, 4), (20, 2)])),
    ("dish", packed(0x03, [(100, 8), (140, 8), (4, 8)])),
  )

  with_server(() => {
    start_receiver("dish")
    expect refusal_of(connection, bytes) == frames.malformed
  })
}

test "a request or a Tune of the wrong size gets error 1, whatever it holds and whoever sends it" {
  (kind, right_size) = each((u8(0x01), 26), (u8(0x06), 26), (u8(0x03), 20))
  size = each(0, 8, right_size - 1, right_size + 1, 255)
  fields = List.filled(size, each(u8(0), u8(0xff)))
  with_class(() => {
    for connection in ["stranger", "ann", "dish"] {
      expect refusal_of(connection, frame(kind, fields)) == frames.malformed
    }
  })
}

test "a tuning that makes no sense is refused" {
  dial = each(
    Dial { ..four, high: 100 },
    Dial { ..four, high: 3_000_000_000_001 },
    Dial { ..four, channels: 0 },
    Dial { ..four, channels: 65_537 },
  )

  with_server(() => {
    start_receiver("dish")
    expect refusal_of("dish", tune(dial)) == frames.bad_tuning
  })
}

test "a sweep that doesn't match the tuning is refused, and reaches nobody" {
  bad_flag = sweep([1, 2, 3, 4])[..24] + [2]
  bytes = each(
    sweep([]),
    sweep([1, 2, 3]),
    sweep([1, 2, 3, 4, 5]),
    frame(0x04, [0; 19]),
    frame(0x04, [0; 21]),
    bad_flag,
  )

  with_class(() => {
    publish(sweep([1, 2, 3, 4]))
    expect refusal_of("dish", bytes) == frames.bad_sweep
    expect receive("ann") == off_air(halves)
  })
}

test "a reference that doesn't match the tuning is refused, as a sweep is" {
  bytes = each(
    reference([]),
    reference([1, 2, 3]),
    reference([1, 2, 3, 4, 5]),
    frame(0x05, [0; 21]),
    reference([1, 2, 3, 4])[..24] + [2],
  )

  with_class(() => {
    expect refusal_of("dish", bytes) == frames.bad_sweep
    expect receive("ann") == off_air(halves)
  })
}

test "a Compare gets the same errors and Status as a Subscribe" {
  beyond = Ask { ..halves, low: 90, high: 130 }
  with_class(() => {
    expect refusal_of("bob", compare(Ask { ..halves, width: 30 })) == frames.bad_request
    expect refusal_of("cy", frame(0x06, compare(halves)[6..])) == frames.malformed
    expect send("dee", compare(beyond)) == status(beyond, outside, 1, four)
    publish(reference([1, 1, 1, 1]) + sweep([1, 1, 1, 1]) + sweep([1, 1, 1, 1]))
    expect receive("dee").is_empty()
    expect refusal_of("dish", compare(halves)) == frames.not_allowed
  })
}

test "a connection is a student's or the receiver's, and never both" {
  with_server(() => {
    _ = send("ann", subscribe(halves))
    expect refusal_of("ann", sign_in(token)) == frames.not_allowed
    start_receiver("dish")
    expect refusal_of("dish", subscribe(halves)) == frames.not_allowed
  })
}

test "only the receiver may tune" {
  with_server(() => {
    expect refusal_of("stranger", tune(four)) == frames.not_allowed
    _ = send("ann", subscribe(halves))
    expect refusal_of("ann", tune(four)) == frames.not_allowed
  })
}

test "a new receiver has to tune before it publishes, and nobody else may publish" {
  with_class(() => {
    expect refusal_of("stranger", sweep([1, 2, 3, 4])) == frames.not_allowed
    expect refusal_of("ann", sweep([1, 2, 3, 4])) == frames.not_allowed
    start_receiver("spare")
    expect refusal_of("spare", sweep([1, 2, 3, 4])) == frames.bad_sweep
  })
}

test "a student's Sweep is refused for its size, then for its flags, and then for its sender" {
  with_server(() => {
    for name in ["ann", "bob", "cy"] { expect send(name, subscribe(halves)) == off_air(halves) }
    expect refusal_of("ann", sweep([1; 51])) == frames.not_allowed
    expect refusal_of("bob", sweep([1; 52])) == frames.malformed
    expect refusal_of("cy", frame(0x04, [0, 0, 0, 1, 2])) == frames.bad_sweep
  })
}

test "only a receiver that has tuned, and hasn't been replaced, may send a reference" {
  bytes = reference([1, 1, 1, 1])
  with_class(() => {
    expect refusal_of("stranger", bytes) == frames.not_allowed
    expect refusal_of("ann", bytes) == frames.not_allowed
    publish(bytes[..9])
    expect send("spare", sign_in(token) + tune(four)) == frames.signed_in()
    expect refusal_of("dish", bytes[9..]) == frames.replaced
    start_receiver("untuned")
    expect refusal_of("untuned", bytes) == frames.bad_sweep
  })
}

test "only a student may send a Restart, and it has no fields" {
  with_class(thirds, () => {
    expect refusal_of("stranger", restart()) == frames.not_allowed
    expect refusal_of("ann", frame(0x07, [0])) == frames.malformed
    expect refusal_of("dish", restart()) == frames.not_allowed
  })
}

const kilohertz: Dial = Dial { low: 0, high: 1024, channels: 1024 }
const every_hertz: Ask = Ask { low: 0, high: 1024, width: 1, sweeps: 1 }

test "the slices that were waiting for a student who's refused are sent or counted first" {
  (sweeps, last_words, code) = each(
    (100, subscribe(Ask { ..every_hertz, width: 3 }), frames.bad_request),
    (1000, frame(0x55, []), frames.malformed),
    (1000, tune(kilohertz), frames.not_allowed),
  )

  with_server(() => {
    dish = tuned_dish(kilohertz)
    var ann = Reader(every_hertz, kilohertz)
    send_sweeps(dish, kilohertz, sweeps)
    ann.send(last_words)
    ann.catch_up(sweeps - 1)
    expect ann.next_frame() == slice(every_hertz, 1, sweeps - 1, List.filled(1024, (3, 1)))
    expect (ann.missed == 0) == (sweeps == 100)
    ann.expect_error_and_close(code)
  })
}

type BadFrame = empty | too_long | unknown | bad_request | sign_in | tune | sweep | bad_sweep

// Returns the frame, and the error that a student gets for it.
fn BadFrame.example(self) -> (List<u8>, u8) {
  match self {
    :empty => (frames.number(0, 4), frames.malformed)
    :too_long => (frames.number(1000, 4), frames.malformed)
    :unknown => (frame(0x55, []), frames.malformed)
    :bad_request => (compare(Ask { ..every_channel, sweeps: 0 }), frames.bad_request)
    :sign_in => (sign_in(token), frames.not_allowed)
    :tune => (tune(four), frames.not_allowed)
    :sweep => (sweep([1]), frames.not_allowed)
    :bad_sweep => (frame(0x04, [0]), frames.bad_sweep)
  }
}

test "whatever is refused, and however far behind, all that was due comes before the Error" (
  steps: [SlowStep; 5],
  bad: BadFrame,
  is_split: Bool,
) {
  (bytes, code) = bad.example()
  with_slow_class(steps, class => {
    // Nothing is sent while a frame is unfinished, so these are left waiting too.
    if is_split {
      class.ann.send(bytes[..2])
      class.publish(2)
    }

    class.ann.send(bytes[if is_split { 2 } else { 0 }..])
    class.let_ann_catch_up()
    class.ann.expect_error_and_close(code)
  })
}

test "sweeps that come while an Error is waiting are sent neither before it nor after it" {
  with_server(() => {
    dish = tuned_dish(wide)
    var ann = Reader(brimful, wide)
    send_sweeps(dish, wide, 1)
    ann.send(tune(four))
    wait(1s)
    send_sweeps(dish, wide, 3)
    ann.catch_up(1)
    ann.expect_error_and_close(frames.not_allowed)
  })
}

// If it were given up first, such students could take the connections that the receiver needs.
test "a student who's refused keeps the place until there's room for the Error" {
  with_brimful_student(ann => {
    fill_the_class()
    ann.send(tune(four))
    wait(10m)
    expect refusal_of("bob", subscribe(halves)) == frames.full
    ann.catch_up(1)
    expect ann.next_frame().get(5) == frames.not_allowed
    expect send("cy", subscribe(halves)) == status(halves, live, 1, wide)
  })
}
