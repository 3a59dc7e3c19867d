// How long a connection lasts, and how many students have a place.
import server/scenarios { close, wait, write_bytes }
import ../frames { live, off_air, status, subscribe, sweep, tune }
import ../main { with_server }
import ./clients {
  four, halves, is_dropped, publish, receive, refusal_of, send, start_receiver, with_class,
}

with scenarios

test "a frame that arrives in pieces is handled once it's whole" {
  with_server(() => {
    bytes = subscribe(halves)
    expect send("ann", bytes[..2]).is_empty()
    expect send("ann", bytes[2..9]).is_empty()
    expect send("ann", bytes[9..]) == off_air(halves)
  })
}

test "a student who stalls partway through a frame is dropped after a minute" {
  with_class(() => {
    _ = send("ann", subscribe(halves)[..9])
    wait(50s)
    expect not is_dropped("ann")
    wait(10s)
    expect is_dropped("ann")
  })
}

test "a connection that takes a minute over its first frame is dropped" {
  // How many bytes it sends at once, and how many more after 50 seconds.
  (early, late) = each((0, 0), (2, 0), (9, 0), (0, 2), (0, 9), (2, 7))
  bytes = subscribe(halves)
  with_server(() => {
    _ = send("ann", bytes[..early])
    wait(50s)
    _ = send("ann", bytes[early..early + late])
    wait(5s)
    expect not is_dropped("ann")
    wait(3s)
    expect is_dropped("ann")
  })
}

test "a first frame that's whole within a minute is accepted, and the connection has no deadline" {
  with_server(() => {
    _ = send("ann", [])
    wait(55s)
    expect send("ann", subscribe(halves)) == off_air(halves)
    wait(2m)
    expect send("ann", subscribe(halves)) == off_air(halves)
  })
}

test "a later frame has a minute in all, however steadily it arrives" {
  (connection, bytes) = each(("ann", subscribe(halves)), ("dish", sweep([1, 2, 3, 4])))
  with_class(() => {
    for byte in bytes[..6] {
      expect not write_bytes(connection, [byte], 1s).is_closed()
      wait(8s)
    }

    expect not is_dropped(connection)
    _ = send(connection, bytes[6..7])
    wait(5s)
    expect is_dropped(connection)
  })
}

test "a student and the receiver may be silent for a long time" {
  with_server(() => {
    start_receiver("dish")
    _ = send("ann", subscribe(halves))
    wait(5m)
    publish(tune(four))
    expect receive("ann") == status(halves, live, 1, four)
  })
}

test "a full class turns a student away until one leaves, and still lets the receiver in" {
  with_server(() => {
    for i in 0..100 {
      expect send("student-{i}", subscribe(halves)) == off_air(halves)
    }

    expect refusal_of("ann", subscribe(halves)) == frames.full
    start_receiver("dish")

    close("student-7")
    wait(1s)
    expect send("bob", subscribe(halves)) == off_air(halves)
  })
}
