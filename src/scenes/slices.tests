// What a student gets for a request, as the dish is tuned and retuned.
import server/scenarios { close }
import ../frames { Ask, Dial, live, off_air, outside, slice, status, subscribe, sweep, tune }
import ../main { with_server }
import ./clients { four, halves, publish, receive, send, start_receiver, with_class }

with scenarios

test "each student gets their own range, width and number of sweeps" {
  with_class(() => {
    middle = Ask { low: 110, high: 130, width: 10, sweeps: 1 }
    _ = send("bob", subscribe(middle))
    publish(sweep([1, 2, -900, 4]))
    expect receive("ann").is_empty()
    expect receive("bob") == slice(middle, 1, 0, [(2, 1), (0, 0)])

    publish(sweep([10, 20, 30, 40]))
    expect receive("ann") == slice(halves, 1, 0, [(33, 4), (74, 3)])
    expect receive("bob") == slice(middle, 1, 1, [(20, 1), (30, 1)])
  })
}

test "frequencies that need more than 32 bits come back whole" {
  (low, width) = each((6_700_000_000, 5_000_000_000), (1_000_000_000_000, 1_000_000_000_000))
  dial = Dial { low, high: low + 2 * width, channels: 4 }
  ask = Ask { low, high: low + 2 * width, width, sweeps: 300 }
  with_server(() => {
    start_receiver("dish")
    publish(tune(dial))
    expect send("ann", subscribe(ask)) == status(ask, live, 1, dial)
    publish(List.filled(300, sweep([1, 2, 3, 0xffff_ffff])).join([]))
    expect receive("ann") == slice(ask, 1, 0, [(900, 600), (300 * 0x1_0000_0002, 600)])
  })
}

test "an identical request shares the sums that are under way, which outlast whoever began them" {
  with_class(() => {
    publish(sweep([1, 1, 1, 1]))
    _ = send("bob", subscribe(halves))
    close("ann")
    publish(sweep([2, 2, 2, 2]))
    expect receive("bob") == slice(halves, 1, 0, [(6, 4), (6, 4)])
  })
}

test "repeating a request keeps its unfinished sums" {
  with_class(() => {
    publish(sweep([1, 1, 1, 1]))
    expect send("ann", subscribe(halves)) == status(halves, live, 1, four)
    publish(sweep([2, 2, 2, 2]))
    expect receive("ann") == slice(halves, 1, 0, [(6, 4), (6, 4)])
  })
}

test "a new request replaces the old one" {
  with_class(() => {
    whole = Ask { low: 100, high: 140, width: 40, sweeps: 1 }
    publish(sweep([1, 1, 1, 1]))
    expect send("ann", subscribe(whole)) == status(whole, live, 1, four)
    publish(sweep([1, 2, 3, 4]))
    expect receive("ann") == slice(whole, 1, 1, [(10, 4)])
  })
}

test "a student who comes before the receiver is told that the dish is off the air" {
  with_server(() => { expect send("ann", subscribe(halves)) == off_air(halves) })
}

test "a student is told how each tuning suits the request" {
  (dial, coverage) = each(
    (four, live),
    (Dial { low: 0, high: 1000, channels: 50 }, live),
    (Dial { low: 0, high: 1000, channels: 49 }, frames.too_fine),
    (Dial { ..four, low: 101 }, outside),
    (Dial { ..four, high: 139 }, outside),
    (Dial { low: 140, high: 180, channels: 1 }, outside),
  )

  with_server(() => {
    start_receiver("dish")
    _ = send("early", subscribe(halves))
    publish(tune(dial))
    expect receive("early") == status(halves, coverage, 1, dial)
    expect send("late", subscribe(halves)) == status(halves, coverage, 1, dial)
  })
}

test "a retuning drops the unfinished sums, even if the band is the same" {
  dial = each(four, Dial { low: 99, high: 141, channels: 4 })
  with_class(() => {
    publish(sweep([500, 500, 500, 500]) + tune(dial) + sweep([1, 2, 3, 4]))
    expect receive("ann") == status(halves, live, 2, dial)
    publish(sweep([1, 2, 3, 4]))
    expect receive("ann") == slice(halves, 2, 0, [(6, 4), (14, 4)])
  })
}

test "a student outside the tuning gets no slices until the dish comes back" {
  with_class(() => {
    away = Dial { low: 120, high: 160, channels: 4 }
    two_sweeps = sweep([1, 2, 3, 4]) + sweep([1, 2, 3, 4])
    publish(tune(away) + two_sweeps)
    expect receive("ann") == status(halves, outside, 2, away)
    publish(tune(four) + two_sweeps)
    expect receive("ann") == status(halves, live, 3, four) + slice(halves, 3, 0, [(6, 4), (14, 4)])
  })
}
