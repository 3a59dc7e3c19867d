// References, and the Comparisons that they go into.
import server/scenarios { close }
import ../frames {
  Ask, Dial, compare, comparison, live, outside, reference, sign_in, slice, status, subscribe,
  sweep, tune,
}
import ../main { token, with_server }
import ./clients { four, halves, publish, receive, send, start_receiver, with_class }

with scenarios

test "a reference isn't a sweep: it completes nothing, drops no sums and sends nobody anything" {
  with_class(() => {
    loud = reference([500, 500, -500, 500])
    publish(loud + sweep([1, 2, 3, 4]) + loud + loud)
    expect receive("ann").is_empty()
    publish(sweep([1, 2, 3, 4]))
    expect receive("ann") == slice(halves, 1, 0, [(6, 4), (14, 4)])
  })
}

test "a Comparison has the runs that its sweeps are matched with, under one tuning" {
  ones = sweep([1, 1, 1, 1])
  middle = Ask { low: 110, high: 130, width: 10, sweeps: 1 }
  with_server(() => {
    start_receiver("dish")
    publish(tune(four))
    expect send("ann", compare(halves)) == status(halves, live, 1, four)
    expect send("bob", subscribe(halves)) == status(halves, live, 1, four)
    publish(reference([1, 2, 3, 4]) + reference([10, -20, 30, 40]))
    publish(sweep([100, 200, 300, 400]) + sweep([5, 6, -7, 8]))
    expect receive("ann") == comparison(halves, 1, 0, (0, 2), [(311, 4, 13, 3), (708, 3, 77, 4)])
    expect receive("bob") == slice(halves, 1, 0, [(311, 4), (708, 3)])

    // A Comparison may have several runs, and a run may serve several Comparisons.
    publish(ones + reference([2, 2, 2, 2]) + ones + ones + ones)
    expect receive("ann")
      == comparison(halves, 1, 2, (0, 3), [(4, 4, 17, 5), (4, 4, 81, 6)])
        + comparison(halves, 1, 4, (2, 1), [(4, 4, 4, 2); 2])
    expect receive("bob") == slice(halves, 1, 2, [(4, 4); 2]) + slice(halves, 1, 4, [(4, 4); 2])

    // A latecomer gets the run from before the request, and an identical one shares the sums.
    expect send("cy", compare(middle)) == status(middle, live, 1, four)
    publish(sweep([1, 2, 3, 4]))
    expect receive("cy") == comparison(middle, 1, 6, (2, 1), [(2, 1, 2, 1), (3, 1, 2, 1)])
    expect send("dee", compare(halves)) == status(halves, live, 1, four)
    publish(reference([-9, -9, 9, 9]) + ones)
    for name in ["ann", "dee"] {
      expect receive(name) == comparison(halves, 1, 6, (2, 2), [(5, 4, 4, 2), (9, 4, 22, 4)])
    }

    expect receive("cy") == comparison(middle, 1, 7, (3, 1), [(1, 1, 0, 0), (1, 1, 9, 1)])

    // A retuning forgets every run.
    publish(reference([1, 1, 1, 1]) + ones + tune(four) + ones + ones)
    expect receive("ann")
      == status(halves, live, 2, four) + comparison(halves, 2, 0, (0, 0), [(4, 4, 0, 0); 2])
  })
}

test "a Compare replaces a Subscribe with the same fields, and repeating it keeps its sums" {
  with_class(() => {
    publish(reference([2, 2, 2, 2]) + sweep([5, 5, 5, 5]))
    for _ in 0..2 {
      expect send("ann", compare(halves)) == status(halves, live, 1, four)
      publish(sweep([1, 1, 1, 1]))
    }

    expect receive("ann") == comparison(halves, 1, 1, (0, 1), [(4, 4, 4, 2); 2])

    publish(sweep([5, 5, 5, 5]))
    expect send("ann", subscribe(halves)) == status(halves, live, 1, four)
    publish(sweep([1, 1, 1, 1]) + sweep([1, 1, 1, 1]))
    expect receive("ann") == slice(halves, 1, 4, [(4, 4); 2])
  })
}

test "going off the air forgets every run" {
  is_replaced = each(true, false)
  two_sweeps = sweep([1, 1, 1, 1]) + sweep([1, 1, 1, 1])
  with_class(() => {
    publish(reference([9, 9, 9, 9]))
    if not is_replaced { close("dish") }
    expect send("spare", sign_in(token) + tune(four)) == frames.signed_in()
    expect send("bob", compare(halves)) == status(halves, live, 2, four)
    expect send("spare", two_sweeps + reference([2, 2, 2, 2]) + two_sweeps).is_empty()
    expect receive("bob")
      == comparison(halves, 2, 0, (0, 0), [(4, 4, 0, 0); 2])
        + comparison(halves, 2, 2, (0, 1), [(4, 4, 4, 2); 2])
  })
}

test "a Compare that's outside and too fine is told outside, and stands until a tuning suits it" {
  ask = Ask { low: 90, high: 110, width: 5, sweeps: 1 }
  coarse = Dial { low: 90, high: 130, channels: 4 }
  fine = Dial { low: 90, high: 110, channels: 4 }
  with_server(() => {
    start_receiver("dish")
    publish(tune(four))
    expect send("ann", compare(ask)) == status(ask, outside, 1, four)
    publish(tune(coarse) + sweep([1, 1, 1, 1]))
    expect receive("ann") == status(ask, frames.too_fine, 2, coarse)
    publish(tune(fine) + reference([1, 2, 3, -4]) + sweep([10, -20, 30, 40]))
    values = [(10, 1, 1, 1), (0, 0, 2, 1), (30, 1, 3, 1), (40, 1, 0, 0)]
    expect receive("ann") == status(ask, live, 3, fine) + comparison(ask, 3, 0, (0, 1), values)
  })
}
