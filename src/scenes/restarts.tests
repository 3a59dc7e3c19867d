// Starting an average again.
import server/scenarios { close, wait }
import ../frames {
  Ask, Dial, compare, comparison, live, off_air, outside, reference, restart, slice, status,
  subscribe, sweep, tune,
}
import ../main { with_server }
import ./clients {
  flat_sweeps, four, halves, live_thirds, publish, receive, send, start_receiver, thirds,
  with_class,
}
import ./reader { Reader, tuned_dish }

with scenarios

const one_channel: Dial = Dial { low: 0, high: 1, channels: 1 }

// Runs `scenario` once the dish is tuned to `one_channel`, and gives it a request for all of that
// and the Status that answers it.
fn with_one_channel(sweeps: Int, scenario: fn(Ask, [u8])) {
  ask = Ask { low: 0, high: 1, width: 1, sweeps }
  with_server(() => {
    start_receiver("dish")
    publish(tune(one_channel))
    scenario(ask, status(ask, live, 1, one_channel))
  })
}

test "a Restart starts the average again, and the slice that was given up isn't sent or missed" {
  with_class(thirds, () => {
    publish(flat_sweeps([9, 9]))
    expect send("ann", restart()) == live_thirds()
    publish(sweep([1, 2, 3, 4]) + sweep([10, -20, 30, 40]) + sweep([100, 200, 300, 400]))
    expect receive("ann") == slice(thirds, 1, 2, [(313, 5), (777, 6)])
    publish(flat_sweeps([1, 1, 1]))
    expect receive("ann") == slice(thirds, 1, 5, [(6, 6); 2])
  })
}

test "each Restart gets a Status, after the slices that were waiting" {
  with_server(() => {
    dish = tuned_dish(four)
    var ann = Reader(thirds, four)
    expect Net.write(dish, flat_sweeps([1, 1, 1, 1])) is :sent
    wait(1s)
    ann.send(restart() + restart())
    wait(1s)
    expect Net.write(dish, flat_sweeps([2, 2, 2])) is :sent
    wait(1s)
    expect ann.next_frame() == slice(thirds, 1, 0, [(6, 6); 2])
    for _ in 0..2 { expect ann.next_frame() == live_thirds() }
    expect ann.next_frame() == slice(thirds, 1, 4, [(12, 6); 2])
  })
}

test "a Comparison may have a run from before the Restart, if its own sweeps are matched with it" {
  with_class(thirds, compares: true, () => {
    publish(reference([1; 4]) + sweep([9; 4]) + reference([2; 4]) + sweep([9; 4]))
    expect send("ann", restart()) == live_thirds()
    publish(flat_sweeps([1, 1]) + reference([3; 4]) + sweep([1; 4]))
    expect receive("ann") == comparison(thirds, 1, 2, (1, 2), [(6, 6, 10, 4); 2])
  })
}

test "repeating a request after a Restart keeps its unfinished sums, whoever else asks the same" {
  has_twin = each(false, true)
  with_class(thirds, () => {
    if has_twin { expect send("bob", subscribe(thirds)) == live_thirds() }
    publish(flat_sweeps([9]))
    expect send("ann", restart()) == live_thirds()
    publish(flat_sweeps([5]))
    expect send("ann", subscribe(thirds)) == live_thirds()
    publish(flat_sweeps([1, 1]))
    expect receive("ann") == slice(thirds, 1, 1, [(14, 6); 2])

    // Bob's sums now have no sweep from before the Restart, but they still aren't hers.
    publish(flat_sweeps([2]))
    expect send("ann", subscribe(thirds)) == live_thirds()
    publish(flat_sweeps([2, 2]))
    expect receive("ann") == slice(thirds, 1, 4, [(12, 6); 2])
  })
}

test "while the request isn't live, a Restart just gets its Status" {
  away = Dial { low: 110, high: 150, channels: 4 }
  with_server(() => {
    start_receiver("dish")
    expect send("ann", subscribe(thirds)) == off_air(thirds)
    expect send("ann", restart()) == off_air(thirds)
    publish(tune(away))
    expect receive("ann") == status(thirds, outside, 1, away)
    expect send("ann", restart()) == status(thirds, outside, 1, away)
    publish(tune(four) + flat_sweeps([1, 1, 1]))
    expect receive("ann") == status(thirds, live, 2, four) + slice(thirds, 2, 0, [(6, 6); 2])
  })
}

test "a Restart changes nothing for a student who shared the sums, and doesn't wait for them" {
  with_class(thirds, () => {
    expect send("bob", subscribe(thirds)) == live_thirds()
    publish(flat_sweeps([9, 9]))
    expect send("ann", restart()) == live_thirds()

    // A newcomer joins the student who hasn't restarted.
    expect send("cy", subscribe(thirds)) == live_thirds()
    publish(flat_sweeps([1, 1, 1]))
    expect receive("ann") == slice(thirds, 1, 2, [(6, 6); 2])
    for name in ["bob", "cy"] { expect receive(name) == slice(thirds, 1, 0, [(38, 6); 2]) }

    publish(tune(four) + flat_sweeps([2, 2, 2]))
    for name in ["ann", "bob", "cy"] {
      expect receive(name) == status(thirds, live, 2, four) + slice(thirds, 2, 0, [(12, 6); 2])
    }
  })
}

test "a newcomer shares the sums of a student who has restarted, if there are no others" {
  with_class(thirds, () => {
    publish(flat_sweeps([9]))
    expect send("ann", restart()) == live_thirds()
    publish(flat_sweeps([5]))
    expect send("bob", subscribe(thirds)) == live_thirds()
    publish(flat_sweeps([1, 1]))
    for name in ["ann", "bob"] { expect receive(name) == slice(thirds, 1, 1, [(14, 6); 2]) }
  })
}

test "a new request doesn't bring back a sweep from before a Restart" {
  (ask, coverage) = each((thirds, live), (halves, live), (Ask { ..thirds, low: 80 }, outside))
  with_class(thirds, () => {
    expect send("bob", subscribe(ask)) == status(ask, coverage, 1, four)
    publish(flat_sweeps([9]))
    expect send("bob", restart()) == status(ask, coverage, 1, four)
    expect send("bob", compare(thirds) + subscribe(thirds)) == live_thirds() + live_thirds()
    publish(flat_sweeps([1, 1, 1]))
    expect receive("ann") == slice(thirds, 1, 0, [(22, 6); 2])
    expect receive("bob") == slice(thirds, 1, 1, [(6, 6); 2])
  })
}

test "a newcomer joins the student who has gone longest without a Restart" {
  with_one_channel(4, (ask, answer) => {
    for name in ["ann", "bob"] { expect send(name, subscribe(ask)) == answer }
    publish(sweep([1]))
    expect send("bob", restart()) == answer
    publish(sweep([2]))
    expect send("ann", restart()) == answer
    publish(sweep([3]))
    expect send("cy", subscribe(ask)) == answer
    for power in 4..=6 { publish(sweep([power])) }
    for name in ["bob", "cy"] { expect receive(name) == slice(ask, 1, 1, [(14, 4)]) }
    expect receive("ann") == slice(ask, 1, 2, [(18, 4)])
  })
}

test "a Restart is forgotten on connecting again" {
  with_one_channel(3, (ask, answer) => {
    for name in ["ann", "bob"] { expect send(name, subscribe(ask)) == answer }
    publish(sweep([900]))
    expect send("ann", restart()) == answer
    close("ann")
    expect send("ann-again", subscribe(ask)) == answer
    for _ in 0..2 { publish(sweep([3])) }
    for name in ["ann-again", "bob"] { expect receive(name) == slice(ask, 1, 0, [(906, 3)]) }
  })
}

test "a Restart doesn't clear a spoiled reference" {
  with_one_channel(1, (ask, answer) => {
    expect send("ann", compare(ask)) == answer
    publish(reference([900]))
    expect send("ann", restart()) == answer
    for bytes in [reference([1]), sweep([5]), reference([2]), sweep([5])] { publish(bytes) }
    expect receive("ann")
      == comparison(ask, 1, 0, (0, 2), [(5, 1, 901, 2)])
        + comparison(ask, 1, 1, (2, 1), [(5, 1, 2, 1)])
  })
}
