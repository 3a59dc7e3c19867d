// Clients who act at the same time. `simulate` runs each scene many times, with the server's tasks
// in a different order each time.
import net
import tasks
import server/scenarios { close, wait, write_bytes }
import ../frames {
  Ask, Dial, compare, comparison, live, off_air, reference, restart, sign_in, slice, status,
  subscribe, sweep, tune,
}
import ../main { token, with_server }
import ./clients {
  flat_sweeps, four, halves, is_dropped, live_thirds, publish, receive, refusal_of, send, thirds,
  with_class,
}
import ./reader { Reader, send_sweeps, tuned_dish }
import ./slow_class { brimful, every_channel, one_value, wide }

with scenarios

test "students who subscribe during a retuning never get a slice from both sides of it" {
  with_class(() => {
    loud = sweep([500, 500, 500, 500])
    quiet = sweep([1, 2, 3, 4])
    names = ["bob", "cy"]
    (early, _, _) = simulate(
      only: [],
      () => tasks.all(
        () => tasks.map(names, name => send(name, subscribe(halves))),
        () => {
          for bytes in [loud, tune(four), quiet] { _ = write_bytes("dish", bytes, 0s) }
        },
        () => close("ann"),
      ),
    )

    wait(1s)
    publish(quiet + quiet)
    for i, name in names {
      arrived = frames.split(early[i] + receive(name))

      // If both came after the first quiet sweep, their sums begin with the second.
      after_status = if arrived.first() == status(halves, live, 1, four) {
        arrived[1..]
      } else {
        arrived[..]
      }

      expect [0, 1].any(first_sweep => {
        after_status
          == [status(halves, live, 2, four), slice(halves, 2, first_sweep, [(6, 4), (14, 4)])]
      })
    }
  })
}

test "students who compare during a retuning never get a reference from before it" {
  each_sweep = Ask { ..halves, sweeps: 1 }
  names = ["bob", "cy"]
  with_class(() => {
    (early, _) = simulate(
      only: [],
      () => tasks.all(
        () => tasks.map(names, name => send(name, compare(each_sweep))),
        () => {
          for bytes in [reference([500; 4]), tune(four), reference([1, 2, 3, 4])] {
            _ = write_bytes("dish", bytes, 0s)
          }
        },
      ),
    )

    wait(1s)
    publish(sweep([1, 1, 1, 1]))
    expected = status(each_sweep, live, 2, four)
      + comparison(each_sweep, 2, 0, (0, 1), [(2, 2, 3, 2), (2, 2, 7, 2)])
    for i, name in names {
      expect [expected, status(each_sweep, live, 1, four) + expected].has(early[i] + receive(name))
    }
  })
}

test "of receivers who sign in at once, one is left, and only its sweeps are summed" {
  with_class(() => {
    were_dropped = simulate(only: [], () => tasks.map([0, 1, 2], power => {
      bytes = sign_in(token) + tune(four) + sweep([power; 4])
      write_bytes("spare-{power}", bytes, 1s).is_closed()
    }))

    wait(1s)
    [winner] = [0, 1, 2].filter(
      power => not were_dropped[power] and not is_dropped("spare-{power}")
    ) else panic("there should be one receiver")
    expect refusal_of("dish", []) == frames.replaced

    // Each has sent one sweep of the two that Ann asked for, so she has only been sent statuses.
    told = frames.split(receive("ann"))
    expect told.all(bytes => bytes[4] == 0x81)
    tuning = [2, 3, 4].first_where(number => told.last() == status(halves, live, number, four))
      else panic("the dish should be on the air")

    expect send("spare-{winner}", sweep([10; 4])).is_empty()
    expect receive("ann") == slice(halves, tuning, 0, [(20 + 2 * winner, 4); 2])
  })
}

// The slices that `count` sweeps make from `first` on, where sweep n has the power n.
fn counting_slices(first: Int, count: Int) -> List<List<u8>> {
  var slices = List<List<u8>>()
  for n in first..count - 2 by 3 { slices.push(slice(thirds, 1, n, [(6 * n + 6, 6); 2])) }
  slices
}

test "students who restart at once, as sweeps arrive, each get whole slices and disturb nobody" {
  names = ["bob", "cy"]
  with_class(thirds, () => {
    for name in names { expect send(name, subscribe(thirds)) == live_thirds() }
    publish(flat_sweeps([0]))
    (early, _) = simulate(
      only: [],
      () => tasks.all(
        () => tasks.map(names, name => send(name, restart())),
        () => {
          for power in 1..4 { _ = write_bytes("dish", sweep([power; 4]), 0s) }
        },
      ),
    )

    wait(1s)
    publish(flat_sweeps([4, 5, 6, 7]))
    expect frames.split(receive("ann")) == counting_slices(0, 8)
    for i, name in names {
      arrived = frames.split(early[i] + receive(name))
      expect [1, 2, 3, 4].any(
        taken_at => arrived
          == counting_slices(0, taken_at) + [live_thirds()] + counting_slices(taken_at, 8)
      )
    }
  })
}

// What a student who never reads does next, once the connection is all but full.
type Stall = nothing | half_a_frame | new_request | bad_frame | half_close

fn Reader.stall(self, stall: Stall) {
  match stall {
    :nothing => {}
    :half_a_frame => @send(subscribe(every_channel)[..9])
    :new_request => @send(subscribe(every_channel))
    :bad_frame => @send(tune(four))
    :half_close => Net.shutdown(@connection.socket)
  }
}

test "however students stall, and in whatever order, the receiver never waits for them" (
  stalls: (Stall, Stall),
) {
  with_server(() => {
    dish = tuned_dish(wide)
    ann = Reader(brimful, wide)
    cy = Reader(brimful, wide)
    var bob = Reader(one_value, wide)
    send_sweeps(dish, wide, 1)
    _ = simulate(
      only: [],
      () => tasks.all(
        () => send_sweeps(dish, wide, 2),
        () => ann.stall(stalls.0),
        () => cy.stall(stalls.1),
      ),
    )

    // That's enough to overflow their outboxes.
    send_sweeps(dish, wide, 50)
    bob.catch_up(53)
    expect bob.missed == 0
  })
}

const widest: Dial = Dial { low: 0, high: 65_536, channels: 65_536 }
const anns: Ask = Ask { low: 0, high: 2, width: 1, sweeps: 1 }
const bobs: Ask = Ask { ..anns, low: 1 }

// Ann's sums come first and Bob's last, with enough between them that a sweep takes four turns.
fn with_busy_broker(scenario: fn(net.Conn, edit Reader, edit Reader)) {
  with_server(() => {
    dish = tuned_dish(widest)
    var ann = Reader(anns, widest)
    for i in 0..6 {
      _ = send("busy-{i}", subscribe(Ask { low: 0, high: 65_536, width: 1, sweeps: 100 + i }))
    }

    var bob = Reader(bobs, widest)
    scenario(dish, edit ann, edit bob)
  })
}

// Sends a sweep, so that `act` may be read before it's summed, during that or after.
fn during_a_sweep(dish: net.Conn, act: concurrent fn()) {
  row = sweep(List.filled(65_536, 1))
  expect Net.write(dish, row[..row.size - 1]) is :sent
  wait(1s)
  _ = simulate(only: [], () => tasks.all(() => { expect Net.write(dish, [0]) is :sent }, act))
  wait(1s)
}

test "a frame that's read while a sweep is being summed comes wholly before it or after it" {
  (bytes, asked) = each((restart(), bobs), (subscribe(anns), anns))
  with_busy_broker((dish, ann, bob) => {
    during_a_sweep(dish, () => {
      _ = tasks.all(() => bob.send(bytes), () => send("cy", subscribe(bobs)))
    })

    expect ann.next_frame() == slice(anns, 1, 0, [(1, 1); 2])
    answer = status(asked, live, 1, widest)
    arrived = [bob.next_frame(), bob.next_frame()]
    expect arrived == [slice(bobs, 1, 0, [(1, 1)]), answer]
      or arrived == [answer, slice(asked, 1, 0, List.filled(2 - asked.low, (1, 1)))]
  })
}

test "a sweep reaches everyone or nobody, though another receiver signs in as it's summed" {
  with_busy_broker((dish, ann, bob) => {
    spare = net.connect("127.0.0.1", scenarios.port)
    during_a_sweep(dish, () => {
      _ = tasks.all(() => Net.write(spare, sign_in(token)), () => close("busy-3"))
    })

    expect [
      (slice(anns, 1, 0, [(1, 1); 2]), slice(bobs, 1, 0, [(1, 1)])),
      (off_air(anns), off_air(bobs)),
    ].has((ann.next_frame(), bob.next_frame()))
  })
}
