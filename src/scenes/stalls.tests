// Students who read slowly, or not at all.
import tasks
import server/scenarios { close, wait }
import ../frames { Ask, Dial, live, outside, restart, slice, status, subscribe, sweep, tune }
import ../main { with_server }
import ./clients {
  fill_the_class, four, halves, is_dropped, publish, receive, refusal_of, send, start_receiver,
  with_class,
}
import ./reader { Reader, send_sweeps, tuned_dish }
import ./slow_class {
  SlowStep, every_channel, one_value, waiting_slices, wide, with_brimful_student, with_slow_class,
  with_stalled_student,
}

with scenarios

test "a student who stops reading is told how many slices were missed, and holds up nobody" {
  with_server(() => {
    start_receiver("dish")
    publish(tune(wide))
    _ = send("asleep", subscribe(every_channel))
    _ = send("awake", subscribe(one_value))
    row = sweep(List.filled(16_384, 3))
    for number in 0..20 {
      publish(row)
      expect receive("awake") == slice(one_value, 1, number, [(3 * 16_384, 16_384)])
    }

    // The first slice was being sent, and the next 15 filled the outbox.
    values = List.filled(16_384, (3, 1))
    expected = [slice(every_channel, 1, 0, values), frames.missed(15)]
      + [16, 17, 18, 19].map(number => slice(every_channel, 1, number, values))
    expect frames.split(receive("asleep")) == expected
  })
}

test "a student who stops partway through a slice and reads again has lost nothing" {
  pause = each(55s, 10m)
  with_stalled_student(() => {
    wait(pause)
    expect frames.split(receive("ann")) == waiting_slices()
    expect not is_dropped("ann")
  })
}

test "a student who has stopped reading gets the latest Status, after the slices" {
  away = Dial { low: 1_600_000_000, high: 1_602_400_000, channels: 1024 }
  with_stalled_student(() => {
    wait(5m)
    publish(tune(away))
    wait(5m)
    expect frames.split(receive("ann"))
      == waiting_slices() + [status(every_channel, outside, 2, away)]
  })
}

test "a student who has stopped reading keeps the place until the connection closes" {
  with_stalled_student(() => {
    fill_the_class()
    wait(5m)
    expect refusal_of("bob", subscribe(halves)) == frames.full
    close("ann")
    wait(1s)
    expect send("cy", subscribe(halves)) == status(halves, live, 1, wide)
  })
}

test "slices that were waiting arrive before a new request's Status" {
  with_stalled_student(() => {
    expect frames.split(send("ann", subscribe(one_value)))
      == waiting_slices() + [status(one_value, live, 1, wide)]
    publish(sweep(List.filled(16_384, 1)))
    expect receive("ann") == slice(one_value, 1, 3, [(16_384, 16_384)])
  })
}

test "slices that were waiting for a stalled student arrive before a Restart's Status" {
  with_stalled_student(() => {
    expect frames.split(send("ann", restart()))
      == waiting_slices() + [status(every_channel, live, 1, wide)]
  })
}

test "a student who has sent part of a frame is sent nothing more until it's whole" {
  with_class(() => {
    whole = Ask { ..halves, width: 40 }
    expect send("ann", subscribe(whole)[..9]).is_empty()
    publish(sweep([1, 2, 3, 4]) + sweep([1, 2, 3, 4]))
    expect receive("ann").is_empty()
    expect send("ann", subscribe(whole)[9..])
      == slice(halves, 1, 0, [(6, 4), (14, 4)]) + status(whole, live, 1, four)
  })
}

test "a student isn't dropped over a frame that came in time, while its answer had to wait" {
  bytes = subscribe(one_value)
  with_brimful_student(ann => {
    ann.send(bytes + bytes[..9])
    wait(1s)
    ann.send(bytes[9..])
    wait(10m)
    ann.catch_up(1)
    for _ in 0..2 { expect ann.next_frame() == status(one_value, live, 1, wide) }
  })
}

test "a student who closes just the sending side gives up the place, though output is waiting" {
  bytes = subscribe(one_value)
  last_words = each(bytes, bytes + bytes, bytes + bytes[..9], tune(four), tune(four) + bytes)
  with_brimful_student(ann => {
    fill_the_class()
    ann.send(last_words)
    wait(1s)
    Net.shutdown(ann.connection.socket)
    wait(1s)
    expect send("bob", subscribe(halves)) == status(halves, live, 1, wide)
    expect Net.peek(ann.connection.socket) is :broken
  })
}

const hydrogen: Dial = Dial { low: 1_419_200_000, high: 1_421_600_000, channels: 1024 }
const sample: Ask = Ask { low: hydrogen.low, high: hydrogen.high, width: 2400, sweeps: 1 }

test "a student who reads a slice every ten seconds gets each one, or is told that it was missed" {
  with_server(() => {
    dish = tuned_dish(hydrogen)
    var ann = Reader(sample, hydrogen)
    _ = tasks.all(
      () => {
        for _ in 0..30 {
          _ = tasks.sleep(10s)
          ann.read_one()
        }
      },
      () => send_sweeps(dish, hydrogen, 3000),
    )

    ann.catch_up(3000)
    expect ann.missed > 0 and Net.peek(ann.connection.socket) is :quiet
  })
}

test "a student who reads nothing for an hour stays connected, and costs another nothing" {
  with_server(() => {
    dish = tuned_dish(hydrogen)
    var ann = Reader(sample, hydrogen), bob = Reader(sample, hydrogen)
    _ = tasks.all(() => bob.catch_up(3000), () => send_sweeps(dish, hydrogen, 3000))
    expect bob.missed == 0

    wait(1h)
    ann.catch_up(3000)
    send_sweeps(dish, hydrogen, 1)
    last = ann.next_frame()
    expect last[4] == 0x82 and last.load_be64(39) == 3000 and bob.next_frame() == last
  })
}

test "however a student reads, the connection lasts, and each slice is delivered or counted" (
  steps: [SlowStep; 8],
) {
  with_slow_class(steps, class => {
    class.let_ann_catch_up()
    send_sweeps(class.dish, wide, 1)
    expect class.ann.next_frame().be64(39) == u64(class.slices_due)
  })
}
