// Helpers for scenes in which Ann has fallen behind.
import net
import server/scenarios { wait }
import ../frames { Ask, Dial, restart, slice, subscribe, sweep, tune }
import ../main { with_server }
import ./clients { publish, send, start_receiver }
import ./reader { Reader, send_sweeps, tuned_dish }

pub const wide: Dial = Dial { low: 0, high: 16_384, channels: 16_384 }
pub const every_channel: Ask = Ask { low: 0, high: 16_384, width: 1, sweeps: 1 }
pub const one_value: Ask = Ask { ..every_channel, width: 16_384 }

// Runs `scenario` once Ann has stopped reading partway through a slice, with two more waiting.
pub fn with_stalled_student(scenario: fn()) {
  with_server(() => {
    start_receiver("dish")
    publish(tune(wide))
    _ = send("ann", subscribe(every_channel))
    for power in 0..3 { publish(sweep(List.filled(16_384, power))) }
    scenario()
  })
}

pub fn waiting_slices() -> List<List<u8>> {
  [0, 1, 2].map(number => slice(every_channel, 1, number, List.filled(16_384, (number, 1))))
}

// One slice of this leaves five bytes free, of the 64 KB that a simulated connection holds.
pub const brimful: Ask = Ask { ..every_channel, high: 5457 }

// Runs `scenario` once the broker is ready for Ann's next frame, but has no room to answer it.
pub fn with_brimful_student(scenario: fn(edit Reader)) {
  with_server(() => {
    dish = tuned_dish(wide)
    var ann = Reader(brimful, wide)
    send_sweeps(dish, wide, 1)
    scenario(edit ann)
  })
}

pub table Pause | time: Duration {
  brief         | 20s
  over_a_minute | 61s
  hours         | 3h
  month         | 720h
}

pub type SlowStep = one_sweep | overflow | read_one | repeat_request | restart | pause(Pause)

// Ann asks for much and reads when she likes, while Bob asks for little and keeps up.
pub data SlowClass {
  dish: net.Conn,
  ann: Reader,
  bob: Reader,
  slices_due: Int = 0,
  statuses_due: Int = 0,
}

pub fn with_slow_class(steps: [SlowStep], scenario: fn(edit SlowClass)) {
  with_server(() => {
    dish = tuned_dish(wide)
    var class = SlowClass { dish, ann: Reader(every_channel, wide), bob: Reader(one_value, wide) }
    for step in steps { class.take_step(step) }
    scenario(edit class)
  })
}

fn SlowClass.take_step(edit self, step: SlowStep) {
  match step {
    :one_sweep => @publish(1)
    :overflow => @publish(18)
    :read_one => if @ann.slices + @ann.missed < @slices_due { @ann.read_one() }
    :repeat_request | :restart => {
      @ann.send(if step is :restart { restart() } else { subscribe(every_channel) })
      @statuses_due += 1
    }
    :pause(pause) => wait(pause.time, jumps: 5)
  }
}

pub fn SlowClass.publish(edit self, sweeps: Int) {
  send_sweeps(@dish, wide, sweeps)
  @slices_due += sweeps
  @bob.catch_up(@slices_due)
  expect @bob.missed == 0
}

pub fn SlowClass.let_ann_catch_up(edit self) {
  @ann.catch_up(@slices_due)
  while @ann.statuses < @statuses_due { @ann.read_one() }
}
