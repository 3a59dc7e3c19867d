// Compares the broker with a model that keeps every sweep, and works each slice out from scratch.
import ./outbox { Message }

// These are small, so that requests often coincide, and often fall on a tuning's edge.
type Seat = Int where 0 <= it < 3
type Small = Int where 0 <= it < 3
data Wish { low: Small, width: Small, values: Small, sweeps: Small }

type Step =
  | subscribe(Seat, Wish)
  | ask_the_same(Seat, Seat)
  | leave(Seat)
  | tune(low: Small, span: Small, channels: Small)
  | replace_receiver
  | publish([Reading; 9], times: Small)

// What a student sees, in plain numbers.
type Seen =
  | status(Request, tuning: Tuning?)
  | slice(Request, tuning: Int, first_sweep: Int, values: List<(Int, Int)>)

fn Message.seen(self) -> Seen {
  match self {
    :status(status) => :status(status.request, status.tuning)
    :slice(slice) => {
      values = slice.totals.map(total => (Int(total.sum), Int(total.count)))
      :slice(slice.request, slice.tuning.number, slice.first_sweep, values)
    }
  }
}

// `since` is the number of the first sweep that this student hasn't had in a slice.
data Listener { request: Request, since: Size }

type Model {
  tunings: Size = 0,
  tuning: Tuning? = none,
  sweeps: List<List<Reading>> = [],
  listeners: Map<Int, Listener> = Map(),
  seen: [List<Seen>; 3] = [[], [], []],
}

fn Model.subscribe(edit self, seat: Seat, request: Request) {
  twin = @listeners.values().first_where(listener => listener.request == request)?.since
  @listeners[seat] = Listener { request, since: twin else @sweeps.size }
  @seen[seat].push(:status(request, @tuning))
}

fn Model.retune(edit self, band: Band?) {
  if band is none and @tuning is none { return }
  if band is not none { @tunings += 1 }
  @tuning = band.map(tuned => Tuning { number: @tunings, band: tuned })
  @sweeps = []
  for seat, edit listener in @listeners {
    listener.since = 0
    @seen[seat].push(:status(listener.request, @tuning))
  }
}

fn Model.publish(edit self, tuning: Tuning, readings: [Reading]) {
  @sweeps.push(readings)
  for seat, edit listener in @listeners {
    if @sweeps.size - listener.since != listener.request.sweeps { continue }
    values = values_of(listener.request, tuning.band, @sweeps[listener.since..]) else continue
    @seen[seat].push(:slice(listener.request, tuning.number, listener.since, values))
    listener.since = @sweeps.size
  }
}

fn values_of(request: Request, band: Band, sweeps: [List<Reading>]) -> List<(Int, Int)>? {
  // In these units, every channel's middle is a whole number.
  per_hertz = 2 * band.channels
  channel_width = (band.high - band.low) * per_hertz / band.channels
  if request.low < band.low or request.high > band.high { return none }
  if request.width * per_hertz < channel_width { return none }

  var values = List.filled((request.high - request.low) / request.width, (0, 0))
  for readings in sweeps {
    for channel, reading in readings {
      middle = band.low * per_hertz + channel * channel_width + channel_width / 2
      if reading.is_flagged or not (request.low * per_hertz <= middle < request.high * per_hertz) {
        continue
      }

      edit value = values[(middle - request.low * per_hertz) / (request.width * per_hertz)]
      value = (value.0 + reading.power, value.1 + 1)
    }
  }

  values
}

type Class {
  broker: Broker,
  receiver: ReceiverId,
  ids: Map<Int, StudentId> = Map(),
  model: Model = Model {},
}

fn Class.subscribe(edit self, seat: Seat, request: Request) {
  if @ids.get(seat) is some(id) {
    @broker.subscribe(id, request)
  } else {
    @ids[seat] = @broker.join(request)
  }

  @model.subscribe(seat, request)
}

fn Class.take_step(edit self, step: Step) {
  match step {
    :subscribe(seat, wish) => {
      width = wish.width + 1
      high = wish.low + width * (wish.values + 1)
      @subscribe(seat, Request { low: wish.low, high, width, sweeps: wish.sweeps + 1 })
    }
    :ask_the_same(seat, other) => {
      if @model.listeners.get(other)?.request is some(request) { @subscribe(seat, request) }
    }
    :leave(seat) => {
      if @ids.swap_remove(seat) is some(id) { @broker.leave(id) }
      @model.listeners.swap_remove(seat)
    }
    :tune(low, span, channels) => {
      band = Band { low, high: low + [9, 8, 5][span], channels: [9, 7, 4][channels] }
      @broker.tune(@receiver, band)
      @model.retune(band)
    }
    :replace_receiver => {
      replaced = replace(edit @receiver, @broker.attach_receiver())
      @broker.detach_receiver(replaced)
      @model.retune(none)
    }
    :publish(row, times) => {
      tuning = @model.tuning else return
      for turn in 0..=times {
        readings = List.filled_by(tuning.band.channels, channel => row[(channel + turn) % 9])
        @broker.publish(@receiver, readings)
        @model.publish(tuning, readings)
      }
    }
  }
}

test "every student sees what the model says, whatever the others do" (steps: List<Step>) {
  var broker = Broker.new(3)
  receiver = broker.attach_receiver()
  var class = Class { broker, receiver }
  class.take_step(:tune(0, 0, 0))
  for step in steps {
    class.take_step(step)
    for seat, id in class.ids {
      outbox = class.broker.take_outbox(id)
      expect outbox.missed == 0
      expect outbox.messages.map(message => message.seen())
        == replace(edit class.model.seen[seat], [])
    }

    // There's one set of sums for each distinct request that's served, and no other.
    served = class.model.listeners.values().map(listener => listener.request).filter(request => {
      class.model.tuning is some(tuning) and values_of(request, tuning.band, []) is not none
    })

    expect Set.of(class.broker.accumulators.keys()) == Set.of(served)
  }
}
