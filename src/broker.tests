// Compares the broker with a model that keeps every sweep and reference, and works each slice out
// from scratch.
import ./outbox { Message }
import ./row { Total }

// These are small, so that requests often coincide, and often fall on a tuning's edge.
type Seat = Int where 0 <= it < 3
type Small = Int where 0 <= it < 3
data Wish { low: Small, width: Small, values: Small, sweeps: Small, compares: Bool }

type Step =
  | subscribe(Seat, Wish)
  | ask_the_same(Seat, Seat)
  | ask_the_other_kind(Seat, Seat)
  | restart(Seat)
  | leave(Seat)
  | tune(low: Small, span: Small, channels: Small)
  | replace_receiver
  | publish([Reading; 9], times: Small)
  | refer([Reading; 9], times: Small)

data SeenReferences { first: Int, count: Int, values: List<(Int, Int)> }

// What a student sees, in plain numbers.
type Seen =
  | status(Request, tuning: Tuning?)
  | slice(Request, tuning: Int, first_sweep: Int, values: List<(Int, Int)>, SeenReferences?)

fn pairs_of(totals: [Total]) -> List<(Int, Int)> {
  totals.map(total => (Int(total.sum), Int(total.count)))
}

fn Message.seen(self) -> Seen {
  match self {
    :status(status) => :status(status.request, status.tuning)
    :slice(slice) => {
      references = slice.references.map(sums => SeenReferences {
        first: sums.first,
        count: sums.count,
        values: pairs_of(sums.totals),
      })

      :slice(
        slice.request,
        slice.tuning.number,
        slice.first_sweep,
        pairs_of(slice.totals),
        references,
      )
    }
  }
}

// `since` is the number of the first sweep that this student hasn't had in a slice.
data Listener { request: Request, since: Size, restarted_at: Size = 0 }

type Model {
  tunings: Size = 0,
  tuning: Tuning? = none,
  sweeps: List<List<Reading>> = [],
  references: List<List<Reading>> = [],
  runs: List<List<Int>> = [],  // the numbers of each run's references
  is_in_run: Bool = false,
  matches: List<Int?> = [],  // for each sweep, the run that it's matched with
  listeners: Map<Int, Listener> = Map(),
  seen: [List<Seen>; 3] = [[], [], []],
}

fn Model.subscribe(edit self, seat: Seat, request: Request) {
  @seen[seat].push(:status(request, @tuning))
  if @listeners.get(seat)?.request == request { return }
  restarted_at = @listeners.get(seat)?.restarted_at else 0
  twins = @listeners.values().filter(twin => twin.request == request and twin.since >= restarted_at)
  since = twins.min_by(twin => (twin.restarted_at, twin.since))?.since else @sweeps.size
  @listeners[seat] = Listener { request, since, restarted_at }
}

fn Model.restart(edit self, seat: Seat) {
  request = @listeners[seat].request
  @listeners[seat] = Listener { request, since: @sweeps.size, restarted_at: @sweeps.size }
  @seen[seat].push(:status(request, @tuning))
}

fn Model.retune(edit self, band: Band?) {
  if band is none and @tuning is none { return }
  if band is not none { @tunings += 1 }
  @tuning = band.map(tuned => Tuning { number: @tunings, band: tuned })
  @sweeps = []
  @references = []
  @runs = []
  @is_in_run = false
  @matches = []
  for seat, edit listener in @listeners {
    listener.since = 0
    listener.restarted_at = 0
    @seen[seat].push(:status(listener.request, @tuning))
  }
}

fn Model.refer(edit self, readings: [Reading]) {
  if not @is_in_run { @runs.push([]) }
  @is_in_run = true
  @runs[@runs.size - 1].push(@references.size)
  @references.push(readings)
}

fn Model.references_for(self, listener: Listener, band: Band) -> SeenReferences? {
  if not listener.request.compares { return none }
  var matched = @matches[listener.since..].filter_map(run => run), numbers = List<Int>()
  matched.dedup()
  for run in matched {
    counted = @runs[run].first_items(65_535)
    if numbers.size + counted.size > 65_535 { break }
    numbers.extend(counted)
  }

  values = try values_of(listener.request, band, numbers.map(number => @references[number]))
  SeenReferences { first: numbers.first() else 0, count: numbers.size, values }
}

fn Model.publish(edit self, tuning: Tuning, readings: [Reading]) {
  @sweeps.push(readings)
  @is_in_run = false
  @matches.push(Size.of(@runs.size - 1))
  for seat, listener in copy @listeners {
    if @sweeps.size - listener.since != listener.request.sweeps { continue }
    values = values_of(listener.request, tuning.band, @sweeps[listener.since..]) else continue
    references = @references_for(listener, tuning.band)
    @seen[seat].push(:slice(listener.request, tuning.number, listener.since, values, references))
    @listeners[seat] = Listener { ..listener, since: @sweeps.size }
  }
}

fn values_of(request: Request, band: Band, sweeps: [List<Reading>]) -> List<(Int, Int)>? {
  // In these units, every channel's middle is a whole number.
  per_hertz = 2 * band.channels
  channel_width = (band.high - band.low) * per_hertz / band.channels
  if request.low < band.low or request.high > band.high { return none }
  if request.width * per_hertz < channel_width { return none }

  var values = List.filled((request.high - request.low) / request.width, (0, 0))
  for readings in sweeps {
    for channel, reading in readings {
      middle = band.low * per_hertz + channel * channel_width + channel_width / 2
      if reading.is_flagged or not (request.low * per_hertz <= middle < request.high * per_hertz) {
        continue
      }

      edit value = values[(middle - request.low * per_hertz) / (request.width * per_hertz)]
      value = (value.0 + reading.power, value.1 + 1)
    }
  }

  values
}

type Class {
  broker: Broker,
  receiver: ReceiverId,
  ids: Map<Int, StudentId> = Map(),
  model: Model = Model {},
}

fn Class.new() -> Class {
  var broker = Broker.new(3)
  receiver = broker.attach_receiver()
  Class { broker, receiver }
}

fn Class.tune(edit self, band: Band) {
  @broker.tune(@receiver, band)
  @model.retune(band)
}

fn Class.publish(edit self, readings: [Reading]) {
  @broker.publish(@receiver, readings)

  // Most sweeps take several turns, and none takes more than one for each seat.
  for _ in 0..3 { @broker.sum_more(max_values: 2) }
  expect not @broker.is_summing()
  @model.publish(@model.tuning else panic("the dish is tuned"), readings)
}

fn Class.refer(edit self, readings: [Reading]) {
  @broker.add_reference(@receiver, readings)
  @model.refer(readings)
}

fn Class.subscribe(edit self, seat: Seat, request: Request) {
  if @ids.get(seat) is some(id) {
    @broker.subscribe(id, request)
  } else {
    @ids[seat] = @broker.join(request)
  }

  @model.subscribe(seat, request)
}

fn Class.take_step(edit self, step: Step) {
  match step {
    :subscribe(seat, wish) => {
      width = wish.width + 1
      high = wish.low + width * (wish.values + 1)
      @subscribe(seat, Request {
        low: wish.low,
        high,
        width,
        sweeps: wish.sweeps + 1,
        compares: wish.compares,
      })
    }
    :ask_the_same(seat, other) => {
      if @model.listeners.get(other)?.request is some(request) { @subscribe(seat, request) }
    }
    :ask_the_other_kind(seat, other) => {
      request = @model.listeners.get(other)?.request else return
      @subscribe(seat, Request { ..request, compares: not request.compares })
    }
    :restart(seat) => {
      @broker.restart(@ids.get(seat) else return)
      @model.restart(seat)
    }
    :leave(seat) => {
      if @ids.swap_remove(seat) is some(id) { @broker.leave(id) }
      @model.listeners.swap_remove(seat)
    }
    :tune(low, span, channels) => {
      @tune(Band { low, high: low + [9, 8, 5][span], channels: [9, 7, 4][channels] })
    }
    :replace_receiver => {
      replaced = replace(edit @receiver, @broker.attach_receiver())
      @broker.detach_receiver(replaced)
      @model.retune(none)
    }
    :publish(row, times) | :refer(row, times) => {
      tuning = @model.tuning else return
      for turn in 0..=times {
        readings = List.filled_by(tuning.band.channels, channel => row[(channel + turn) % 9])
        if step is :refer(_, _) { @refer(readings) } else { @publish(readings) }
      }
    }
  }
}

fn Class.expect_what_the_model_says(edit self) {
  for seat, id in @ids {
    outbox = @broker.take_outbox(id)
    expect outbox.missed == 0
    expect outbox.messages.map(message => message.seen()) == replace(edit @model.seen[seat], [])
  }

  // There's one set of sums for each distinct request that's served, and no other, except where a
  // Restart has left its students' slices beginning at different sweeps.
  served = @model.listeners.values().filter(listener => {
    @model.tuning is some(tuning) and values_of(listener.request, tuning.band, []) is not none
  })

  wanted = Set.of(served.map(listener => (listener.request, listener.since)))
  kept = @broker.accumulators.values().map(sums => (sums.request, sums.first_sweep()))
  expect Set.of(kept) == wanted and kept.size == wanted.size
  for a in served {
    for b in served {
      if a.request == b.request and a.since != b.since {
        expect a.restarted_at + b.restarted_at > 0
      }
    }
  }
}

test "every student sees what the model says, whatever the others do" (steps: List<Step>) {
  var class = Class()
  class.take_step(:tune(0, 0, 0))
  for step in steps {
    class.take_step(step)
    class.expect_what_the_model_says()
  }
}

// With just two requests and one tuning, nearly every Restart meets shared sums.
type CrowdedStep = ask(Seat, compares: Bool) | restart(Seat) | leave(Seat) | publish | refer

test "students who share sums and restart them see what the model says" (steps: [CrowdedStep; 40]) {
  var class = Class()
  class.tune(Band { low: 0, high: 1, channels: 1 })
  for i, step in steps {
    row = [Reading { power: u32(i + 1), is_flagged: false }]
    match step {
      :ask(seat, compares) => {
        class.subscribe(seat, Request { low: 0, high: 1, width: 1, sweeps: 4, compares })
      }
      :restart(seat) => class.take_step(:restart(seat))
      :leave(seat) => class.take_step(:leave(seat))
      :publish => class.publish(row)
      :refer => class.refer(row)
    }

    class.expect_what_the_model_says()
  }
}

test "runs at the limit are taken, cut short or left out as the model says" {
  // Each is how many references come before a sweep.
  lengths = each(
    [65_534, 1, 1, 0],
    [65_534, 2, 1, 0],
    [65_535, 0, 1, 0],
    [65_536, 0, 1, 1],
    [1, 65_534, 0, 1],
    [1, 65_535, 1, 0],
    [0, 65_536, 1, 0],
  )

  var class = Class()
  class.tune(Band { low: 0, high: 1, channels: 1 })
  for seat in 0..3 {
    class.subscribe(seat, Request { low: 0, high: 1, width: 1, sweeps: seat + 2, compares: true })
  }

  for length in lengths {
    for i in 0..length {
      class.refer([Reading { power: u32(i + 1), is_flagged: i % 7 == 3 }])
    }

    class.publish([Reading { power: 1, is_flagged: false }])
    class.expect_what_the_model_says()
  }
}
