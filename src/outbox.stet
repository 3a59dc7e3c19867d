// What one student has yet to be sent. It never grows past a limit, so a laptop that stops reading
// costs the others nothing.
import ./accumulator { Slice }
import ./spectrum { Request, Tuning, max_channels }

// About how many bytes of memory may be waiting. Three of the largest Slices fit, or one of the
// largest Comparisons.
pub const max_backlog = 4 << 20

// Tells a student how the request stands under this tuning, which is none while off the air.
pub data Status { request: Request, tuning: Tuning? }

pub type Message = status(Status) | slice(Frozen<Slice>)

fn Message.memory(self) -> Size {
  // It's never less than the frame that README.md lays out, so the limit holds for those bytes too.
  claim result >= match self {
    :status(_) => 60
    :slice(slice) if slice.references is none => 47 + 12 * slice.totals.size
    :slice(slice) => 57 + 24 * slice.totals.size
  }

  match self {
    :status(_) => message_overhead
    :slice(slice) => slice_memory(slice.totals.size, slice.references is not none)
  }
}

const message_overhead = 256

// A Slice has a total for each value, and a Comparison has two.
fn slice_memory(values: Int, compares: Bool) -> Size {
  proved require 0 <= values <= max_channels

  message_overhead + (if compares { 32 } else { 16 }) * values
}

spec fn Message.is_comparison(self) -> Bool {
  self is :slice(slice) and slice.references is not none
}

pub type Outbox {
  pub readonly missed: Size = 0,  // how many slices were dropped, all from before `messages`
  pub readonly messages: List<Message> = [],
  pub readonly backlog: Size = 0,
}
  claim @backlog == @messages.sum(message => message.memory()) and @backlog <= 4 << 20

pub fn Outbox.new() -> Outbox { Outbox {} }

pub fn Outbox.is_empty(self) -> Bool { @missed == 0 and @messages.is_empty() }

// Whether a Status, or a slice for this request, can be added without dropping anything.
pub fn Outbox.has_room_for(self, request: Request) -> Bool {
  claim if @is_empty() { result }

  if @is_empty() { return true }
  values = min(request.value_count(), max_channels)  // A request for more than that isn't served.
  @backlog + slice_memory(values, request.compares) <= max_backlog
}

// How many slices the student will either be sent, or be told were missed.
pub spec fn Outbox.slices_owed(self) -> Int {
  @missed + @messages.count(message => message is :slice(_))
}

spec fn Outbox.latest_status(self) -> Message? {
  @messages.last_where(message => message is :status(_))
}

pub fn Outbox.add(edit self, take message: Message) {
  claim @messages.last() == old message
  claim @slices_owed() == (old self).slices_owed() + if old message is :slice(_) { 1 } else { 0 }

  // Nothing is dropped while there's room.
  claim if old @backlog + (old message).memory() <= max_backlog {
    @messages == old @messages + [old message] and @missed == old @missed
  }

  claim if old message is :slice(slice) and (old self).has_room_for(slice.request) {
    @missed == old @missed
  }

  // However large the Slices are, a student may fall three messages behind and lose nothing. A
  // Comparison takes the room of two.
  claim if old @messages.size + (old @messages + [old message]).count(each => each.is_comparison())
      < 3 {
    @messages == old @messages + [old message]
  }

  // A slice never pushes out the status that says how to read it.
  claim if old message is :slice(_) { @latest_status() == (old self).latest_status() }

  if @backlog + message.memory() > max_backlog { @skip_to_present() }
  @backlog += message.memory()
  @messages.push(message)
}

// Drops all that's waiting but the latest status, which says how to read what follows.
fn Outbox.skip_to_present(edit self) {
  var kept = List<Message>()
  if @messages.last_where(message => message is :status(_)) is some(status) { kept.push(status) }
  dropped = @messages.count(message => message is :slice(_))
  @missed = Size.of(@missed + dropped) else panic("no connection lasts for 2^56 slices")
  @backlog = kept.sum(message => message.memory())
  @messages = kept
}
