// Who waits for whom. Each connection has a task, and they take turns on one core.
//
// - The receiver waits for the broker's own sending, so that a sweep doesn't overflow the outbox of
//   a student who's ready for more. That's `wait_for_room`.
// - The receiver never waits for a student. A student's task is marked as stalled for any wait that
//   the student could prolong, and `wait_for_room` then leaves it out. That's `while_stalled`.
// - A request, a Restart, a student's Error and a new receiver wait for the sweep that's being
//   summed, so each comes wholly before it or after it. That's `wait_until_summed`.
// - Summing waits for nobody, so those waits end. It only lets the others run between its turns.
// - A connection with nothing to do waits for its client or for news, in `wait_for_input`.
import tasks
import server/listener { Connection }
import ./broker { StudentId }
import ./feed { Feed }
import ./outbox { Outbox }

// The receiver's task wakes everyone with this, when there may be something to send, a sweep has
// been summed or the receiver has changed.
const feed_changed = tasks.Notify.new()

// A student's task wakes the receiver with this, when it has taken an outbox, stalled or left. It's
// apart from `feed_changed` so that it doesn't wake the rest of the class too.
const room_changed = tasks.Notify.new()

const values_per_turn = 128 << 10  // Summing these takes about a millisecond.

pub fn announce_change() { feed_changed.wake_all() }

// Returns true once there's input, or false once the feed has news for this connection. A client
// may be silent for as long as it likes, since TCP keepalive finds a dead one.
pub fn wait_for_input(
  edit connection: Connection,
  has_news: concurrent nonblocking fn() -> Bool,
) -> Bool {
  connection.mark_idle()
  connection.wait_for_input_or(feed_changed, forever, has_news) is :input
}

// A connection takes only part of a large slice at a time, so sending has to go on while a large
// class's sums are made.
pub fn sum_in_turns() {
  claim if succeeds { last Feed.is_summing returned false }

  // It never goes around without taking a turn.
  claim before Feed.is_summing() { Feed.sum_more.calls.size == Feed.is_summing.calls.size + 1 }

  Feed.sum_more(values_per_turn)
  while Feed.is_summing() {
    Feed.sum_more(values_per_turn)
    announce_change()

    // After the last turn, this lets in those who are waiting, before another sweep is taken.
    if not let_others_run() { fail listener.EndReason.aborted }
  }
}

pub fn wait_until_summed() {
  while Feed.is_summing() { wait_for(feed_changed) }
}

// A slice takes longer to send than to make, so a receiver that went straight on would overflow the
// outboxes of students who are ready for more.
pub fn wait_for_room() {
  claim if succeeds {
    last Feed.has_room_for_all returned true or last Feed.has_room_for_readers returned true
  }

  while not Feed.has_room_for_all() {
    // A connection that was full may have emptied since, and its task needs a turn to find out.
    _ = let_others_run()
    if Feed.has_room_for_readers() { return }
    wait_for(room_changed)
  }
}

// The next three are the ways in which a student stops holding up `wait_for_room`.
pub fn take_outbox(student: StudentId) -> Outbox {
  outbox = Feed.take_outbox(student)
  room_changed.wake_all()
  outbox
}

// If `wait` fails, the connection is ending, and the mark is left on.
pub fn while_stalled<T: Owned, E>(student: StudentId, wait: fn() -> T fails E) -> T fails E {
  Feed.set_stalled(student, true)
  room_changed.wake_all()
  awaited = wait()
  Feed.set_stalled(student, false)
  awaited
}

pub fn leave(student: StudentId) {
  Feed.leave(student)
  room_changed.wake_all()
}

// Reads don't wait while input is buffered, so without this a burst of frames would keep the other
// connections from their turns. It only lets them run once this task has had a millisecond, which
// is cheap enough to do for every frame.
pub fn yield_between_frames() {
  if not tasks.yield_now() { fail listener.EndReason.aborted }
}

// This lets them run every time. It returns false if this task has been told to stop.
fn let_others_run() -> Bool { tasks.sleep(0s) is :woke }

fn wait_for(change: tasks.Notify) {
  if change.wait() is not :woke { fail listener.EndReason.aborted }
}
