// Serves the receiver, once its token has been accepted.
import server/listener { Connection }
import ./broker { ReceiverId }
import ./commands { read_command }
import ./feed { Feed }
import ./pacing
import ./wire { Refusal }

// However the connection ends, its receiver is detached.
unique type AttachedReceiver { id: ReceiverId } cleanup detach_receiver(id)

fn detach_receiver(id: ReceiverId) {
  Feed.detach_receiver(id)
  pacing.announce_change()
}

pub fn serve(edit connection: Connection) {
  // The feed is given just what was read, and each frame once, before the next is read.
  claim before Feed.tune(_, band) { last read_command returned :tune(sent) and sent == band }
  claim before Feed.publish(_, readings) {
    last read_command returned :sweep(sent) and sent == readings
  }

  claim before Feed.add_reference(_, readings) {
    last read_command returned :reference(sent) and sent == readings
  }

  claim before read_command(_, _) {
    read_command.calls.size
      == Feed.tune.calls.size + Feed.publish.calls.size + Feed.add_reference.calls.size
  }

  // Each sweep reaches everyone's sums before the next frame is read, or another receiver takes
  // over.
  claim before read_command(_, _) { pacing.sum_in_turns.calls.size == Feed.publish.calls.size }
  claim before Feed.attach_receiver() { last Feed.is_summing returned false }

  // No sweep is taken while it would cost a slice to a student who's ready for more.
  claim before Feed.publish(_, _) { pacing.wait_for_room.calls.size == read_command.calls.size }

  // A receiver that has been replaced can't sign in again by itself.
  claim Feed.attach_receiver.calls.size <= 1

  pacing.wait_until_summed()
  receiver = AttachedReceiver { id: Feed.attach_receiver() }
  pacing.announce_change()
  connection.send(wire.encode_signed_in())
  loop {
    _ = pacing.wait_for_input(edit connection, () => not Feed.is_receiver(receiver.id))
    if not Feed.is_receiver(receiver.id) { fail Refusal.replaced }
    command = read_command(edit connection, wire.max_receiver_body_size)
    pacing.wait_for_room()
    match take command {
      :tune(band) => Feed.tune(receiver.id, band)
      :sweep(readings) => {
        Feed.publish(receiver.id, readings)
        pacing.sum_in_turns()
      }
      :reference(readings) => Feed.add_reference(receiver.id, readings)
      :subscribe(_) | :sign_in(_) | :restart => fail Refusal.not_allowed
    }

    pacing.announce_change()
  }
}
