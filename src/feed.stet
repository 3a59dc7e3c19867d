// How every connection reaches the one broker. No other task runs during a call.
import ./broker { Broker }

pub shared port Feed = Broker {
  attach_receiver,
  detach_receiver,
  is_receiver,
  tune,
  publish,
  sum_more,
  is_summing,
  add_reference,
  join,
  subscribe,
  restart,
  leave,
  has_messages,
  take_outbox,
  set_stalled,
  has_room_for_all,
  has_room_for_readers,
}
