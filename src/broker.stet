// The state that all connections share, and its rules. It's edited in place, so a panic here would
// end the process, and every guard has to be proved.
must only panic explicitly

// Stands for one connection of the receiver.
pub type ReceiverId { number: Size }

pub type Broker { next_id: Size = 0, receiver: ReceiverId? = none }

pub fn Broker.new() -> Broker { Broker {} }

// The newest receiver takes over, so that one whose connection died unnoticed can come straight
// back.
pub fn Broker.attach_receiver(edit self) -> ReceiverId {
  id = ReceiverId { number: @next_id }
  @next_id += 1
  @receiver = id
  id
}

pub fn Broker.detach_receiver(edit self, id: ReceiverId) {
  if @is_receiver(id) { @receiver = none }
}

pub fn Broker.is_receiver(self, id: ReceiverId) -> Bool { @receiver == id }
