// What one student has yet to be sent.
import ./accumulator { Slice }
import ./spectrum { Request, Tuning }

// Tells a student how the request stands under this tuning, which is none while off the air.
pub data Status { request: Request, tuning: Tuning? }

pub type Message = status(Status) | slice(Frozen<Slice>)

pub type Outbox { pub readonly messages: List<Message> = [] }

pub fn Outbox.new() -> Outbox { Outbox {} }

pub fn Outbox.add(edit self, take message: Message) { @messages.push(message) }

pub fn Outbox.is_empty(self) -> Bool { @messages.is_empty() }
