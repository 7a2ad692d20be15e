// Two ends of a link, for tests that carry each packet by hand.

import notewire { Event, Outcome, Receiver, Sender }

pub const c = 60
pub const e = 64
pub const g = 67

pub data Rig {
  sender: Sender = Sender(),
  receiver: Receiver = Receiver(),
  now: Moment = Moment.epoch(),
  sounds: List<Event> = [],
}

pub fn Rig.send(edit self, played: [Event]) -> List<u8> {
  var packet = List<u8>()
  @sender.send(played, @now, edit packet)
  packet
}

pub fn Rig.receive(edit self, packet: [u8]) -> Outcome {
  @receiver.receive(packet, @now, edit @sounds)
}

pub fn Rig.lose(edit self, played: [Event]) { _ = @send(played) }

// Sends a packet that arrives, and returns what the synthesizer is told.
pub fn Rig.deliver(edit self, played: [Event]) -> List<Event> {
  _ = @receive(@send(played))
  @sounds
}
