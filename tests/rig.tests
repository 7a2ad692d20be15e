// Two ends of a link, for tests that carry each packet by hand.

import notewire { Event, Outcome, Receiver, Sender }

pub const c = 60
pub const e = 64
pub const g = 67

pub data Rig {
  sender: Sender = Sender(session: 1),
  receiver: Receiver = Receiver(),
  now: Moment = Moment.epoch(),
  sounds: List<Event> = [],
}

pub fn Rig.send(edit self, played: [Event]) -> List<u8> {
  var packet = List<u8>()
  @sender.send(played, @now, edit packet)
  packet
}

pub fn Rig.receive(edit self, packet: [u8]) -> Outcome {
  @receiver.receive(packet, @now, edit @sounds)
}

pub fn Rig.lose(edit self, played: [Event]) { _ = @send(played) }

// Sends a packet that arrives, and returns what the synthesizer is told.
pub fn Rig.deliver(edit self, played: [Event]) -> List<Event> {
  _ = @receive(@send(played))
  @sounds
}

// Sets the clock, and returns what the synthesizer is told when the timeout is checked.
pub fn Rig.check_timeout_at(edit self, ms: u32) -> List<Event> {
  @now = Moment.from_ms(ms)
  @receiver.check_timeout(@now, edit @sounds)
  @sounds
}

pub fn Rig.confirmation(self) -> List<u8> {
  var message = List<u8>()
  @receiver.write_confirmation(edit message)
  message
}

pub fn Rig.confirm(edit self) { @sender.confirm(@confirmation()) }

// Sends the heartbeats that are needed over a good link, and returns what the synthesizer is told.
pub fn Rig.settle(edit self) -> List<Event> {
  var heard = List<Event>()
  for _ in 0..2 {
    if not @sender.needs_heartbeat() { break }
    heard.append(@deliver([]))
    @confirm()
  }

  expect not @sender.needs_heartbeat()
  heard
}

// Returns how many more bytes the next heartbeat would take than one with an empty journal.
pub fn Rig.journal_size(self) -> Int {
  var same = copy self, fresh = Rig {}
  same.send([]).size - fresh.send([]).size
}
