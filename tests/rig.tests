// Two ends of a link, for tests that carry each packet by hand.
//
// A helper's verb says how far a packet gets, and the rest of its name says what's played:
//
//                                     channel 1's actions  events          MIDI bytes
//   returns the packet                send                 send_events     send_midi
//   loses it                          lose                 lose_events     lose_midi
//   returns what its arrival plays    deliver              deliver_events  deliver_midi
//
// Only `confirm` and those that end in `_and_confirm` give the sender a confirmation. None moves
// the clock, which a test does by setting `now`.

import codec
import notewire { Action, Channel, Event, MidiReader, Outcome, Receiver, Sender, write_midi }

pub const c = 60
pub const e = 64
pub const g = 67

pub data Rig {
  reader: MidiReader = MidiReader(),
  sender: Sender = Sender(session: 1),
  receiver: Receiver = Receiver(),
  now: Moment = Moment.epoch(),
  // What the synthesizer was last told.
  heard: List<Event> = [],
}

// Returns a rig whose receiver will drop packets until it has asked for the whole state. A packet
// can be too late for it while a missed note of the same age is in time.
pub fn wanting_whole_state() -> Rig {
  var rig = Rig {}
  _ = rig.deliver([])
  rig.confirm()
  rig.receiver = Receiver(lateness_limit: 40ms, delay_limit: 10ms)
  rig
}

pub fn on(channel: Channel, actions: [Action]) -> List<Event> {
  actions.map(action => Event(channel, action))
}

pub fn hex(text: Str) -> List<u8> {
  codec.from_hex(text.replace(" ", "")) else panic("it isn't hex")
}

pub fn written(events: [Event]) -> List<u8> {
  var bytes: List<u8> = [0xff]  // This has to be replaced.
  write_midi(events, edit bytes)
  bytes
}

// ## Sending

pub fn Rig.send(edit self, played: [Action]) -> List<u8> { @send_events(on(1, played)) }

pub fn Rig.send_events(edit self, played: [Event]) -> List<u8> {
  var packet = List<u8>()
  @sender.send(played, @now, edit packet)
  packet
}

pub fn Rig.send_midi(edit self, bytes: [u8]) -> List<u8> {
  var played = List<Event>()
  @reader.read_at(bytes, @now, edit played)
  @send_events(played)
}

pub fn Rig.lose(edit self, played: [Action]) { _ = @send(played) }
pub fn Rig.lose_events(edit self, played: [Event]) { _ = @send_events(played) }
pub fn Rig.lose_midi(edit self, bytes: [u8]) { _ = @send_midi(bytes) }

// Returns how many more bytes the next heartbeat would take than one with an empty journal.
pub fn Rig.journal_size(self) -> Int {
  var same = copy self, fresh = Rig {}
  same.send([]).size - fresh.send([]).size
}

// ## Receiving

pub fn Rig.receive(edit self, packet: [u8]) -> Outcome {
  @receiver.receive(packet, @now, edit @heard)
}

// Returns `heard` as the actions of channel 1.
pub fn Rig.sounds(self) -> List<Action> {
  expect @heard.all(event => event.channel == 1)
  @heard.map(event => event.action)
}

pub fn Rig.deliver(edit self, played: [Action]) -> List<Action> {
  _ = @receive(@send(played))
  @sounds()
}

pub fn Rig.deliver_events(edit self, played: [Event]) -> List<Event> {
  _ = @receive(@send_events(played))
  @heard
}

pub fn Rig.deliver_midi(edit self, bytes: [u8]) -> List<u8> {
  _ = @receive(@send_midi(bytes))
  written(@heard)
}

// Checks the receiver's timeout, and returns what the synthesizer is told.
pub fn Rig.check_timeout(edit self) -> List<Action> {
  @receiver.check_timeout(@now, edit @heard)
  @sounds()
}

// ## Confirming

// Returns the receiver's confirmation, without giving it to the sender.
pub fn Rig.confirmation(self) -> List<u8> {
  var message = List<u8>()
  @receiver.write_confirmation(edit message)
  message
}

pub fn Rig.confirm(edit self) { @sender.confirm(@confirmation()) }

pub fn Rig.deliver_midi_and_confirm(edit self, bytes: [u8]) -> List<u8> {
  told = @deliver_midi(bytes)
  @confirm()
  told
}

// Sends the heartbeats that are needed over a good link, and returns what the synthesizer is told.
pub fn Rig.settle_and_confirm(edit self) -> List<Action> {
  var heard = List<Action>()
  for _ in 0..2 {
    if not @sender.needs_heartbeat() { break }
    heard.append(@deliver([]))
    @confirm()
  }

  expect not @sender.needs_heartbeat()
  heard
}

// Does all that README.md's example does every few milliseconds, and returns what the synthesizer
// is told. It sends `played` too. The link only loses a packet that's larger than `largest`.
pub fn Rig.tick_and_confirm(
  edit self,
  played: [Event] = [],
  largest: Size = Size.largest(),
) -> List<Event> {
  var told = List<Event>(), to_send = on(1, [:program(0)])  // This has to be replaced.
  @reader.check_timeout(@now, edit to_send)
  to_send.extend(played)
  if not to_send.is_empty() or @sender.needs_heartbeat() or @sender.needs_keep_alive(@now) {
    packet = @send_events(to_send)
    if packet.size <= largest {
      _ = @receive(packet)
      told.extend(@heard)
    }
  }

  @receiver.check_timeout(@now, edit @heard)
  @confirm()
  told + @heard
}
