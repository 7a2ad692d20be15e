// Two ends of a link, for tests that carry each packet by hand. The calls that take or return
// actions are for tests of channel 1 alone.

import codec
import notewire { Action, Channel, Event, MidiReader, Outcome, Receiver, Sender, write_midi }

pub const c = 60
pub const e = 64
pub const g = 67

pub data Rig {
  reader: MidiReader = MidiReader(),
  sender: Sender = Sender(session: 1),
  receiver: Receiver = Receiver(),
  now: Moment = Moment.epoch(),
  heard: List<Event> = [],
}

pub fn on(channel: Channel, actions: [Action]) -> List<Event> {
  actions.map(action => Event(channel, action))
}

// Returns what the synthesizer was last told.
pub fn Rig.sounds(self) -> List<Action> {
  expect @heard.all(event => event.channel == 1)
  @heard.map(event => event.action)
}

pub fn Rig.send(edit self, played: [Action]) -> List<u8> { @send_events(on(1, played)) }

pub fn Rig.send_events(edit self, played: [Event]) -> List<u8> {
  var packet = List<u8>()
  @sender.send(played, @now, edit packet)
  packet
}

pub fn Rig.receive(edit self, packet: [u8]) -> Outcome {
  @receiver.receive(packet, @now, edit @heard)
}

pub fn Rig.lose(edit self, played: [Action]) { _ = @send(played) }

// Sends a packet that arrives, and returns what the synthesizer is told.
pub fn Rig.deliver(edit self, played: [Action]) -> List<Action> {
  _ = @receive(@send(played))
  @sounds()
}

pub fn Rig.deliver_events(edit self, played: [Event]) -> List<Event> {
  _ = @receive(@send_events(played))
  @heard
}

// Sets the clock, and returns what the synthesizer is told when the timeout is checked.
pub fn Rig.check_timeout_at(edit self, ms: u32) -> List<Action> {
  @now = Moment.from_ms(ms)
  @receiver.check_timeout(@now, edit @heard)
  @sounds()
}

pub fn Rig.confirmation(self) -> List<u8> {
  var message = List<u8>()
  @receiver.write_confirmation(edit message)
  message
}

pub fn Rig.confirm(edit self) { @sender.confirm(@confirmation()) }

// Sends the heartbeats that are needed over a good link, and returns what the synthesizer is told.
pub fn Rig.settle(edit self) -> List<Action> {
  var heard = List<Action>()
  for _ in 0..2 {
    if not @sender.needs_heartbeat() { break }
    heard.append(@deliver([]))
    @confirm()
  }

  expect not @sender.needs_heartbeat()
  heard
}

// Returns how many more bytes the next heartbeat would take than one with an empty journal.
pub fn Rig.journal_size(self) -> Int {
  var same = copy self, fresh = Rig {}
  same.send([]).size - fresh.send([]).size
}

// ## From MIDI to MIDI

pub fn hex(text: Str) -> List<u8> {
  codec.from_hex(text.replace(" ", "")) else panic("it isn't hex")
}

pub fn written(events: [Event]) -> List<u8> {
  var bytes: List<u8> = [0xff]  // This has to be replaced.
  write_midi(events, edit bytes)
  bytes
}

// Returns the bytes that the synthesizer is given for these from the keyboard.
pub fn Rig.play(edit self, bytes: [u8]) -> List<u8> {
  var played = List<Event>()
  @reader.read_at(bytes, @now, edit played)
  @relay(played)
}

// The packet arrives at once, and is confirmed.
pub fn Rig.relay(edit self, played: [Event]) -> List<u8> {
  sounds = @deliver_events(played)
  @confirm()
  written(sounds)
}

// Sets the clock, and does all that README.md says to do every few milliseconds. Returns the bytes
// that the synthesizer is given.
pub fn Rig.tick_at(edit self, ms: Int) -> List<u8> {
  @now = Moment.from_ms(ms)
  var told = List<u8>(), played = on(1, [:program(0)])  // This has to be replaced.
  @reader.check_timeout(@now, edit played)
  if not played.is_empty() or @sender.needs_heartbeat() or @sender.needs_keep_alive(@now) {
    told = @relay(played)
  }

  @receiver.check_timeout(@now, edit @heard)
  told + written(@heard)
}
