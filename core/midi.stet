// Turns a keyboard's MIDI bytes into events, and events into MIDI bytes for a synthesizer.

import ./events { Action, Channel, Event, Knob, Level, Pedal }
import ./panel { Panel, releases }
import ./panels { Panels, tells_all }

// The high four bits of a status byte. The low four are the channel, less 1.
const note_off: u8 = 0x80
const note_on: u8 = 0x90
const control_change: u8 = 0xb0
const program_change: u8 = 0xc0
const channel_pressure: u8 = 0xd0
const pitch_bend: u8 = 0xe0

// Bytes from here up are messages by themselves, such as a clock's ticks, and may come anywhere.
const real_time: u8 = 0xf8

// A keyboard that has sent this promises a byte at least every 300 ms.
const active_sensing: u8 = 0xfe
const sensing_timeout = 330ms

// Controllers from 120 up are commands, and not knobs.
const first_command = 120
const all_sound_off = 120
const reset_all_controllers = 121

// Those after this one change the synthesizer's mode, and also mean all notes off.
const all_notes_off = 123

const modulation: Knob = 1
const expression: Knob = 11

const release_velocity: u8 = 64

// ## Reading

pub type MidiReader {
  parser: Parser = Parser {},
  watch: Watch = :off,
  // Where the events so far leave things, which is what a command or a timeout has to undo.
  panels: Panels = Panels {},
}

pub fn MidiReader.new() -> MidiReader { MidiReader {} }

// Replaces what's in `played` with the events that these bytes complete. The bytes may start or
// stop in the middle of a message.
pub fn MidiReader.read(edit self, bytes: [u8], edit played: List<Event>) {
  claim never panics
  claim Reading { reader: self, played } == reading(old self, bytes)
  claim @panels.follows(old @panels, played)
  claim @watch == (old @watch).after_all(bytes)

  played.clear()
  for byte in bytes { @read_byte(byte, edit played) }
}

// The same, for bytes that came at `now`, which is what `check_timeout` counts from.
pub fn MidiReader.read_at(edit self, bytes: [u8], now: Moment, edit played: List<Event>) {
  claim never panics
  claim played == reading(old self, bytes).played

  @read(bytes, edit played)
  @watch = @watch.dated(now)
}

// Call this every few milliseconds, and send `played`. If the keyboard has sent active sensing, and
// its last byte came more than 330 ms ago, it replaces what's in `played` with the events that put
// every channel at rest. It then forgets running status and any half-read message, and stops
// watching until there's active sensing again. Otherwise it empties `played`.
pub fn MidiReader.check_timeout(edit self, now: Moment, edit played: List<Event>) {
  claim never panics
  claim @panels.follows(old @panels, played)

  played.clear()
  @watch = @watch.dated(now)
  if @watch is :since(last_byte_at) and now - last_byte_at > sensing_timeout {
    @panels.silence(edit played)
    @parser = Parser {}
    @watch = :off
  }
}

fn MidiReader.read_byte(edit self, byte: u8, edit played: List<Event>) {
  spec next = reading_byte(old self, byte)
  claim self == next.reader and played == old played + next.played
  claim tells_all(old @panels, old played, @panels, played)
  claim @watch == (old @watch).after(byte)

  @watch = @watch.after(byte)
  (channel, message) = @parser.push(byte) else return
  edit panel = @panels.on(channel)
  match message {
    :action(action) => panel.pass_on(channel, action, edit played)
    :silence => panel.silence(channel, edit played)
    :release_keys => panel.release_keys(channel, edit played)
    :reset_controls => {
      panel.rest_controls(channel, edit played)
      put_back(edit panel, channel, modulation, 0, edit played)
      put_back(edit panel, channel, expression, 127, edit played)
    }
  }
}

// A knob that has never been turned is left alone.
fn put_back(
  edit panel: Panel,
  channel: Channel,
  knob: Knob,
  level: Level,
  edit played: List<Event>,
) {
  claim panel == with_knob_back(old panel, knob, level)
  claim played == old played + turns_back(old panel, channel, knob, level)

  if panel.knob(knob) is some(left_at) and left_at != level {
    panel.pass_on(channel, :knob(knob, level), edit played)
  }
}

// Whether the keyboard is expected to keep sending, and if so, when its last byte came.
type Watch = off | undated | since(Moment)

fn Watch.after(self, byte: u8) -> Watch {
  if self is :off and byte != active_sensing { :off } else { :undated }
}

// A byte that was read with no time takes the next one given, so a note is never ended early.
fn Watch.dated(self, now: Moment) -> Watch {
  if self is :undated { :since(now) } else { self }
}

type Data = u8 where it <= 127
type Message = action(Action) | silence | release_keys | reset_controls

// The last status byte, and a data byte that's waiting for a second.
data Parser { status: u8? = none, first: Data? = none }

// Returns the message that this byte completes, unless it's one to drop.
fn Parser.push(edit self, byte: u8) -> (Channel, Message)? {
  if byte >= real_time { return none }
  if byte >= 128 {
    self = Parser { status: byte }
    return none
  }

  status = try @status
  channel = status % 16 + 1
  kind = status - status % 16
  if kind == program_change { return (channel, :action(:program(byte))) }
  if kind == channel_pressure { return (channel, :action(:pressure(byte))) }

  first = @first.take() else {
    @first = byte
    return none
  }

  (channel, try message_of(kind, first, byte))
}

fn message_of(kind: u8, first: Data, second: Data) -> Message? {
  match kind {
    midi.note_on if second > 0 => :action(:press(first, second))
    midi.note_on | midi.note_off => :action(:release(first))
    midi.pitch_bend => :action(:bend(u16(second) * 128 + first))
    midi.control_change => match first {
      midi.all_sound_off => :silence
      midi.reset_all_controllers => :reset_controls
      _ if first >= all_notes_off => :release_keys
      _ if is_knob(first) => :action(:knob(first, second))
      else => :action(:pedal(try pedal_of(first), second))
    }
    // It's pressure on a single key, or the data that follows F0 to F7.
    else => none
  }
}

// ## Writing

pub fn write(sounds: [Event], edit out: List<u8>) {
  claim never panics

  out.clear()
  for event in sounds { write_event(event, edit out) }
}

fn write_event(event: Event, edit out: List<u8>) {
  low = event.channel - 1
  match event.action {
    :press(note, velocity) => out.extend([note_on + low, note, velocity])
    :release(note) => out.extend([note_off + low, note, release_velocity])
    :pedal(pedal, level) => out.extend([control_change + low, controller_of(pedal), level])
    :knob(knob, level) => if is_knob(knob) { out.extend([control_change + low, knob, level]) }
    :bend(bend) => out.extend([pitch_bend + low, u8(bend % 128), u8(bend / 128)])
    :pressure(level) => out.extend([channel_pressure + low, level])
    :program(program) => out.extend([program_change + low, program])
  }
}

// ## Controllers

fn is_knob(controller: Knob) -> Bool { controller < first_command and pedal_of(controller) is none }

table pedal_of(controller: Knob) -> Pedal? {
  64   => :sustain
  66   => :sostenuto
  67   => :soft
  else => none
}

table controller_of(pedal: Pedal) -> Knob {
  :sustain   => 64
  :sostenuto => 66
  :soft      => 67
}

claim every pedal: Pedal { pedal_of(controller_of(pedal)) == pedal }

// ## For proofs

pub spec fn panels_of(reader: MidiReader) -> Panels { reader.panels }

pub spec fn watches_from(reader: MidiReader, last_byte_at: Moment?) -> Bool {
  reader.watch == if last_byte_at is some(at) { Watch.since(at) } else { Watch.off }
}

spec fn Watch.after_all(self, bytes: [u8]) -> Watch {
  if bytes.is_empty() or self is :off and not bytes.has(active_sensing) { self } else { :undated }
}

// The events that some bytes give, and the reader that they leave.
pub spec data Reading { reader: MidiReader, played: List<Event> }

pub spec fn reading(start: MidiReader, bytes: [u8]) -> Reading {
  last = bytes.last() else return Reading { reader: start, played: [] }
  earlier = reading(start, bytes[..bytes.size - 1])
  earlier.then(reading_byte(earlier.reader, last))
}

pub spec fn Reading.then(self, next: Reading) -> Reading {
  Reading { reader: next.reader, played: @played + next.played }
}

// This uses the real parser, so it doesn't say that the parser follows MIDI.
spec fn reading_byte(start: MidiReader, byte: u8) -> Reading {
  opaque
  var parser = start.parser, channels = start.panels.channels
  watch = start.watch.after(byte)
  (channel, message) = parser.push(byte)
    else return Reading { reader: MidiReader { ..start, parser, watch }, played: [] }
  before = channels[channel - 1]
  channels[channel - 1] = panel_after(message, before)
  played: List<Event> = match message {
    :action(action) => [Event(channel, action)]
    :silence => releases(channel, before.held) + before.rests(channel)
    :release_keys => releases(channel, before.held)
    :reset_controls => before.rests(channel)
      + turns_back(before, channel, 1, 0)
      + turns_back(before, channel, 11, 127)
  }

  Reading { reader: MidiReader { parser, watch, panels: Panels { channels } }, played }
}

spec fn panel_after(message: Message, before: Panel) -> Panel {
  match message {
    :action(action) => {
      var after = before
      after.set(action)
      after
    }
    :silence => before.with_keys_up().with_controls_at_rest()
    :release_keys => before.with_keys_up()
    :reset_controls => with_knob_back(with_knob_back(before.with_controls_at_rest(), 1, 0), 11, 127)
  }
}

spec fn turns_back(before: Panel, channel: Channel, knob: Knob, level: Level) -> List<Event> {
  if (before.knob(knob) else level) == level { [] } else { [Event(channel, :knob(knob, level))] }
}

spec fn with_knob_back(before: Panel, knob: Knob, level: Level) -> Panel {
  var after = before
  if (before.knob(knob) else level) != level { after.set(:knob(knob, level)) }
  after
}

pub proof fn readings_add_up(start: MidiReader, first: [u8], second: [u8]) {
  spec earlier = reading(start, first)
  claim reading(start, first + second) == earlier.then(reading(earlier.reader, second))

  if second.size > 0 { readings_add_up(start, first, second[..second.size - 1]) }
}
