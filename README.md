# notewire
This package carries what a MIDI keyboard plays to a synthesizer, over a link that loses, repeats and reorders packets, without leaving notes stuck. It carries keys, pedals, knobs, pitch bend, pressure and changes of sound, on 16 channels. It reads no clock and opens no socket, so you pass the time and carry the bytes.

## How it works
A `Sender` puts the keyboard's events in numbered *packets*. A `Receiver` turns those into events for the synthesizer, and sends back *confirmations*, which name the newest packet that it has had.

Each packet also has a *journal* of what has changed since the last confirmed one. After a loss, the receiver uses the next journal to make the smallest correction, which is called a *repair*. It only starts a missed note that was pressed within its *lateness limit*.

- A *heartbeat* is a packet with no events. Only a later packet can repair a loss, so the sender needs heartbeats until its last change is confirmed.
- A held key, a pedal above 0, an off-center bend and any pressure all count as *down*. If no packet arrives for longer than the receiver's *timeout*, it lets go of all that's down.
- A *keep-alive* is a heartbeat that's sent every 100 ms while anything is down, so that the timeout doesn't end a long chord.
- A *session* is one run of a sender. Each needs a greater number than the last, and the receiver then ends the last one's notes.
- The *whole state* is a journal of everything that the session has touched. A receiver asks for it when it's new or has let go of everything, and drops packets until it comes.
- A *sound* is a program, together with the levels that the bank knobs, 0 and 32, had when it was chosen.
- *Active sensing* is the byte `FE`, which many keyboards send whenever they have nothing else to send. Once it has come, 330 ms with no byte means that the keyboard is unplugged.

## From a keyboard to a synthesizer
In your own project, run `stet add DIR music/notewire`, where DIR is this folder. Then save this as src/main.stet, and start it with `stet run`. It runs both ends over a simulated link, and does everything that a real program has to.

```stet
import codec
import music/notewire { Event, MidiReader, Receiver, Sender, write_midi }
import music/notewire/link { Conditions, Link }

type Radio { packets: Link, confirmations: Link }
type SendingEnd { sender: Sender, reader: MidiReader = MidiReader() }
type ReceivingEnd { receiver: Receiver = Receiver(), confirmed_at: Moment = Moment.epoch() }

fn SendingEnd.tick(edit self, midi: [u8], now: Moment, edit radio: Radio) {
  while radio.confirmations.next(now) is some(message) {
    @sender.confirm(message) catch e { Log.line("ignored a confirmation: {e}") }
  }

  var played = List<Event>(), released = List<Event>(), packet = List<u8>()
  @reader.read_at(midi, now, edit played)
  @reader.check_timeout(now, edit released)  // Without this, an unplugged keyboard would drone.
  played.extend(released)

  if not played.is_empty() or @sender.needs_heartbeat() or @sender.needs_keep_alive(now) {
    @sender.send(played, now, edit packet)
    radio.packets.send(packet, now)
  }
}

// The synthesizer may still be holding notes from before this program started.
fn ReceivingEnd.start(edit self, now: Moment) {
  var sounds = List<Event>()
  @receiver.full_reset(edit sounds)
  play(sounds, now)
}

fn ReceivingEnd.tick(edit self, now: Moment, edit radio: Radio) {
  var sounds = List<Event>()
  while radio.packets.next(now) is some(packet) {
    _ = @receiver.receive(packet, now, edit sounds) catch e { Log.line("ignored a packet: {e}") }
    play(sounds, now)
    @confirm(now, edit radio)
  }

  @receiver.check_timeout(now, edit sounds)  // Without this, a dead sender would drone.
  play(sounds, now)

  // This is how a quiet sender learns that the whole state is needed.
  if now - @confirmed_at >= 100ms { @confirm(now, edit radio) }
}

fn ReceivingEnd.confirm(edit self, now: Moment, edit radio: Radio) {
  var message = List<u8>()
  @receiver.write_confirmation(edit message)
  radio.confirmations.send(message, now)
  @confirmed_at = now
}

// A real program writes these bytes to the synthesizer.
fn play(sounds: [Event], now: Moment) {
  var midi = List<u8>()
  write_midi(sounds, edit midi)
  if midi.is_empty() { return }
  shown = if midi.size > 30 { "{midi.size} bytes" } else { codec.hex(midi) }
  Console.print("{now.ms()} ms: {shown}")
}

// A real program reads these bytes from the keyboard.
fn keyboard_at(ms: Int) -> List<u8> {
  match ms {
    3000 => [0x90, 0x3c, 0x64]        // Keep-alives hold this C for longer than the timeout.
    5000 => [0x80, 0x3c, 0x40]        // Its release is lost, and a heartbeat repairs that.
    6000 => [0xfe, 0x90, 0x40, 0x64]  // The keyboard is unplugged with this E down.
    7000 => [0x90, 0x43, 0x64]        // It's back, but the sender dies with this G down.
    else => []
  }
}

fn main() {
  starts: u32 = 1  // A real program saves this count, and adds one each time that it starts.
  var sending = SendingEnd { sender: Sender(session: starts) }, receiving = ReceivingEnd {}
  var radio = Radio { packets: Link(Conditions {}, 1), confirmations: Link(Conditions {}, 2) }
  receiving.start(Moment.epoch())

  // A real program ticks every few milliseconds too, with the time from `Clock.now()`.
  for ms in 0..9000 by 5 {
    now = Moment.from_ms(ms)
    radio.packets.conditions.loss = if ms == 5000 { 1.0 } else { 0.0 }
    if ms <= 7000 { sending.tick(keyboard_at(ms), now, edit radio) }
    receiving.tick(now, edit radio)
  }
}
```

It prints what the synthesizer is given, starting with the reset:

```text
0 ms: 6368 bytes
3000 ms: 903c64
5005 ms: 803c40
6000 ms: 904064
6335 ms: 804040
7000 ms: 904364
8005 ms: 804340
```

To see a tune played over a worse link, run the demo from this folder with `stet run demo/main.stet`. It takes a seed if you want other faults.

## The calls
An `Event(channel, action)` is on a channel from 1 to 16. Its action is `:press(note, velocity)`, `:release(note)`, `:pedal(pedal, level)`, `:knob(knob, level)`, `:bend(bend)`, `:pressure(level)` or `:program(program)`, with MIDI's ranges. The pedals are `:sustain`, `:sostenuto` and `:soft`. A call that fills a list replaces what was in it, so you can reuse your lists.

The example shows most of the calls, and there are a few more things to know.

- **`Receiver(lateness_limit, timeout, delay_limit)`** has a lateness limit of 40 ms and a timeout of 1 s, unless you give others. If your radio can stall, give a *delay limit* too, or its backlog is played however late. A packet that takes longer than that to arrive starts none of its own notes.
- **`receiver.receive`** returns `:in_order` or `:repaired` for a packet that it played, and `:stale`, `:earlier_session` or `:needs_whole_state` for one that it dropped. Play its events in order, whatever it returns. It fails with `Damaged` if the bytes are bad.
- **`receiver.silence`** lets go of all that's down, as the timeout does. Knobs and sounds stay. If the sender comes back, so do its pedals, bend and pressure, but not those notes.
- **`receiver.full_reset`** does the same, but to every key, pedal, bend and pressure, since a new receiver can't know what's down. That takes about 2 seconds on a MIDI cable, so let it go out before you start receiving.
- **`receiver.is_held`, `pedal`, `knob`, `bend`, `pressure` and `program`** tell you the synthesizer's state.
- **`sender.confirm`** fails with `Damaged`, with `LaterSession` if the receiver has heard a greater session number, or with `NeverSent` if this number has been used before. To recover from the last two, switch off any other keyboard, start a sender with a greater number than the one that's taken, and send the controls and sounds again.
- **`sender.set_shift(channel, shift)`** transposes a channel by a *shift* of -48 to 48 semitones, and `sender.shift(channel)` reads that back. It's 0 in a new sender. A key that's down keeps its note, and one that lands outside 0 to 127 is left out.
- **A `MidiReader`** takes bytes in pieces of any size, and follows running status. It turns a panic button's controllers into the events that let go of things. If you have no times to give it, use `read` in place of `read_at`.

NOTES.md has the finer rules. The format of the bytes is described in core/, starting at frame.stet and packet.stet.

## Size and speed
A packet with one event usually takes 20 to 27 bytes. With everything on one channel unconfirmed for an hour, a heartbeat is still under 1,500. The largest possible journal is 39,935 bytes, which is 2,495 for each channel and a byte to name each but the first.

In bench/main.stet, sending, receiving and confirming a packet takes about 65 ns, or about 1 µs with every key and knob of a channel in its journal. A receiver takes about 21 KB. A sender takes about 5 KB for each channel up to the highest that it has played, and 6 KB more once a shift is set. Apart from growing your list, `receive` only allocates memory after a loss, and if the journal has a channel other than 1.

## Limits
- **Both ends need the same clock,** since time on the link counts toward lateness. A receiver whose clock is ahead skips more notes, and one whose clock is behind lets later ones through. Setting a clock back delays a timeout and can make a missed note look younger, and setting it forward can end a chord.
- **A packet is never split, so your link has to carry it whole.** If a journal is too large for the link, nothing more is heard, and there's no error. A sound and five knobs on each of 16 channels already make a whole state of about 330 bytes. To recover, start a new session, and send the controls and sounds again a few at a time.
- **A reused session number isn't always noticed.** It can leave the old run's notes held, and mute the keyboard until it has sent as many packets as that run did.
- **The checksum catches damage, but not forgery.** Use a link that only your keyboard can write to, since a forged packet can stick a note.
- **Nothing is repaired until messages get through.** After a timeout, `silence` or a full reset, nothing is heard until a confirmation gets back, even if every packet arrives.
- **A restarted receiver may play an old packet.** Its notes are held until a newer packet arrives or the timeout passes.
- **A timeout under 100 ms is too short for the keep-alives,** so it ends held notes even on a perfect link.
- **A repair can change the music.** A lost note that's already released is never heard, even under the sustain pedal. A release comes before a lost pedal press, which cuts the note. Missed notes start from the lowest, which can leave a one-voice synthesizer on the wrong one. Sustain goes down before sostenuto, so on some pianos every note can then ring.
- **Parameter numbers (RPN and NRPN) travel as plain knobs.** A repair or the whole state gives only each knob's last level, from the lowest knob up. So a value can set the wrong parameter, a bend range isn't brought back, and a repeated increment isn't repaired.
- **Some MIDI is dropped.** That includes system exclusive, the clock, pressure on single keys and changes of mode. So a system reset or a General MIDI reset ends no note.
- **An unplugged keyboard that never sent active sensing can drone,** since nothing tells its silence from a long note.

## What's proved
These are proved of the real calls, through the bytes that they write, and proved.stet says where. They hold on every channel, however packets are lost, repeated, delayed or reordered, and whatever bytes come back as confirmations. They also hold across timeouts, `silence`, full resets and restarts of either end.

The proofs assume that each packet that's accepted came from a sender, that session numbers grow, and that you play every event. They also assume a full reset whenever a receiver restarts without its synthesizer. They go by the times that you pass, and don't show that a call ends or that memory doesn't run out.

Below, a packet is *newer* if it was sent after all those that the receiver has had. A receiver that restarts counts as having had none.

- **Nothing sticks.** Once a newer packet has arrived, nothing is down that the player had let go of when it was sent, however the shifts have changed.
- **The controls match.** Once a packet has been played, the pedals, bend and pressure are exactly where the player left them. So is each knob and sound that the session has set. A repair sets a channel's controls before it starts that channel's notes.
- **No note starts late.** A missed note only starts within the lateness limit, and never if it's dated after the packet that reports it. If a newer packet arrives past the delay limit, that receiver never starts its notes. So with both limits, no note starts later than the greater of them after its press.
- **Other notes do sound.** Once a packet has been played, each note that was pressed since the last played one and not released is held, unless the rule above forbids it.
- **What wasn't touched stays as it was,** so playing on one channel never changes another. The exceptions are a new session and needing the whole state, which let go of what's down.
- **A duplicate, an overtaken packet and a message that's refused as damaged make no sound and change nothing.** A good packet is never refused as damaged, and a newer one with the whole state is always played.
- **The journal has just the last change to each thing since the last confirmed packet,** so a confirmation shrinks it. A request for the whole state puts them all back.
- **Quiet means up to date.** Heartbeats go on until the last change is confirmed. If none is needed just after the receiver's current confirmation, nothing is stuck and the controls match. From any state, one confirmation and two confirmed heartbeats get there.
- **A dead sender doesn't drone.** Nothing is down after `silence`, a full reset or a check that's past the timeout. An earlier check changes nothing, and a keep-alive is due whenever anything is down and 100 ms have passed since the last packet.
- **An unplugged keyboard that sent active sensing doesn't drone.** If a reader is told when all its bytes came, nothing that it gave is still down after a check more than 330 ms after the last byte. Any other check changes nothing.
- **A shift only moves the keys of its own channel.** Each press is moved by the shift or left out, and controls are sent as given. Letting go of a key never ends a note that another key holds.
- **A sender that's ignored for its session number is told so** by the next confirmation.
- **It doesn't matter how MIDI bytes are split up.** A reader gives the same events.
- **No bytes can make `receive`, `confirm` or a reader panic,** and no events can make `write_midi` panic. `send` only panics after 2^56 packets.

## What's only tested
- The bytes follow the documented format and have the sizes above, the checksum catches damage, and malformed messages are refused. Only reading back what was written is proved.
- A repair is the smallest correction, in the right order, and a packet's own events are all played but for late presses. This is compared with a plain version that reads the lost packets.
- MIDI bytes are read and written by MIDI's rules. This is compared with a model instrument on a cable, and not with a real one.
- The tests say just which events a full reset or a reader's check gives, and what a check does to a half-read message or after bytes with no time.
- The tests say which releases are sent while a key is down from a different shift.
- Over the simulated link, a lost lift of a pedal is made up, and the link goes quiet when the playing stops.
- Loss alone never calls for the whole state unless it outlasts the timeout. Keep-alives hold a note though most are lost, and the timeout leaves knobs and sounds alone.
- A link that drops large packets behaves as described under Limits.
- The example above prints what's shown.
