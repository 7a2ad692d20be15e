# notewire
Sends a MIDI keyboard's keys, pedals, knobs, pitch bend, pressure and changes of sound, on 16 channels, over a link that loses, repeats and reorders packets, without leaving notes stuck. Each packet carries a journal of what has changed since the last confirmed one. After a gap, the receiver compares that with its own state and makes the smallest correction, with no wait for a retransmission. Notes that are too late to sound right are skipped.

## Using it
Add the package with `stet add DIR music/notewire`, where DIR is this folder. It reads no clock and opens no socket, so you pass the time and carry the bytes.

```stet
import music/notewire { Event, Receiver, Sender }

fn play(sounds: [Event]) {
  if not sounds.is_empty() { Console.print("{sounds.map(event => event.action)}") }
}

fn main() {
  starts: u32 = 1  // A real keyboard saves this count, and adds one each time that it starts.
  var sender = Sender(session: starts), receiver = Receiver(lateness_limit: 40ms)
  var packet = List<u8>(), confirmation = List<u8>(), sounds = List<Event>()
  var now = Clock.now()

  receiver.full_reset(edit sounds)  // The synthesizer may have been left holding notes.
  play(sounds)  // [release(0), release(1), …]

  sender.send([Event(1, :press(60, 100)), Event(1, :press(64, 100))], now, edit packet)
  _ = receiver.receive(packet, now, edit sounds)
  play(sounds)  // [press(60, 100), press(64, 100)]

  sender.send([Event(1, :release(60))], now, edit packet)  // This packet is lost.

  // Each end does its part every few milliseconds, for as long as it runs.
  for tick in 0..1000 {
    now += 5ms  // A real program reads its clock.
    has_battery = tick < 500

    if has_battery and (sender.needs_heartbeat() or sender.needs_keep_alive(now)) {
      sender.send([], now, edit packet)
      // A real link can damage a packet, which is no worse than losing it.
      _ = receiver.receive(packet, now, edit sounds) catch e { Log.line("ignored a packet: {e}") }
      play(sounds)  // [release(60)]

      receiver.write_confirmation(edit confirmation)
      sender.confirm(confirmation) catch e { Log.line("ignored a confirmation: {e}") }
    }

    receiver.check_timeout(now, edit sounds)
    play(sounds)  // [release(64)], a second after the last packet
  }
}
```

An `Event(channel, action)` is on a channel from 1 to 16, and each channel has its own keys and controls. The action is `:press(note, velocity)`, `:release(note)`, `:pedal(pedal, level)`, `:knob(knob, level)`, `:bend(bend)`, `:pressure(level)` or `:program(program)`, with MIDI's ranges. The pedals are `:sustain`, `:sostenuto` and `:soft`. A bend is from 0 to 16,383, and centered at 8,192. A held key, a pedal above 0, an off-center bend and any pressure all count as *down*. A call that fills a list replaces what was in it, and reuses its memory.

| Call | When |
|-|-|
| `Sender(session)` | The keyboard starts. **The number has to be greater each time,** so save a count of starts. The receiver then ends the last session's notes. A number that's used again can stick a note, and a lower one isn't heard (see below). |
| `sender.send(events, now, edit packet)` | Something is played. |
| `sender.set_shift(channel, shift)`, `shift(channel)` | You want to transpose a channel, or to know how far it's transposed (see below). |
| `sender.needs_heartbeat()` | While it's true, send a packet with no events every few milliseconds. **Only a later packet can repair a loss.** |
| `sender.needs_keep_alive(now)` | When it's true, send a packet with no events too, **or the timeout will end a long chord.** It's true if anything is down on any channel, and the last packet was sent 100 ms ago or more, or later than `now`. |
| `sender.confirm(message)` | A confirmation arrives. The journal shrinks. If it fails, with `Damaged`, `LaterSession` or `NeverSent`, nothing changes. |
| `Receiver(lateness_limit, timeout, delay_limit)` | The receiving program starts. If you leave them out, the limit for missed notes is 40 ms, the timeout is 1 s, and there's no delay limit. |
| `receiver.full_reset(edit sounds)` | **Whenever a receiver starts, or what an earlier one left down will stick,** and at any other time that you like (see below). |
| `receiver.receive(packet, now, edit sounds)` | A packet arrives. Play `sounds` in order, whatever the result. That says whether it was in order, repaired or dropped. |
| `receiver.write_confirmation(edit message)` | After each packet, **and every 100 ms or so while none arrives,** since that's how a quiet keyboard learns that the receiver has restarted. After starting, `silence` or `full_reset`, it asks for the keyboard's whole state. Until that comes, packets are dropped as `:needs_whole_state`, and only end what's sounding. |
| `receiver.check_timeout(now, edit sounds)` | Every few milliseconds, **or a sender that dies will drone.** If anything is down, and more than the timeout has passed since a newer packet arrived, it does what `silence` does. Otherwise it does nothing. Stale, damaged and earlier sessions' packets don't restart the wait. |
| `receiver.silence(edit sounds)` | You've decided that the link is dead. It lets go of all that's down, channel by channel. Knobs and sounds stay. If the keyboard comes back, so do its pedals, bend and pressure, but not those notes. |
| `receiver.is_held(channel, note)`, `pedal(channel, pedal)`, `knob(channel, knob)`, `bend(channel)`, `pressure(channel)`, `program(channel)` | You want the synthesizer's state. A knob or a program is none until it's first set. |

**Do a full reset whenever a receiver starts,** since a new one can't know what the synthesizer has down. It never happens unasked. Whatever the receiver believes is down, it gives these for each channel, from 1 to 16: releases of keys 0 to 127, sustain, sostenuto and soft at 0, the bend centered, and pressure 0. Otherwise it's just like `silence`. That's 2,128 events, or 6,368 bytes of MIDI, which take **about 2 seconds on a MIDI cable** (2.04 s at 31,250 baud). Let them go out before you start receiving, or the first notes will wait behind them.

A *sound* is a program together with the levels that the bank knobs, 0 and 32, had when it was chosen. A bank knob that the session hadn't turned by then is ignored. If the synthesizer's sound differs, a repair puts those knobs there and gives the program, and then puts the knobs where you left them.

**If your radio can stall, give a delay limit,** as in `Receiver(delay_limit: 200ms)`, or its backlog is played however late. A packet that arrives more than that long after it was sent starts none of its own notes, then or later, though each such press still ends the note that its key was playing. The rest of the packet counts as usual, and missed notes keep their own limit.

**Give both ends times on the same clock,** since time on the link counts toward lateness. If the receiver's clock is ahead, more missed notes are skipped, and if it's ahead by more than the delay limit, so is every packet's own. If it's behind, that much of the link's delay goes uncounted. If the sender's clock is set back, a missed press that's dated after the packet that reports it isn't started, though it still ends its key's old note. **A smaller step back can go unnoticed:** if the clock has passed the press's date again by the time that packet is sent, the note just looks that much younger. So does a packet that's on its way when the receiver's clock is set back.

Only presses depend on the time, and nothing else is ever too late. The timeout goes only by the times that the receiver is given, so setting its clock back delays the timeout, and setting it forward can end a chord.

A checksum catches damage, but not forgery, so use a link that only your keyboard can write to. The format is described at the top of frame.stet, packet.stet, journals.stet, journal.stet, tone.stet and confirmation.stet, and in events.stet, all in core/. A session with only keys, pedals and knobs on channel 1 has the same bytes as in the version before channels. For anything more, both ends need this one.

## Transposing
Each channel has a `Shift`, from -48 to 48 semitones, which is 0 in a new sender. The sender adds it to the key of each press and release, and leaves out any that lands outside 0 to 127. A new shift replaces the old one from the next packet. Setting it sends nothing, and calls for no heartbeat.

```stet
import music/notewire { Event, Receiver, Sender }

fn play(event: Event, edit sender: Sender, edit receiver: Receiver) {
  var packet = List<u8>(), sounds = List<Event>()
  sender.send([event], Clock.now(), edit packet)
  _ = receiver.receive(packet, Clock.now(), edit sounds)
  Console.print("{sounds.map(sound => sound.action)}")
}

fn main() {
  var sender = Sender(session: 1), receiver = Receiver()
  sender.set_shift(1, 2)  // Up a tone, for the singer.
  sender.set_shift(2, -12)  // The left hand is on channel 2, and goes down an octave.
  play(Event(1, :press(60, 90)), edit sender, edit receiver)  // [press(62, 90)]
  play(Event(2, :press(48, 90)), edit sender, edit receiver)  // [press(36, 90)]

  sender.set_shift(1, sender.shift(1) + 1)  // Up a semitone more, with a key still down.
  play(Event(1, :release(60)), edit sender, edit receiver)  // [release(62)]
  play(Event(1, :press(60, 90)), edit sender, edit receiver)  // [press(63, 90)]
}
```

**A key that's down when the shift changes keeps its note,** and its release ends that note, so nothing sticks. A second press of that key that lands on another note ends the old one first. If another key lands on that note, it strikes it again and takes it over. The release of a key that holds no note is shifted like any other, but it's left out if another key holds the note that it would land on.

The receiver knows nothing of shifts, and needn't be updated for them. It plays, repairs and reports the shifted notes.

## From MIDI to MIDI
A `MidiReader` turns a keyboard's bytes into events, in pieces of any size, and `write_midi` turns the receiver's events into bytes for a synthesizer. A real program also needs the heartbeats, confirmations and timeout above, and the check for an unplugged keyboard below.

```stet
import codec
import music/notewire { Event, MidiReader, Receiver, Sender, write_midi }

fn main() {
  var reader = MidiReader(), sender = Sender(session: 1), receiver = Receiver()
  var played = List<Event>(), sounds = List<Event>()
  var packet = List<u8>(), to_synthesizer = List<u8>()

  receiver.full_reset(edit sounds)
  write_midi(sounds, edit to_synthesizer)
  Console.print(codec.hex(to_synthesizer))  // 800040800140…

  from_keyboard: List<List<u8>> = [
    [0xc1, 0x05, 0x91, 0x3c],  // Program 5 on channel 2, and part of a press.
    [0x64],  // The rest of the press.
    [0xe1, 0x00, 0x50],  // A bend, whose packet is lost.
    [0x91, 0x3c, 0x00],  // The release.
  ]

  for i, piece in from_keyboard {
    reader.read_at(piece, Clock.now(), edit played)
    if played.is_empty() { continue }
    sender.send(played, Clock.now(), edit packet)
    if i == 2 { continue }

    _ = receiver.receive(packet, Clock.now(), edit sounds)
    write_midi(sounds, edit to_synthesizer)
    Console.print(codec.hex(to_synthesizer))  // c105, then 913c64, and then e10050813c40
  }
}
```

**Reading** follows running status. A note-off, or a note-on with velocity 0, is a release. Controllers 64, 66 and 67 are the sustain, sostenuto and soft pedals, and the others below 120 are knobs. Those from 120 up are commands, such as a panic button sends. They become events on their own channel, going by what that reader has read:
- 120, "all sound off", lets go of all that's down.
- 121, "reset all controllers", does the same, but leaves the keys. It then sets modulation (knob 1) to 0 and expression (knob 11) to 127, each only if that reader last left it at another level.
- 123, "all notes off", only releases the held keys, so a pedal that's down stays down. So do 124 to 127.

These are dropped:
- Controller 122, and the changes of mode that 124 to 127 ask for.
- Bytes F8 to FF, such as the clock and active sensing (but see below). They don't disturb a message that they're inside.
- F0 to F7 and their data, such as system exclusive. They end running status.
- Pressure on single keys, and a note-off's velocity.
- Data with no status, and a message that's cut short by another status.

**Writing** gives each event its status byte, and a release is a note-off with velocity 64. Knobs 64, 66, 67 and those above 119 are dropped, since a synthesizer wouldn't take them as knobs.

**Parameter numbers (RPN and NRPN) travel as plain knobs, so a repair can get them wrong.** It gives only each knob's last level, from the lowest knob up. So a value (knob 6) comes before the knobs that say what it's for (98 to 101), and may set another parameter.

## When the keyboard is unplugged
Many keyboards send active sensing, `FE`, whenever they have nothing else to send. Tell the reader when its bytes came with `read_at`, and call its `check_timeout` every few milliseconds, **or an unplugged keyboard will drone** for as long as the sender runs. Read any bytes that are waiting first, and send a check's events like any others.

```stet
import music/notewire { Event, MidiReader }

fn main() {
  var reader = MidiReader(), played = List<Event>()
  start = Clock.now()
  reader.read_at([0xfe, 0x90, 0x3c, 0x64], start, edit played)
  Console.print("{played.map(event => event.action)}")  // [press(60, 100)]

  reader.check_timeout(start + 331ms, edit played)
  Console.print("{played.map(event => event.action)}")  // [release(60)]
}
```

Once the reader has read `FE`, a check more than 330 ms after the last byte gives the events that put every channel at rest, from the lowest, going by what it has read. It then forgets running status and any half-read message, and stops watching until the next `FE`. Any byte restarts the wait, even a dropped one.

Only a check lets go, so a program with no times can use `reader.read(bytes, edit played)` alone. If you mix the two, bytes with no time count from the next time that the reader is given.

**A keyboard that never sends `FE` can still drone,** since nothing tells its silence from a long note.

## When a session number is taken
A receiver that has heard session 9 drops the packets of a spare keyboard on session 3. The spare's `confirm` then fails with `LaterSession { session: 9 }`, even if the confirmation asks for the whole state. If it fails with `NeverSent`, the receiver has confirmed a packet that this sender hasn't sent, so its number has been used before. To recover from either, start a sender with a greater number:

```stet
import music/notewire { Damaged, LaterSession, NeverSent, Sender, Session }

fn confirm_or_restart(edit sender: Sender, edit session: Session, confirmation: [u8]) {
  sender.confirm(confirmation) catch e {
    taken = match e {
      LaterSession(later) => later.session
      NeverSent(_) => session
      Damaged(_) => return
    }

    session = taken.checked_add(1) else {
      Log.line("there's no greater session number, so restart the receiver")
      return
    }

    // Save the new number here, before its first packet.
    sender = Sender(session)
  }
}
```

The new sender starts with nothing down and no shifts, so set those, and send it the controls and sounds again. Switch the other keyboard off, or the two will keep taking the receiver from each other.

**A reused number isn't always noticed.** `NeverSent` only comes while the new run has sent fewer packets than the receiver had from the old one, and only if a confirmation gets back by then. Otherwise its first changes are lost, and the old run's notes can stay held, with no warning. So still save a count.

## The simulated link and the demo
`music/notewire/link` is a link with seeded loss, bursts, duplicates, damage, delay and jitter. The demo plays a tune over one, and takes a seed if you want other faults:

    stet build demo/main.stet -o tmp/demo && tmp/demo

Part of what it draws:

    With no journal: 2 notes stuck at the end
      G ............###.####################################################
      F ........###.........................................................
      E ###########################.........................................
      D ............................###.........###.........################
      C ................................#######.............................

    With notewire: 0 notes stuck at the end
      G ............###.###.................................................
      F ........###.........###.............................................
      E ###.###.................###.................###.###.................
      D ............................###.........###.........###.###.........
      C ................................###.###.............................

## Size and speed
A packet with one event and an empty journal usually takes 20 to 27 bytes. With everything on one channel unconfirmed for an hour, a heartbeat is still under 1,400, or under 1,500 if one was sent every millisecond.

**The largest journal is 39,935 bytes:** 2,495 for each channel, and a byte to name each but the first. That takes the oldest presses that the format can date. With everything on all 16 channels unconfirmed for an hour, at a packet every millisecond, it's 23,423. A packet is never split, so **your link has to carry it whole,** and it can be more than one datagram.

**On a link that drops large packets,** one that's only too large for its own events is a loss like any other. But if the journal is too large, so are the packets after it, heartbeats included, since its changes stay in it until a packet gets through. Nothing more is heard, the timeout ends what's down, and `needs_heartbeat` stays true with no error. That can follow an outage, or a timeout, `silence`, full reset or restart of the receiver, which asks for everything that the session has touched. To recover, start a sender with a greater session number, set its shifts, and send the controls and sounds again, a few at a time.

In bench/main.stet, sending, receiving and confirming a packet takes about 65 ns, and a packet with one channel's every key and knob in its journal averages about 1 µs. A receiver takes about 21 KB, and a sender about 5 KB for each channel up to the highest that it has played. Once a shift is set, it takes 6 KB more, and room for a copy of a packet's events. Apart from growing your list, `receive` allocates memory only after a gap, and if the journal has a channel other than 1.

## Other limits
- **A repair can change the music.** A lost note that's already released is never heard, even if the sustain pedal would have held it. If a pedal press and then a release are both lost, the release comes first, which cuts the note.
- **A repair's order isn't the player's.** Missed notes start from the lowest, so a synthesizer that plays one at a time may be left on the wrong one. Sustain goes down before sostenuto, so on a piano whose sostenuto catches every raised damper, all notes can ring until it's lifted.
- **Ordinary playing can outgrow a link with small packets.** A sound and five knobs on each of 16 channels make a whole state of about 330 bytes. On a link limited to 250, one timeout then mutes the keyboard until a new session.
- **After a timeout, nothing is heard until a confirmation gets back,** even if every packet arrives. The same goes for `silence` and a full reset.
- **A receiver's timeout can be set too short.** If it's under the 100 ms between keep-alives, held notes end even on a perfect link, and a held pedal is lifted and pressed over and over.
- **The whole state doesn't bring back a parameter,** such as the bend range, even with no loss. Nor is a repeated data increment or decrement (knobs 96 and 97) repaired.
- **System reset (`FF`) and the General MIDI reset are dropped,** so they end no note.
- **A reused session number can mute the keyboard for minutes,** until it has sent as many packets as the old run. After a timeout, no confirmation fails with `NeverSent` to say so.

## What's proved
These are proved of the real `send`, `receive`, `write_confirmation` and `confirm`, through the bytes that they write (proved.stet). They compare the events given to the synthesizer with those that were sent, after any shift. They hold on every channel, however packets are lost, repeated, delayed or reordered, and whatever bytes come back as confirmations. They also hold across `silence`, full resets, timeouts, a restart of the keyboard, and a restart of the receiver, either with a full reset or together with its synthesizer.

A packet is *newer* if it was sent after all those that the receiver has had. A newer one is *played* unless it's dropped as `:needs_whole_state`.

- **Nothing sticks.** Once a newer packet has arrived, nothing is down that the player had let go of when it was sent. If it's played, the pedals, bend and pressure are exactly where the player left them, and so is each knob that the session has turned, and the sound if it has chosen one.
- **A change of shift sticks no note.** Once a newer packet has arrived, each held note belongs to a key that the player still had down, however the shifts have changed.
- **A repair sets a channel's sound and controls before it starts that channel's notes.** So a missed note gets the latest sound, even one that was chosen just after its press.
- **Playing on one channel never changes another.** If nothing has been played on a channel since the last packet that the receiver played, the next packet leaves that channel as it was. The exceptions are a new session, and a receiver that needs the whole state.
- **No missed note starts late.** It only starts within the lateness limit, counted from the time that `send` was given for its press. It never starts if it's dated after the packet that reports it.
- **A stalled packet's notes never start.** If a newer packet arrives past the delay limit, neither it nor a later repair by that receiver starts its presses. So with both limits, no note starts later than the greater of them after its press.
- **A note that's still down and in time sounds.** Once a packet has been played, each note that was pressed since the last played packet, and not released, is held, unless one of the two rules above forbids it. A missed note that's already over isn't played.
- **What wasn't touched stays as it was.** That goes for notes and controls. But a new session lets go of what's down, and so does needing the whole state, which then brings back only the controls.
- **Duplicates are silent.** A packet makes no sound if it has arrived before, or a newer one has. A receiver that has restarted is a new one, and may play an old packet.
- **A good packet is never refused as damaged,** and a newer one that has the whole state is always played.
- **Quiet means up to date.** If the sender needs no heartbeat just after taking the receiver's current confirmation, then nothing is stuck, as above. From any state, one confirmation and two confirmed heartbeats get there.
- **A dead sender doesn't drone.** Nothing is down after `silence`, and after the receiver's `check_timeout` is given a time that's more than the timeout after the newest packet first arrived. Until then, or if nothing is down, `check_timeout` makes no sound and changes nothing.
- **After a full reset, nothing is down at the synthesizer,** whatever was down before.

Of a MIDI reader that's told when all its bytes came:
- **An unplugged keyboard that sent active sensing doesn't drone.** If `FE` has come since the reader last let go, nothing that it gave is still down after a check more than 330 ms after the last byte. Any other check gives nothing and changes nothing.

And of each call by itself:
- No bytes can make `receive` or `confirm` panic, and `send` only panics after 2^56 packets.
- A message that's refused as damaged makes no sound and changes nothing, and nor does a duplicate or overtaken packet.
- The journal has the last change to each key, control and sound since the last confirmed packet, and no others, so a confirmation shrinks it. A request for the whole state puts them all back.
- Playing anything that isn't left out calls for heartbeats, and only a confirmation that covers the last change ends them.
- A shift only moves keys, and only those of its own channel. Each press is moved by its channel's shift, or left out if it lands outside 0 to 127. Controls and programs are sent as given, and the order is kept. Releases are proved to be shifted in the same way only while their channel has no key down from a different shift.
- **Letting go of a key never ends a note that another key holds,** however the shift has changed. The events that `send` has sent leave a note held until its own key is let go or pressed onto another note. A note belongs to the last key that landed on it, so that key's release ends it even if an earlier one is still down.
- A shift is 0 in a new sender, and only `set_shift` changes it. That call leaves the other channels, the journal and the heartbeats alone. Until a shift is set, a packet has exactly the events given to `send`.
- A keyboard whose packet is dropped as `:earlier_session` is told so by the receiver's next confirmation, with the session to beat. That holds of any sender and receiver, whatever their numbers.
- A keep-alive is due just when the table above says, going by the shifted events and the times that `send` was given.
- However MIDI bytes are split up, a reader gives the same events. No bytes can make it panic, and no events can make `write_midi` panic.

Where the proofs stop:
- **A new receiver assumes that nothing is down at the synthesizer.** If the receiver restarts and the synthesizer doesn't, what was down can stay down, with no warning. A release, the panic button and the timeout all fail to end such a note. So do a full reset whenever you start a receiver.
- A packet that arrives has to be one that a sender wrote, or else be refused. Damage that gets past the checksum, or a forged packet, can stick a note.
- Each session's number has to be greater than the last, and you have to play all of `sounds`.
- Lateness is by the times that you pass, so it's only as good as your clocks.
- Nothing can be repaired until messages get through. If a restarted receiver plays an old packet while the keyboard is quiet, its note is held until a confirmation gets back, the player plays again or the timeout passes.
- They don't show that a call ends, or that memory doesn't run out.

## What's only tested
- That the bytes are those of the documented format, that the checksum catches damage, that malformed messages are refused, and the sizes of packets. Only reading back what was written is proved.
- That the events given out are the smallest correction, in the right order, and include all of a packet's own but its late presses. The proofs say where they leave the synthesizer, which notes may start, and that those come after the controls. They're compared with a plain version that reads the lost packets.
- That MIDI bytes are read and written as described above, including controllers 120 to 127. They're compared with a model instrument on a cable.
- Just which events a full reset or the reader's check gives, and in what order, and that the check forgets a half-read message. It's proved that they leave nothing down.
- What a check does after bytes that were read with no time.
- That a session of keys, pedals and knobs on channel 1 keeps its old bytes.
- Which releases are sent while a key is down from a different shift, as described under Transposing. It's only proved that they leave no note stuck, and end none that another key holds.
- What happens on a link that drops large packets.
- That loss alone never makes a receiver need the whole state, unless it lasts past the timeout.
- That a lost lift of a pedal is made up, so that no note rings on under it, and that the link goes quiet while it's still losing messages. These are tried on a model piano over the simulated link.
- That keep-alives hold a long note over a link that loses most of them, and that the timeout leaves the knobs and sounds alone. When a keep-alive is due, and when the timeout acts, are proved.
