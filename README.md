# notewire
Sends a keyboard's key, pedal and knob events over a link that loses, repeats and reorders packets, without leaving notes stuck. Each packet carries a journal of what has changed since the last confirmed one. After a gap, the receiver compares that with its own state and makes the smallest correction, with no wait for a retransmission. Notes that are too late to sound right are skipped.

## Using it
Add the package with `stet add DIR music/notewire`, where DIR is this folder. It reads no clock and opens no socket, so you pass the time and carry the bytes.

```stet
import music/notewire { Event, Receiver, Sender }

fn play(sounds: [Event]) {
  if not sounds.is_empty() { Console.print("{sounds}") }
}

fn main() {
  starts: u32 = 1  // A real keyboard saves this count, and adds one each time that it starts.
  var sender = Sender(session: starts), receiver = Receiver(lateness_limit: 40ms)
  var packet = List<u8>(), confirmation = List<u8>(), sounds = List<Event>()
  var now = Clock.now()

  sender.send([:press(60, 100), :press(64, 100)], now, edit packet)
  _ = receiver.receive(packet, now, edit sounds)
  play(sounds)  // [press(60, 100), press(64, 100)]

  sender.send([:release(60)], now, edit packet)  // This packet is lost.

  // Each end does its part every few milliseconds, for as long as it runs.
  for tick in 0..1000 {
    now += 5ms  // A real program reads its clock.
    has_battery = tick < 500

    if has_battery and (sender.needs_heartbeat() or sender.needs_keep_alive(now)) {
      sender.send([], now, edit packet)
      // A real link can damage a packet, which is no worse than losing it.
      _ = receiver.receive(packet, now, edit sounds) catch e { Log.line("ignored a packet: {e}") }
      play(sounds)  // [release(60)]

      receiver.write_confirmation(edit confirmation)
      sender.confirm(confirmation) catch e { Log.line("ignored a confirmation: {e}") }
    }

    receiver.check_timeout(now, edit sounds)
    play(sounds)  // [release(64)], a second after the last packet
  }
}
```

An `Event` is `:press(note, velocity)`, `:release(note)`, `:pedal(pedal, level)` or `:knob(knob, level)`, with MIDI's ranges. The pedals are `:sustain`, `:sostenuto` and `:soft`. A call that fills a list replaces what was in it, and reuses its memory.

| Call | When |
|-|-|
| `Sender(session)` | The keyboard starts. **The number has to be greater each time,** so save a count of starts. The receiver then ends the last session's notes. A number that's used again can stick a note, and a lower one isn't heard (see below). |
| `sender.send(events, now, edit packet)` | Something is played. |
| `sender.needs_heartbeat()` | While it's true, send a packet with no events every few milliseconds. **Only a later packet can repair a loss.** |
| `sender.needs_keep_alive(now)` | When it's true, send a packet with no events too, **or the timeout will end a long chord.** It's true if a key is held or a pedal is above 0, and the last packet was sent 100 ms ago or more, or later than `now`. |
| `sender.confirm(message)` | A confirmation arrives. The journal shrinks. If it fails, with `Damaged`, `LaterSession` or `NeverSent`, nothing changes. |
| `Receiver(lateness_limit, timeout, delay_limit)` | The synthesizer starts. If you leave them out, the limit for missed notes is 40 ms, the timeout is 1 s, and there's no delay limit. |
| `receiver.receive(packet, now, edit sounds)` | A packet arrives. Play `sounds` in order, whatever the result. That says whether it was in order, repaired or dropped. |
| `receiver.write_confirmation(edit message)` | After each packet, **and every 100 ms or so while none arrives,** since that's how a quiet keyboard learns that the receiver has restarted. After starting or `silence`, it asks for the keyboard's whole state. Until that comes, packets are dropped as `:needs_whole_state`, and only end what's sounding. |
| `receiver.check_timeout(now, edit sounds)` | Every few milliseconds, **or a keyboard that dies will drone.** If a key is held or a pedal is above 0, and more than the timeout has passed since a newer packet arrived, it does what `silence` does. Otherwise it does nothing. Stale, damaged and earlier sessions' packets don't restart the wait. |
| `receiver.silence(edit sounds)` | You've decided that the link is dead. It releases every key and pedal. If the keyboard comes back, so do its pedals, but not those notes. |
| `receiver.is_held(note)`, `pedal(pedal)`, `knob(knob)` | You want the synthesizer's state. |

**If your radio can stall, give a delay limit,** as in `Receiver(delay_limit: 200ms)`, or its backlog is played however late. A packet that arrives more than that long after it was sent starts none of its own notes, then or later, though each such press still ends the note that its key was playing. The rest of the packet counts as usual, and missed notes keep their own limit.

**Give both ends times on the same clock,** since time on the link counts toward lateness. If the receiver's clock is ahead, more missed notes are skipped, and if it's ahead by more than the delay limit, so is every packet's own. If it's behind, that much of the link's delay goes uncounted. If the sender's clock is set back, a missed press that's dated after the packet that reports it isn't started, though it still ends its key's old note. **A smaller step back can go unnoticed:** if the clock has passed the press's date again by the time that packet is sent, the note just looks that much younger. So does a packet that's on its way when the receiver's clock is set back.

A packet's releases, pedals and knobs never depend on the time. The timeout goes only by the times that the receiver is given, so setting its clock back delays the timeout, and setting it forward can end a chord.

A checksum catches damage, but not forgery, so use a link that only your keyboard can write to. The format is described at the top of frame.stet, packet.stet, journal.stet and confirmation.stet, in core/.

## When a session number is taken
A receiver that has heard session 9 drops the packets of a spare keyboard on session 3. The spare's `confirm` then fails with `LaterSession { session: 9 }`, even if the confirmation asks for the whole state. If it fails with `NeverSent`, the receiver has confirmed a packet that this sender hasn't sent, so its number has been used before. To recover from either, start a sender with a greater number:

```stet
import music/notewire { Damaged, LaterSession, NeverSent, Sender, Session }

fn confirm_or_restart(edit sender: Sender, edit session: Session, confirmation: [u8]) {
  sender.confirm(confirmation) catch e {
    taken = match e {
      LaterSession(later) => later.session
      NeverSent(_) => session
      Damaged(_) => return
    }

    session = taken.checked_add(1) else {
      Log.line("there's no greater session number, so restart the receiver")
      return
    }

    // Save the new number here, before its first packet.
    sender = Sender(session)
  }
}
```

The new sender starts with nothing down, so send it the pedals and knobs again. Switch the other keyboard off, or the two will keep taking the receiver from each other.

**A reused number isn't always noticed.** `NeverSent` only comes while the new run has sent fewer packets than the receiver had from the old one, and only if a confirmation gets back by then. Otherwise its first changes are lost, and the old run's notes can stay held, with no warning. So still save a count.

## The simulated link and the demo
`music/notewire/link` is a link with seeded loss, bursts, duplicates, damage, delay and jitter. The demo plays a tune over one, and takes a seed if you want other faults:

    stet build demo/main.stet -o tmp/demo && tmp/demo

Part of what it draws:

    With no journal: 2 notes stuck at the end
      G ............###.####################################################
      F ........###.........................................................
      E ###########################.........................................
      D ............................###.........###.........################
      C ................................#######.............................

    With notewire: 0 notes stuck at the end
      G ............###.###.................................................
      F ........###.........###.............................................
      E ###.###.................###.................###.###.................
      D ............................###.........###.........###.###.........
      C ................................###.###.............................

## Size and speed
A packet with one event and an empty journal usually takes 20 to 26 bytes. With every key, pedal and knob unconfirmed for an hour, a heartbeat is still under 1,400, or under 1,500 if one was sent every millisecond. In bench/main.stet, sending, receiving and confirming a packet takes about 60 ns, and a packet with every key and knob in its journal averages about 1.5 µs.

## What's proved
These are proved of the real `send`, `receive`, `write_confirmation` and `confirm`, through the bytes that they write (proved.stet). They compare the events given to the synthesizer with those given to `send`. They hold however packets are lost, repeated, delayed or reordered, whatever bytes come back as confirmations, and across `silence`, timeouts and restarts of either end.

- **Nothing sticks.** Once a newer packet has arrived, no key or pedal is down that the player had let go of by then. If it's played, the pedals are exactly where the player left them, and so is each knob that the session has turned.
- **No missed note starts late.** It only starts within the limit, counted from the time that `send` was given for its press, and never if that's after the time of the packet that reports it.
- **A stalled packet's notes never start.** If a newer packet arrives past the delay limit, neither it nor a later repair by that receiver starts its presses. So with both limits, no note starts later than the greater of them after its press.
- **No good note is dropped.** Once a packet has been played, a key that was pressed since the last one and is still down is held, unless its packet was past the delay limit, or it was missed and is too late or dated after the packet. Keys and knobs that the player didn't touch stay as they were, except that a new session ends the old one's notes, and so does needing the whole state.
- **Duplicates are silent.** A packet makes no sound if it has arrived before, or a newer one has. A receiver that has restarted is a new one, and may play an old packet.
- **A good packet is never refused as damaged.** A newer one is played unless the receiver needs the whole state, and one that has the whole state is always played.
- **Quiet means up to date.** If the sender needs no heartbeat just after taking the receiver's current confirmation, then nothing is stuck, as above. From any state, one confirmation and two confirmed heartbeats get there.
- **A dead keyboard doesn't drone.** Every key and pedal is up after `silence`, and after `check_timeout` is given a time that's more than the timeout after the newest packet first arrived. Until then, or if nothing is down, `check_timeout` makes no sound and changes nothing.

And of each call by itself:
- No bytes can make `receive` or `confirm` panic, and `send` only panics after 2^56 packets.
- A message that's refused as damaged makes no sound and changes nothing, and nor does a duplicate or overtaken packet.
- The journal has the last change to each key, pedal and knob since the checkpoint, and no others. A confirmation of a later packet moves the checkpoint up to it, and so drops those changes.
- Playing anything calls for heartbeats, and only a confirmation that covers the last change ends them.
- A keyboard whose packet is dropped as `:earlier_session` is told so by the receiver's next confirmation, with the session to beat. That holds of any sender and receiver, whatever their numbers.
- A keep-alive is due just when the table above says, going by the events and times that `send` was given.

Where the proofs stop:
- A packet that arrives has to be one that a sender wrote, or else be refused. Damage that gets past the checksum, or a forged packet, can stick a note.
- Each session's number has to be greater than the last, and you have to play all of `sounds`.
- Lateness is by the times that you pass, so it's only as good as your clocks.
- Nothing can be repaired until messages get through. If a restarted receiver plays an old packet while the keyboard is quiet, its note is held until a confirmation gets back, the player plays again or the timeout passes.
- They don't show that a call ends, or that memory doesn't run out.

## What's only tested
- That the bytes are those of the documented format, that the checksum catches damage, that malformed messages are refused, and the sizes of packets. Only reading back what was written is proved.
- That the events given out are the smallest correction, in the right order, and include all of a packet's own but its late presses. The proofs say where they leave the synthesizer, and which notes may start. They're compared with a plain version that reads the lost packets.
- That loss alone never makes a receiver need the whole state.
- That a lost lift of a pedal is made up, so that no note rings on under it, and that the link goes quiet while it's still losing messages. These are tried on a model piano over the simulated link.
- That keep-alives hold a long note over a link that loses most of them, and that the timeout leaves the knobs alone. When a keep-alive is due, and when the timeout acts, are proved.
