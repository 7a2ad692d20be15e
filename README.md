# notewire
Sends a keyboard's key, pedal and knob events over a link that loses, repeats and reorders packets, without leaving notes stuck. Each packet carries a journal of what has changed since the last confirmed one. After a gap, the receiver compares that with its own state and makes the smallest correction, with no wait for a retransmission. Notes that are too late to sound right are skipped.

## Using it
Add the package with `stet add DIR music/notewire`, where DIR is this folder. It reads no clock and opens no socket, so you pass the time and carry the bytes.

```stet
import music/notewire { Event, Receiver, Sender }

fn main() {
  var sender = Sender(session: 1), receiver = Receiver(lateness_limit: 40ms)
  var packet = List<u8>(), confirmation = List<u8>(), sounds = List<Event>()

  sender.send([:press(60, 100)], Clock.now(), edit packet)
  _ = receiver.receive(packet, Clock.now(), edit sounds)
  Console.print("{sounds}")  // [press(60, 100)]

  sender.send([:release(60)], Clock.now(), edit packet)  // This packet is lost.

  while sender.needs_heartbeat() {
    sender.send([], Clock.now(), edit packet)
    // A real link can damage a packet, which is no worse than losing it.
    _ = receiver.receive(packet, Clock.now(), edit sounds) catch _ { continue }
    Console.print("{sounds}")  // [release(60)]

    receiver.write_confirmation(edit confirmation)
    sender.confirm(confirmation) catch e { Log.line("ignored a confirmation: {e}") }
  }
}
```

An `Event` is `:press(note, velocity)`, `:release(note)`, `:pedal(pedal, level)` or `:knob(knob, level)`, with MIDI's ranges. The pedals are `:sustain`, `:sostenuto` and `:soft`. A call that fills a list replaces what was in it, and reuses its memory.

| Call | When |
|-|-|
| `Sender(session)` | The keyboard starts. The number has to be greater each time, and the receiver then ends the last session's notes. |
| `sender.send(events, now, edit packet)` | Something is played. |
| `sender.needs_heartbeat()` | While it's true, send a packet with no events every few milliseconds. **Only a later packet can repair a loss.** |
| `sender.confirm(message)` | A confirmation arrives. The journal shrinks. |
| `Receiver(lateness_limit)` | The synthesizer starts. The limit is 40 ms if you leave it out. |
| `receiver.receive(packet, now, edit sounds)` | A packet arrives. Play `sounds` in order. The result says whether it was in order, repaired or dropped. |
| `receiver.write_confirmation(edit message)` | After each packet, **and every 100 ms or so while none arrives,** since that's how a quiet keyboard learns that the receiver has restarted. After starting or `silence`, it asks for the keyboard's whole state. Until that comes, packets are dropped as `:needs_whole_state`. |
| `receiver.silence(edit sounds)` | You've decided that the link is dead. It releases every key and pedal. |
| `receiver.is_held(note)`, `pedal(pedal)`, `knob(knob)` | You want the synthesizer's state. |

**Give both ends times on the same clock,** since time on the link counts toward lateness. If the receiver's clock is ahead, more missed notes are skipped. If it's behind, that much of the link's delay goes uncounted. Releases, pedals and knobs never depend on the time.

A checksum catches damage, but not forgery, so use a link that only your keyboard can write to. The format is described at the top of frame.stet, packet.stet, journal.stet and confirmation.stet, in core/.

## The simulated link and the demo
`music/notewire/link` is a link with seeded loss, bursts, duplicates, damage, delay and jitter. The demo plays a tune over one, and takes a seed if you want other faults:

    stet build demo/main.stet -o tmp/demo && tmp/demo

Part of what it draws:

    With no journal: 2 notes stuck at the end
      G ............###.####################################################
      F ........###.........................................................
      E ###########################.........................................
      D ............................###.........###.........################
      C ................................#######.............................

    With notewire: 0 notes stuck at the end
      G ............###.###.................................................
      F ........###.........###.............................................
      E ###.###.................###.................###.###.................
      D ............................###.........###.........###.###.........
      C ................................###.###.............................

## Size and speed
A packet with one event and an empty journal usually takes 20 to 26 bytes. With every key, pedal and knob unconfirmed for an hour, a heartbeat is still under 1,400. In bench/main.stet, sending, receiving and confirming a packet takes about 60 ns, and a packet with every key and knob in its journal averages about 1.5 µs.

## What's proved
- No bytes can make `receive` or `confirm` panic.
- A packet that's a duplicate, overtaken or refused as damaged makes no sound and changes nothing.
- `receive` only starts a note that's one of the packet's own events, or whose press, as the journal dates it, is within the limit.
- After any run of losses and confirmations in a session, repairing from the sender's journal leaves no key held that the player has released, and the pedals and knobs exactly as a cable would (proved.stet). That proof hands the journal straight to the repair, and is about the receiver's record of the synthesizer.
- The journal lists exactly the keys and knobs whose last recorded change is after its checkpoint. That confirmations move the checkpoint, and so shrink the journal, is only tested.

## What's only tested
- The bytes of packets and journals, including the dates of presses and the checksum, that good packets are accepted, and that `send` and `receive` take the steps that proved.stet does.
- That the events given out are the smallest correction, in the right order. They're compared with a plain version that reads the lost packets.
- That no note rings on under a pedal, that restarts and `silence` recover, and that heartbeats stop. These are tried on a model piano over the simulated link.
