# Reviews

## 2027-01-07, of 91a3534
One bug. Bytes below are MIDI, in hex, given to a `MidiReader` or taken from `write_midi`. The session is 1 and the limits are the defaults. Each packet arrives at once and is confirmed, unless it's said to be lost.

### Bug: if the receiver restarts and the synthesizer doesn't, notes stick for good
That's a reboot of the receiving program in README.md's "From MIDI to MIDI", where the synthesizer is a separate instrument.

- **Input.** Play `90 3C 64`, which the synthesizer is given. After 100 ms, replace the receiver with a new `Receiver()`. Deliver its confirmation, and the heartbeat with the whole state. Play `80 3C 40`, and then the panic button, `B0 7B 00 B0 78 00`. Call `check_timeout` 10 s later.
- **Right answer.** The synthesizer is told to end note 60, at the latest when its release arrives. Rules 1 and 8 in NOTES.md say so, and README.md said that "Nothing sticks" holds of the events given to the synthesizer, "across restarts of either end".
- **What it did.** It gave no bytes at all after the restart. Every packet was played, there was no error, and `needs_heartbeat` ended false. The note is held until that key is struck again. `silence` on the new receiver gives nothing either.
- **Controls too.** Play `B0 40 7F E0 00 60`, lose `B0 40 00 E0 00 40`, and restart the receiver. The whole state is `:repaired` with no bytes, so the synthesizer keeps its pedal down and its bend, against rules 2 and 12.

README.md's table has `Receiver(…)` called when "the synthesizer starts", so the owner may mean the two always to restart together. Nothing warned of that, and README.md now lists it under "Where the proofs stop".

### Known gaps that could hurt a player, for the owner to decide
README.md or NOTES.md names each of these. I saw them all, and they're worst first.

1. **A change of shift can cut off a key that's still down, in ordinary playing.** Hold 62 and 64, set the shift to 2, and press 60, which takes over note 62. Letting go of key 62 then gives `80 40 40`, which ends key 64's note. This is the second open question in NOTES.md.
2. **A repair can set the wrong parameter.** Play `B0 65 00 B0 64 02 B0 06 40` (coarse tuning, centered), and lose `B0 65 00 B0 64 00 B0 06 0C` (a bend range of 12). The repair is `B0 06 0C B0 64 00`, which in MIDI tunes the channel down 52 semitones. Nothing puts that right later.
3. **A reused session number can mute the keyboard for minutes, with no error.** Send 60,001 packets, hold a note in the last, let it time out, and start `Sender(1)` again. Its first 60,001 packets make no sound, which is five minutes at one every 5 ms. Every confirmation gets back, but after a timeout none fails with `NeverSent`.
4. **Setting the receiver's clock back leaves a dead keyboard's note on.** After a step back of an hour, it was still held ten minutes later. The owner has settled this one.
5. **A repair can change the music.** With the sustain pedal down, a note whose press is lost is never heard if the next packet, 5 ms later, releases it. If a pedal press and then a release are lost, the repair is `80 3C 40 B0 40 7F`, which cuts the note. If a press and then a program change are lost, the note starts with the later sound.

### Tried, with nothing wrong
- 6,000 runs from MIDI to MIDI on three channels, compared with a cable by a separate model synthesizer with dampers and sostenuto. They had loss, bursts, outages, duplicates, damage, reordering, timeouts, a delay limit, restarts of receiver and synthesizer together, and in half of them changing shifts. In 1.4 million played packets, no key stuck, and every control and sound matched. In the runs without shifts, no note rang on under a pedal.
- Odd MIDI: running status, clock bytes inside a message, system exclusive, messages cut short and controllers 121, 123 and 124.
- Sessions 0 and 2^32 - 1, packets 31,000 years apart, the timeout's exact edge, and a link with the largest jitter.
- Packets of 1 and 10 million events, which took 0.12 s and 1.3 s to read, send twice and receive.
- README.md's three programs, and the demo with 501 seeds.

I didn't try a link that drops large packets, beyond reading its tests.

## 2027-01-07, of 50ecadf
A second review of the same code, which looks where the first didn't. **No new bug.** The first review's bug is still open. Bytes, sessions and limits are as above. Both ends do their part every 5 ms, with heartbeats, keep-alives, confirmations and the timeout.

### Known gaps that could hurt a player, for the owner to decide
Each follows from a rule in README.md or NOTES.md, and most of those come from a ticket, so I don't count them as bugs. They're worst first. I saw the bytes, but had no real instrument, so what one makes of them is by MIDI's conventions.

1. **A MIDI keyboard that's unplugged mid-note drones while the sender runs.** Read `FE 90 3C 64 FE`, and then nothing. Ten minutes later note 60 was still held, since the keep-alives go on. On a cable, the synthesizer would end it about 300 ms after the active sensing (`FE`) stopped. Rule 9's "However the keyboard goes away" is only true if the sender goes with it.
2. **On a link with small packets, one outage mutes the keyboard until a new session.** Let the link drop packets over 250 bytes. Give each of 16 channels a sound and five knobs, a channel to a packet: `Bn 00 00 20 00 Cn 05 Bn 07 64 0A 40 0B 7F 5B 28 5D 00`. Hold a note through an outage of 1.1 s. The whole state is about 330 bytes, and none of the next 1,200 notes, over ten minutes, was heard. There was no error. A limit of 512 was enough. At 32 bytes, a lost chord of three notes is never repaired, since its heartbeat takes 37. The owner has settled that packets aren't split, but the tests only show this with 2,048 knobs, and ordinary use can reach it.
3. **After a timeout, nothing is heard until a confirmation gets back.** Hold a note through an outage of 1.1 s, and then mend only the keyboard's direction. Every packet arrived, but none of a minute's 120 notes was heard, though the journal covered the whole gap.
4. **MIDI's resets don't do what they do on a cable.**
   - After `B0 0B 00 B0 01 7F` (no expression, full modulation), "reset all controllers", `B0 79 00`, gives nothing. So the channel stays silent.
   - With 60 held, controllers 124 to 127, `FF` and the General MIDI reset all give nothing, and the note was still held ten minutes later.
   - With the sustain pedal down, `80 3C 40 B0 7B 00` gives `80 3C 40 B0 40 00`. A keyboard that sends "all notes off" whenever its last key comes up loses its sustain, under the player's foot.
5. **The whole state doesn't bring back a bend range, even with no loss.** Play `B0 65 00 B0 64 00 B0 06 0C B0 65 7F B0 64 7F`, and restart the receiver with its synthesizer. It's given `B0 06 0C B0 64 7F B0 65 7F`, which doesn't set the range, so later bends are the wrong size. Likewise, a second data increment, `B0 60 00`, gets no repair if it's lost.
6. **A repair's order matters on some instruments.**
   - Lose sostenuto down and then sustain down, and the repair is the other way round, `B0 40 7F B0 42 7F`. On a piano whose sostenuto catches every raised damper, as a grand's does, all notes then ring until it's lifted. NOTES.md's "a pedal never catches one that it shouldn't" takes it to catch only held keys.
   - Lose press 64 and then press 60, and the repair is `90 3C 64 90 40 64`. A synthesizer that plays only the latest note is left on 64, and not 60.
7. **A timeout that's shorter than a keep-alive is accepted.** With `Receiver(timeout: 90ms)` on a perfect link, a held note ends, and a held pedal is lifted and pressed ten times a second. Only the comment on `Receiver.new` warns of it.

### Tried, with nothing wrong
- Against the real earlier versions, from before shifts (ef5ba12) and before channels (0c16be9), added to one program. In 900 runs over a bad link with timeouts, 815,000 packets arrived. The senders' bytes matched wherever rules 15 and 17 say, even after a shift was set and put back to 0. The old receivers gave the same sounds, and ef5ba12's did so with changing shifts too.
- README.md's `confirm_or_restart`, in 1,000 runs with a lower or a reused session, under loss, damage, duplicates and 300 ms of jitter. Each ended up heard, with the old note ended, after at most one restart.
- Links that drop packets over 27 to 1,200 bytes behave as README.md says, and a new session recovers. A stale request for a whole state that's too large does no lasting harm.
- Every way to flip one, two or three bits of a 29-byte packet was refused. So were packets cut at either end, padded with zeros or joined, and a message echoed to its own end.
- 914,000 known events on 16 channels, disguised with running status, clock bytes, system messages and broken messages, were read and written back exactly. So was that output, when read again.
- The simulated link's rates of loss, bursts, duplicates and damage, and its longest delay.
- A packet of a million events on 16 channels, with a shift and after a gap, took 44 ms. The benchmark's times match README.md's, and `stet release` passes on a copy.
