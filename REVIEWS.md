# Reviews

## 2027-01-07, of 91a3534
One bug. Bytes below are MIDI, in hex, given to a `MidiReader` or taken from `write_midi`. The session is 1 and the limits are the defaults. Each packet arrives at once and is confirmed, unless it's said to be lost.

### Bug: if the receiver restarts and the synthesizer doesn't, notes stick for good
That's a reboot of the receiving program in README.md's "From MIDI to MIDI", where the synthesizer is a separate instrument.

- **Input.** Play `90 3C 64`, which the synthesizer is given. After 100 ms, replace the receiver with a new `Receiver()`. Deliver its confirmation, and the heartbeat with the whole state. Play `80 3C 40`, and then the panic button, `B0 7B 00 B0 78 00`. Call `check_timeout` 10 s later.
- **Right answer.** The synthesizer is told to end note 60, at the latest when its release arrives. Rules 1 and 8 in NOTES.md say so, and README.md said that "Nothing sticks" holds of the events given to the synthesizer, "across restarts of either end".
- **What it did.** It gave no bytes at all after the restart. Every packet was played, there was no error, and `needs_heartbeat` ended false. The note is held until that key is struck again. `silence` on the new receiver gives nothing either.
- **Controls too.** Play `B0 40 7F E0 00 60`, lose `B0 40 00 E0 00 40`, and restart the receiver. The whole state is `:repaired` with no bytes, so the synthesizer keeps its pedal down and its bend, against rules 2 and 12.

README.md's table has `Receiver(…)` called when "the synthesizer starts", so the owner may mean the two always to restart together. Nothing warned of that, and README.md now lists it under "Where the proofs stop".

### Known gaps that could hurt a player, for the owner to decide
README.md or NOTES.md names each of these. I saw them all, and they're worst first.

1. **A change of shift can cut off a key that's still down, in ordinary playing.** Hold 62 and 64, set the shift to 2, and press 60, which takes over note 62. Letting go of key 62 then gives `80 40 40`, which ends key 64's note. This is the second open question in NOTES.md.
2. **A repair can set the wrong parameter.** Play `B0 65 00 B0 64 02 B0 06 40` (coarse tuning, centered), and lose `B0 65 00 B0 64 00 B0 06 0C` (a bend range of 12). The repair is `B0 06 0C B0 64 00`, which in MIDI tunes the channel down 52 semitones. Nothing puts that right later.
3. **A reused session number can mute the keyboard for minutes, with no error.** Send 60,001 packets, hold a note in the last, let it time out, and start `Sender(1)` again. Its first 60,001 packets make no sound, which is five minutes at one every 5 ms. Every confirmation gets back, but after a timeout none fails with `NeverSent`.
4. **Setting the receiver's clock back leaves a dead keyboard's note on.** After a step back of an hour, it was still held ten minutes later. The owner has settled this one.
5. **A repair can change the music.** With the sustain pedal down, a note whose press is lost is never heard if the next packet, 5 ms later, releases it. If a pedal press and then a release are lost, the repair is `80 3C 40 B0 40 7F`, which cuts the note. If a press and then a program change are lost, the note starts with the later sound.

### Tried, with nothing wrong
- 6,000 runs from MIDI to MIDI on three channels, compared with a cable by a separate model synthesizer with dampers and sostenuto. They had loss, bursts, outages, duplicates, damage, reordering, timeouts, a delay limit, restarts of receiver and synthesizer together, and in half of them changing shifts. In 1.4 million played packets, no key stuck, and every control and sound matched. In the runs without shifts, no note rang on under a pedal.
- Odd MIDI: running status, clock bytes inside a message, system exclusive, messages cut short and controllers 121, 123 and 124.
- Sessions 0 and 2^32 - 1, packets 31,000 years apart, the timeout's exact edge, and a link with the largest jitter.
- Packets of 1 and 10 million events, which took 0.12 s and 1.3 s to read, send twice and receive.
- README.md's three programs, and the demo with 501 seeds.

I didn't try a link that drops large packets, beyond reading its tests.
