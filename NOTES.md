# Notes

## Open questions about the spec
None.

## Rules that must always hold
Each holds on every channel, and uses README.md's words.

1. Once a newer packet has arrived, no key that I let go of is still held, however the shift has changed since I pressed it.
2. Once a newer packet has been played, the pedals, knobs, bend, pressure and chosen sound are exactly as I left them, and a repair sets them before it starts that channel's notes.
3. A missed note that's past its lateness limit is never started, and nor is one that's dated after the packet that reports it. With a delay limit too, no note starts later than the greater limit after its press.
4. A packet that's a duplicate, overtaken or damaged makes no sound and changes nothing.
5. A repair is the smallest that will do: what's already right is left alone, but for a bank knob that has to move to set a sound, and a missed note that's still held and in time is played.
6. The journal has only what's unconfirmed, so it shrinks as confirmations return.
7. No bytes from the link or the keyboard can crash either end.
8. Heartbeats go on until the last change is confirmed, and start again if a confirmation shows that the receiver is behind. So if they stay stopped after the receiver has been heard from, nothing is left sounding that I let go of.
9. However the sender goes away, nothing is still down once I've given the receiver's `check_timeout` a time past the timeout. The timeout never ends a note while newer packets keep arriving within it.
10. Playing on one channel never changes another, and a shift only moves the keys of its own channel.
11. However MIDI bytes are split up, the events are the same.
12. After a full reset, nothing is down at the synthesizer, whatever was down before.
13. If a keyboard that sends active sensing goes quiet, nothing that the MIDI reader gave is still down after a check past the 330 ms.
14. Letting go of a key never ends a note that another key holds, however the shift has changed.

## Other rules

### Playing
- A packet's own events keep their order across channels.
- The synthesizer's presses and releases of a key always alternate: a second press gets a release first, and a release of a key that isn't held is dropped. Only a full reset releases keys that aren't held. It's the receiver that does this, and the MIDI reader gives each as it comes.
- Pedals and pressure start at 0, and the bend at its center, 8,192. A knob or a program is none until it's first set.
- Putting everything at rest goes channel by channel, from the lowest: keys, pedals, bend and then pressure, leaving alone what's at rest already. A full reset has the same order, leaves nothing alone, and never happens unasked.

### Timeouts
- The receiver's timeout only acts while something is down. Stale, damaged and earlier sessions' packets don't restart its wait.
- While anything is down, a keep-alive is due at once if the last packet is dated after now.
- Any byte restarts the MIDI reader's wait, even a dropped one, and only its check lets go. That check also forgets running status and any half-read message, and stops watching until the next `FE`.
- Bytes that are read with no time count from the next time that the reader is given.

### Repairs and lateness
- A repair goes channel by channel, from the lowest. On each it releases keys, sets the sound, sets knobs, lifts pedals, sets pedals, sets the bend, sets the pressure and starts notes, in that order. So a sostenuto pedal that went down in a gap doesn't catch a missed note, and a pedal that only catches held keys never catches one that it shouldn't.
- If the synthesizer's sound differs, a repair moves the bank knobs that aren't right for it, gives the program, and then puts the knobs where I left them. A bank knob that the session hadn't turned when the sound was chosen is ignored.
- A pedal is engaged from 64. If the sustain or sostenuto pedal was lifted below that and engaged again in a gap, the repair lifts it to 0 and presses it again.
- Only a press can be too late, and it still ends the note that its key was playing. The rest of a late packet counts as usual, and the missed notes that it reports keep their own limit.
- A missed note isn't started if it's the repairing packet that ends it.
- A note that's exactly at its limit is still started, and so are those of a packet that's exactly at the delay limit.
- A stale packet changes nothing, even if it's past the delay limit. Its notes were missed, and are judged by the lateness limit alone.
- A journal is only decoded after a gap, so a malformed one in the very next packet goes unnoticed.

### Sessions and confirmations
- The first packet of a later session puts everything at rest before anything else. Knobs and sounds stay until the new session changes them.
- A receiver that has heard a session ignores lower ones until it restarts, even after `silence`, a full reset or a timeout.
- A packet that's dropped as `:needs_whole_state` puts everything at rest. Its notes count as missed, unless it was past the delay limit. Its duplicates and older packets are stale.
- A confirmation that's refused changes nothing. One from a later session is refused even if it asks for the whole state. `NeverSent` only comes from one that names a packet, so it doesn't come while the whole state is needed.
- A confirmation from an earlier session, or one that lacks changes that were already confirmed, leaves the journal alone. It calls for heartbeats until a new packet is confirmed, even if it was only overtaken.

### Transposing
- A new shift applies from the next packet. Setting it sends nothing, and calls for no heartbeat. The receiver only knows the shifted notes.
- A key's release ends the note that its press started. A second press that lands on another note ends the old one first, and one that's left out leaves it sounding.
- If two keys land on one note, the later press strikes it again and takes it over. That key's release ends it, even if the earlier key is still down.
- The release of a key that holds no note is shifted like any other, but it's left out if another key holds the note that it would land on.

### MIDI
- A note-off, or a note-on with velocity 0, is a release. Controllers 64, 66 and 67 are the sustain, sostenuto and soft pedals, and the others below 120 are knobs.
- Controllers 120 to 127 act on their own channel, going by what that reader has read, and their values are ignored. 120 lets go of all that's down, 122 does nothing, and 123 to 127 only release the keys, from the lowest.
- Controller 121 lets go of all but the keys. It then sets knob 1 to 0 and knob 11 to 127, each only if that reader last left it at another level.
- Bytes F8 to FF give no event, and don't disturb a message that they're inside. F0 to F7 and their data are dropped, and end running status. Data with no status, a message that's cut short and a note-off's velocity are dropped too.
- `write_midi` gives each event its status byte, and a release is a note-off with velocity 64. It drops knobs 64, 66, 67 and those above 119.
