# Notes

## Open questions about the spec
None.

## Rules that must always hold
Each holds on every channel, and uses README.md's words.

1. Once a newer packet has arrived, no key that I let go of is still held, however the shift has changed since I pressed it.
2. Once a newer packet has been played, the pedals, knobs, bend, pressure and chosen sound are exactly as I left them, and a repair sets them before it starts that channel's notes.
3. A missed note that's past its lateness limit is never started, and nor is one that's dated after the packet that reports it. With a delay limit too, no note starts later than the greater limit after its press.
4. A packet that's a duplicate, overtaken or damaged makes no sound and changes nothing.
5. A repair is the smallest that will do: what's already right is left alone, but for a bank knob that has to move to set a sound, and a missed note that's still held and in time is played.
6. The journal has only what's unconfirmed, so it shrinks as confirmations return.
7. No bytes from the link or the keyboard can crash either end.
8. Heartbeats go on until the last change is confirmed, and start again if a confirmation shows that the receiver is behind. So if they stay stopped after the receiver has been heard from, nothing is left sounding that I let go of.
9. However the sender goes away, nothing is still down once I've given the receiver's `check_timeout` a time past the timeout. The timeout never ends a note while newer packets keep arriving within it.
10. Playing on one channel never changes another, and a shift only moves the keys of its own channel.
11. However MIDI bytes are split up, the events are the same.
12. After a full reset, nothing is down at the synthesizer, whatever was down before.
13. If a keyboard that sends active sensing goes quiet, nothing that the MIDI reader gave is still down after a check past the 330 ms.
14. Letting go of a key never ends a note that another key holds, however the shift has changed.

## Other rules

### Playing
- A packet's own events keep their order across channels.
- The synthesizer's presses and releases of a key always alternate: a second press gets a release first, and a release of a key that isn't held is dropped. Only a full reset releases keys that aren't held. It's the receiver that does this, and the MIDI reader gives each as it comes.
- Pedals and pressure start at 0, and the bend at its center.
- Putting everything at rest goes channel by channel, from the lowest: keys, pedals, bend and then pressure, leaving alone what's at rest already.

### Repairs and lateness
- A repair goes channel by channel, from the lowest. On each it releases keys, sets the sound, sets knobs, lifts pedals, sets pedals, sets the bend, sets the pressure and starts notes, in that order. So a sostenuto pedal that went down in a gap doesn't catch a missed note, and a pedal that only catches held keys never catches one that it shouldn't.
- A pedal is engaged from 64. If the sustain or sostenuto pedal was lifted below that and engaged again in a gap, the repair lifts it to 0 and presses it again.
- A missed note isn't started if it's the repairing packet that ends it.
- A note that's exactly at its limit is still started, and so are those of a packet that's exactly at the delay limit.
- A stale packet changes nothing, even if it's past the delay limit. Its notes were missed, and are judged by the lateness limit alone.
- A journal is only decoded after a gap, so a malformed one in the very next packet goes unnoticed.

### Sessions and confirmations
- The first packet of a later session puts everything at rest before anything else. Knobs and sounds stay until the new session changes them.
- A receiver that has heard a session ignores lower ones until it restarts, even after `silence`, a full reset or a timeout.
- The notes of a packet that's dropped as `:needs_whole_state` count as missed, unless it was past the delay limit. Its duplicates and older packets are stale.
- A confirmation from an earlier session, or one that lacks changes that were already confirmed, leaves the journal alone. It calls for heartbeats until a new packet is confirmed, even if it was only overtaken.

### Transposing
- A second press that's left out for landing outside 0 to 127 leaves its key's note sounding, until the release.

### MIDI
- The values of controllers 120 to 127 are ignored, and those that release keys do so from the lowest.
- Setting the MIDI reader's clock back delays its timeout.
