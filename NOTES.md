# Notes

## Open questions about the spec
- **Should the timeout notice that the receiver's clock was set back?** Taken as no, since `check_timeout` changes nothing until the timeout has passed. The next packet starts the wait on the new time. But if the keyboard dies and then the clock goes back a minute, its chord is held a minute longer. The alternative is to restart the wait whenever the time is before the last arrival.

## Rules that must always hold
1. Once a newer packet has arrived, no key that I let go of is still held.
2. Once a newer packet has been played, the pedals and knobs are exactly where I left them.
3. A missed note that's past its lateness limit is never started, and nor is one that's dated after the packet that reports it.
4. A packet that's a duplicate, overtaken or damaged makes no sound and changes nothing.
5. A repair is the smallest that will do: what's already right is left alone, and a missed note that's still held and in time is played.
6. The journal has only what's unconfirmed, so it shrinks as confirmations return.
7. No bytes from the link can crash either end.
8. Heartbeats go on until the last change is confirmed, and start again if a confirmation shows that the receiver is behind. So if they stay stopped after the receiver has been heard from, nothing is left sounding that I let go of.
9. However the keyboard goes away, nothing is still down once I've given `check_timeout` a time past the timeout.
10. The timeout never ends a note while newer packets keep arriving within it.
11. With both limits given, no note starts later than the greater of them after its press.

## Other rules
- Both ends share a clock for lateness, since time on the link counts. Keeping two machines' clocks in step is left to the caller.
- A restarted receiver may play an old packet, since it remembers nothing and can't tell it from a first packet on a slow link. If the player has let go of its notes, the next newer packet or the timeout ends them.
- No note has a limit of its own. The limits are the receiver's, and are counted from each note's press.
- A stream carries one keyboard, as a MIDI channel does: 128 keys, three pedals and 128 knobs, with 7-bit values.
- A note that's exactly at its limit is still started, and so are those of a packet that's exactly at the delay limit.
- A missed note isn't started if it's already over, even if it's the repairing packet that ends it.
- The synthesizer's presses and releases of a key always alternate: a second press gets a release first, and a release of a key that isn't held is dropped.
- A repair releases keys, sets knobs, lifts pedals, sets pedals and starts notes, in that order. So a note that was released in a gap may be cut short, and a sostenuto pedal that went down in a gap doesn't catch a missed note. But a pedal never catches one that it shouldn't.
- If the sustain or sostenuto pedal was lifted and pressed again in a gap, the repair lifts it to 0 and presses it again. A pedal is down from 64.
- Pedals start at 0. A knob has no level until it's first turned.
- The first packet of a later session releases every key and lifts every pedal before anything else. Knobs keep their levels until the new session turns them.
- A packet that's dropped as `:needs_whole_state` releases every key and lifts every pedal, since any of them may have come up. The whole state brings the pedals back, but not those notes. The packet's own notes count as missed, unless it was past the delay limit, when they're never started. Its duplicates and older packets are stale.
- A stale packet changes nothing, even if it's past the delay limit. Its notes were missed, and are judged by the lateness limit alone.
- A receiver that has heard a session ignores lower ones until it restarts, even after `silence` or a timeout.
- A confirmation from an earlier session, or one that lacks changes that were already confirmed, leaves the journal alone. It calls for heartbeats until a new packet is confirmed, even if it was only overtaken.
- A journal is only decoded after a gap, so a malformed one in the very next packet goes unnoticed.
