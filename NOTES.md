# Notes

## Open questions about the spec
None.

## Rules that must always hold
Each holds on every channel. "Down" covers a held key, a pedal above 0, an off-center bend and any pressure.

1. Once a newer packet has arrived, no key that I let go of is still held, however the shift has changed since I pressed it.
2. Once a newer packet has been played, the pedals and knobs are exactly where I left them.
3. A missed note that's past its lateness limit is never started, and nor is one that's dated after the packet that reports it.
4. A packet that's a duplicate, overtaken or damaged makes no sound and changes nothing.
5. A repair is the smallest that will do: what's already right is left alone, but for a bank knob that has to move to set a sound, and a missed note that's still held and in time is played.
6. The journal has only what's unconfirmed, so it shrinks as confirmations return.
7. No bytes from the link can crash either end.
8. Heartbeats go on until the last change is confirmed, and start again if a confirmation shows that the receiver is behind. So if they stay stopped after the receiver has been heard from, nothing is left sounding that I let go of.
9. However the sender goes away, nothing is still down once I've given the receiver's `check_timeout` a time past the timeout.
10. The timeout never ends a note while newer packets keep arriving within it.
11. With both limits given, no note starts later than the greater of them after its press.
12. Once a newer packet has been played, every channel's bend, pressure and chosen sound are exactly as I left them, and a repair sets them before it starts that channel's notes.
13. Playing on one channel never changes another.
14. However MIDI bytes are split up, the events are the same, and no bytes cause a crash.
15. A session with only keys, pedals and knobs, on channel 1, has the bytes that it had before there were channels.
16. A shift only moves keys, and only those of its own channel.
17. A session that never sets a shift has the bytes that it had before there were shifts.
18. After a full reset, nothing is down at the synthesizer, whatever was down before.
19. If a keyboard that sends active sensing goes quiet, nothing that the MIDI reader gave is still down after a check past the 330 ms.
20. Letting go of a key never ends a note that another key holds, however the shift has changed.

## Other rules
- Both ends share a clock for lateness, since time on the link counts. Keeping two machines' clocks in step is left to the caller.
- A restarted receiver may play an old packet, since it remembers nothing and can't tell it from a first packet on a slow link. If the player has let go of its notes, the next newer packet or the timeout ends them.
- No note has a limit of its own. The limits are the receiver's, and are counted from each note's press.
- A stream carries 16 channels, which share its session, packets and timeout. Each has 128 keys, three pedals, 128 knobs, a bend, a pressure and a sound. A packet's own events keep their order across channels.
- If a change of shift puts two keys on one note, the later press strikes it again and takes it over. That key's release ends it, even if the earlier key is still down.
- A second press that's left out for landing outside 0 to 127 leaves its key's note sounding, until the release.
- Only a press can be too late.
- Setting the receiver's clock back delays the timeout, and the same goes for the MIDI reader's.
- A note that's exactly at its limit is still started, and so are those of a packet that's exactly at the delay limit.
- A missed note isn't started if it's already over, even if it's the repairing packet that ends it.
- The synthesizer's presses and releases of a key always alternate: a second press gets a release first, and a release of a key that isn't held is dropped. Only a full reset releases keys that aren't held.
- A repair goes channel by channel, from the lowest. On each it releases keys, sets the sound, sets knobs, lifts pedals, sets pedals, sets the bend, sets the pressure and starts notes, in that order. So a note that was released in a gap may be cut short, and a sostenuto pedal that went down in a gap doesn't catch a missed note. But a pedal never catches one that it shouldn't, so long as the sostenuto only catches held keys.
- If the sustain or sostenuto pedal was lifted and pressed again in a gap, the repair lifts it to 0 and presses it again. A pedal is down from 64.
- Pedals and pressure start at 0, and the bend at 8,192. A knob has no level until it's first turned, and there's no program until one is chosen.
- A sound is a program with the levels that knobs 0 and 32 had when it was chosen, ignoring one that the session hadn't turned by then. If the synthesizer's differs, a repair moves those knobs that aren't there already, and then gives the program.
- Putting everything at rest goes channel by channel, from the lowest: keys, pedals, bend to center and pressure to 0, leaving alone what's at rest already. Knobs and sounds stay.
- The first packet of a later session puts everything at rest before anything else. Knobs and sounds stay until the new session changes them.
- A packet that's dropped as `:needs_whole_state` puts everything at rest, since any of it may have been let go. The whole state brings back the pedals, bend and pressure, but not those notes. The packet's own notes count as missed, unless it was past the delay limit, when they're never started. Its duplicates and older packets are stale.
- A stale packet changes nothing, even if it's past the delay limit. Its notes were missed, and are judged by the lateness limit alone.
- A receiver that has heard a session ignores lower ones until it restarts, even after `silence` or a timeout.
- A confirmation from an earlier session, or one that lacks changes that were already confirmed, leaves the journal alone. It calls for heartbeats until a new packet is confirmed, even if it was only overtaken.
- A journal is only decoded after a gap, so a malformed one in the very next packet goes unnoticed.
- The values of MIDI's controllers 120 to 127 are ignored. Those that release keys do so from the lowest, and 121 leaves knob 1 or 11 alone if that reader has never read it on that channel.
- The MIDI reader gives every note-on and note-off as it comes, even a second press or the release of a key that isn't held. It's the receiver that makes them alternate.
