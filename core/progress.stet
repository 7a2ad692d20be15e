// All that a receiver knows of one session's packets. A later session starts it afresh.

import ./events { Channel, Event, Note, channel_count }
import ./packet { Contents, Packet, Sequence, Session }
import ./score { last_action }

pub data Progress {
  session: Session,
  // The newest packet that has arrived, and the newest that was played, or 0.
  last_arrived: Sequence = 0,
  last_played: Sequence = 0,
  skipped: SkippedKeys = SkippedKeys {},
}

// The keys of packets that were both dropped and past the delay limit. The whole state will report
// their presses, which mustn't be taken for missed ones.
pub data SkippedKeys { channels: [[Sequence; 128]; channel_count] = [[0; 128]; channel_count] }

// Returns the last such packet that played each of the channel's keys, or 0.
pub fn SkippedKeys.on(self, channel: Channel) -> [Sequence; 128] { @channels[channel - 1] }

pub fn SkippedKeys.add(edit self, late: Packet) {
  claim every sent: Contents {
    if late.has(sent) { @adds(sent.played, late.header.sequence, old self) }
  }

  for i in 0..late.event_count() {
    invariant every sent: Contents {
      if late.has(sent) { @adds(sent.played[..i], late.header.sequence, old self) }
    }

    event = late.event(i)
    if event.action is :press(note, _) | :release(note) {
      @channels[event.channel - 1][note] = late.header.sequence
    }
  }
}

// Whether it's `before` with the keys that this packet's events play.
pub spec fn SkippedKeys.adds(self, played: [Event], packet: Sequence, before: SkippedKeys) -> Bool {
  every channel: Channel, note: Note {
    is_played = last_action(played, channel, :key(note)) is not none
    @on(channel)[note] == if is_played { packet } else { before.on(channel)[note] }
  }
}
