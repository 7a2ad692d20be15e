// What the terms in a Stage's promises mean.

part of stage

// Each key, pedal, bend and pressure is at rest, or where the player left it.
pub spec fn has_nothing_stuck(heard: [Event], score: [Bar]) -> Bool {
  every channel: Channel, control: Control {
    at = level(heard, channel, control)
    if rest_of(control) is some(rest) { at == rest or at == level_in(score, channel, control) }
  }
}

// The main promise: nothing is stuck, and every control but the keys is exactly where the player
// left it. So is each channel's patch. That leaves out a knob or a patch that the session has never
// set.
pub spec fn is_faithful(heard: [Event], score: [Bar]) -> Bool {
  has_nothing_stuck(heard, score)
    and (every channel: Channel {
      has_chosen(patch_on(heard, channel), selection_in(score, channel).patch)
    })
    and every channel: Channel, control: Control {
      if control is not :key(_)
          and (level_in(score, channel, control) else rest_of(control)) is some(left_at) {
        level(heard, channel, control) == left_at
      }
    }
}

pub spec fn has_keys_down_for(heard: [Event], calls: [Given]) -> Bool {
  opaque
  every channel: Channel, note: Note {
    if is_held(heard, channel, note) { has_a_key_down(calls, channel, note) }
  }
}

// ## What a delivery does
// Each of these is about the stage just after `arrived` was delivered to `before`.

spec fn Stage.heard_since(self, before: Stage) -> List<Event> {
  @heard[min(before.heard.size, @heard.size)..]
}

// No note was started, and no knob or program was changed.
spec fn Stage.has_only_let_go(self, before: Stage) -> Bool {
  starts_no_note([], @heard_since(before)) and every channel: Channel, control: Control {
    if rest_of(control) is none {
      level(@heard, channel, control) == level(before.heard, channel, control)
    }
  }
}

// A key that was pressed since the last packet and is still down sounds, unless it's too late.
spec fn Stage.holds_due_notes(self, before: Stage, arrived: SentPacket, now: Moment) -> Bool {
  every channel: Channel, note: Note {
    if is_due(channel, note, before.receiver, before.too_late, arrived, now) {
      is_held(@heard, channel, note)
    }
  }
}

// A control that the player hasn't touched since the last packet is left alone, except that a new
// session lets go of what's down, and so does needing the whole state.
spec fn Stage.leaves_untouched_controls(self, before: Stage, arrived: SentPacket) -> Bool {
  every channel: Channel, control: Control {
    if is_untouched(channel, control, before.receiver, arrived) {
      level(@heard, channel, control) == level(before.heard, channel, control)
    }
  }
}

// Playing on one channel never changes another.
spec fn Stage.leaves_idle_channels(self, before: Stage, arrived: SentPacket) -> Bool {
  every channel: Channel {
    if carries_on(before.receiver, arrived)
        and is_idle_after(last_played_of(before.receiver), arrived.score, channel) {
      patch_on(@heard, channel) == patch_on(before.heard, channel) and every control: Control {
        level(@heard, channel, control) == level(before.heard, channel, control)
      }
    }
  }
}

// A note is only started if it's one of the packet's own and the packet is in time, or it was
// missed and is still in time by the moment that the player really pressed it.
spec fn Stage.starts_no_late_note(self, before: Stage, arrived: SentPacket, now: Moment) -> Bool {
  every sound in @heard_since(before) {
    if sound.action is :press(note, _) {
      arrived.contents.played.has(sound) and not is_past_delay_limit(before.receiver, arrived, now)
        or is_missed_in_time(sound, note, before.receiver, before.too_late, arrived, now)
    }
  }
}

// With both limits, the player made each press that's heard no longer ago than the greater.
spec fn Stage.keeps_to_both_limits(self, before: Stage, arrived: SentPacket, now: Moment) -> Bool {
  every sound in @heard_since(before) {
    if sound.action is :press(_, _) and delay_limit_of(before.receiver) is some(delay_limit) {
      was_played_within(max(delay_limit, limit_of(before.receiver)), now, sound, arrived.score)
    }
  }
}

// ## Their helpers

spec fn is_untouched(
  channel: Channel,
  control: Control,
  receiver: Receiver,
  arrived: SentPacket,
) -> Bool {
  change_after(last_played_by(receiver, arrived.contents.header), arrived.score, channel, control)
      is none
    and match control {
      :knob(_) | :program => true
      :key(_) => arrived.session() == newest_of(receiver).session
      :pedal(_) | :bend | :pressure => carries_on(receiver, arrived)
    }
}

// Whether the packet neither starts a session, nor has to bring back what was silenced.
spec fn carries_on(receiver: Receiver, arrived: SentPacket) -> Bool {
  arrived.session() == newest_of(receiver).session and not wants_whole_state(receiver)
}

// Whether all that has been played since this packet was on other channels.
spec fn is_idle_after(packet: Int, score: [Bar], channel: Channel) -> Bool {
  every i, bar in score {
    if i >= packet {
      every event in bar.played { event.channel != channel }
    }
  }
}

spec fn was_played_within(limit: Duration, now: Moment, event: Event, score: [Bar]) -> Bool {
  any bar in score { bar.played.has(event) and now - bar.at <= limit }
}

spec fn is_past_delay_limit(receiver: Receiver, arrived: SentPacket, now: Moment) -> Bool {
  delay_limit_of(receiver) is some(limit) and now - arrived.contents.header.sent_at > limit
}

// Whether one of these is the packet with that name, and plays that key.
spec fn is_among(
  packets: [SentPacket],
  session: Session,
  sequence: Int,
  channel: Channel,
  note: Note,
) -> Bool {
  any each in packets {
    each.session() == session and each.score.size == sequence and each.plays(channel, note)
  }
}

spec fn SentPacket.plays(self, channel: Channel, note: Note) -> Bool {
  score.last_action(@contents.played, channel, :key(note)) is not none
}

// Whether this press was the last thing to happen to its key before the packet, the receiver hadn't
// played it or had it too late, and it's within the limit. If it's dated after the packet, the
// clock has been set back, and it could be any age.
spec fn is_missed_in_time(
  press: Event,
  note: Note,
  receiver: Receiver,
  too_late: [SentPacket],
  arrived: SentPacket,
  now: Moment,
) -> Bool {
  channel = press.channel
  earlier = arrived.score[..arrived.score.size - 1]
  change_after(last_played_by(receiver, arrived.contents.header), earlier, channel, :key(note))
      is some(missed)
    and missed.action == press.action
    and not is_among(too_late, arrived.session(), missed.packet, channel, note)
    and earlier[missed.packet - 1].at <= arrived.contents.header.sent_at
    and now - earlier[missed.packet - 1].at <= limit_of(receiver)
}

spec fn is_due(
  channel: Channel,
  note: Note,
  receiver: Receiver,
  too_late: [SentPacket],
  arrived: SentPacket,
  now: Moment,
) -> Bool {
  header = arrived.contents.header
  change_after(last_played_by(receiver, header), arrived.score, channel, :key(note)) is some(change)
    and change.pressed_at is some(at)
    and if change.packet == header.sequence {
      not is_past_delay_limit(receiver, arrived, now)
    } else {
      at <= header.sent_at
        and max(now, header.sent_at) - at <= limit_of(receiver)
        and not is_among(too_late, arrived.session(), change.packet, channel, note)
    }
}
