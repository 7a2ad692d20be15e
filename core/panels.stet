// A panel for each channel.

import ./events { Channel, Event, channel_count }
import ./panel { Panel, starts_no_note }
import ./score { lets_go_of_everything }

pub data Panels { channels: [Panel; channel_count] = [Panel(); channel_count] }

pub fn Panels.on(self, channel: Channel) -> edit Panel { @channels[channel - 1] }

pub fn Panels.has_any_down(self) -> Bool {
  claim result == not @is_silent()

  @channels.any(each => each.has_any_down())
}

pub fn Panels.silence(edit self, edit sounds: List<Event>) {
  claim @is_silenced(old self)
  claim starts_no_note(old sounds, sounds)
  claim tells_all(old self, old sounds, self, sounds)

  for i in 0..channel_count { @channels[i].silence(u8(i + 1), edit sounds) }
}

// The same, without leaving out what seems to be at rest already. It replaces what's in `sounds`.
pub fn Panels.full_reset(edit self, edit sounds: List<Event>) {
  claim @is_silenced(old self) and @follows(old self, sounds)
  claim lets_go_of_everything(sounds)

  for edit each in @channels { each.assume_all_down() }
  spec assumed = self
  sounds.clear()
  @silence(edit sounds)

  // Everything went from down to at rest, so the sounds must have an event for each.
  prove @follows(assumed, sounds)
}

pub spec fn Panels.is_silent(self) -> Bool {
  every channel: Channel { @on(channel).is_silent() }
}

// Whether it's `before` with nothing down.
pub spec fn Panels.is_silenced(self, before: Panels) -> Bool {
  @is_silent() and every channel: Channel {
    @on(channel).knobs == before.on(channel).knobs
      and @on(channel).patch == before.on(channel).patch
  }
}

// These two are as in panel.stet, for all the channels.
pub spec fn Panels.follows(self, start: Panels, sounds: [Event]) -> Bool {
  every channel: Channel { @on(channel).follows(start.on(channel), sounds, channel) }
}

pub spec fn tells_all(before: Panels, told: [Event], after: Panels, sounds: [Event]) -> Bool {
  every start: Panels {
    if before.follows(start, told) { after.follows(start, sounds) }
  }
}
