// Where a stream of events leaves a synthesizer. The promises about a Stage and an Input are both
// in these terms.

import ../core/events { Channel, Event, Note, Pedal }
import ../core/panels { Panels }
import ../core/patch { Patch }
import ../core/score { Control, Selection, level_after, rest_of, selection_after }

pub spec fn has_nothing_down(heard: [Event]) -> Bool {
  every channel: Channel, control: Control {
    if rest_of(control) is some(rest) { level(heard, channel, control) == rest }
  }
}

pub spec fn is_held(heard: [Event], channel: Channel, note: Note) -> Bool {
  score.last_action(heard, channel, :key(note)) is some(:press(_, _))
}

// Where a synthesizer has a control.
pub spec fn level(heard: [Event], channel: Channel, control: Control) -> Int? {
  level_after(heard, channel, control, rest_of(control))
}

pub spec fn patch_on(heard: [Event], channel: Channel) -> Patch? {
  selection_after(heard, channel, Selection {}).patch
}

// ## Panels that follow the events are true of the synthesizer

// Whether the panels show just what the synthesizer has.
pub spec fn matches(heard: [Event], panels: Panels) -> Bool {
  (every channel: Channel { patch_on(heard, channel) == panels.on(channel).patch })
    and (every channel: Channel, control: Control {
      level(heard, channel, control) == panels.on(channel).level(control)
    })
    and panels.is_silent() == has_nothing_down(heard)
}

pub proof fn sounds_are_heard(before: Panels, after: Panels, heard: [Event], sounds: [Event]) {
  require before.follows(Panels {}, heard), after.follows(before, sounds)
  claim after.follows(Panels {}, heard + sounds)
  claim matches(heard, before) and matches(heard + sounds, after)

  sounds_add_up(before, after, heard, sounds)
  panels_are_true(before, heard)
  silence_is_heard(before, heard)
  panels_are_true(after, heard + sounds)
  silence_is_heard(after, heard + sounds)  // The same two lemmas apply before and after.
}

proof fn sounds_add_up(before: Panels, after: Panels, heard: [Event], sounds: [Event]) {
  require before.follows(Panels {}, heard), after.follows(before, sounds)
  claim after.follows(Panels {}, heard + sounds)

  prove every channel: Channel {
    after.on(channel).follows(Panels {}.on(channel), heard + sounds, channel)
  } by {
    score.events_add_up(heard, sounds, channel)
  }
}

pub proof fn panels_are_true(panels: Panels, heard: [Event]) {
  require panels.follows(Panels {}, heard)
  claim every channel: Channel { patch_on(heard, channel) == panels.on(channel).patch }
  claim every channel: Channel, control: Control {
    level(heard, channel, control) == panels.on(channel).level(control)
  }
}

proof fn silence_is_heard(panels: Panels, heard: [Event]) {
  require panels.follows(Panels {}, heard)
  claim panels.is_silent() == has_nothing_down(heard)

  panels_are_true(panels, heard)
  prove every channel: Channel, note: Note {
    panels.on(channel).held.has(note) == (level(heard, channel, :key(note)) != 0)
  }

  prove every channel: Channel, pedal: Pedal {
    level(heard, channel, :pedal(pedal)) == panels.on(channel).pedal(pedal)
  }

  prove every channel: Channel { level(heard, channel, :bend) == panels.on(channel).bend }
  prove every channel: Channel {
    level(heard, channel, :pressure) == panels.on(channel).pressure
  }
}

pub proof fn reset_is_heard(past: [Event], sounds: [Event]) {
  require score.lets_go_of_everything(sounds)
  claim has_nothing_down(past + sounds)
}
