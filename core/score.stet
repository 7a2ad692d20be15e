// What was played, in the plainest terms, for claims to compare the code with. None of it is built,
// and it knows nothing of journals or bitmaps.

import ./events { Action, Channel, Event, Knob, Note, Pedal }
import ./patch { Bank, Patch }

// Something that an action moves.
pub type Control = key(Note) | pedal(Pedal) | knob(Knob) | bend | pressure | program

// Where a control starts, and goes back to when it's let go. A knob or a program has none.
pub spec fn rest_of(control: Control) -> Int? {
  match control {
    :key(_) | :pedal(_) | :pressure => 0
    :bend => 8192
    :knob(_) | :program => none
  }
}

pub spec fn control_of(action: Action) -> Control {
  match action {
    :press(note, _) | :release(note) => :key(note)
    :pedal(pedal, _) => :pedal(pedal)
    :knob(knob, _) => :knob(knob)
    :bend(_) => :bend
    :pressure(_) => :pressure
    :program(_) => :program
  }
}

// The last thing that these events do to a control of that channel.
pub spec fn last_action(played: [Event], channel: Channel, control: Control) -> Action? {
  claim if result is some(action) {
    control_of(action) == control and played.has(Event(channel, action))
  }

  last = played.last() else return none
  if last.channel == channel and control_of(last.action) == control {
    last.action
  } else {
    last_action(played[..played.size - 1], channel, control)
  }
}

// Where an action leaves its control. A key counts as a control with two levels.
pub spec fn level_of(action: Action) -> Int {
  match action {
    :press(_, _) => 127
    :release(_) => 0
    :pedal(_, level) | :knob(_, level) | :pressure(level) => level
    :bend(bend) => bend
    :program(program) => program
  }
}

// Where a control is once these events have been played.
pub spec fn level_after(played: [Event], channel: Channel, control: Control, before: Int?) -> Int? {
  if last_action(played, channel, control) is some(action) { level_of(action) } else { before }
}

// Whether these events put every key, pedal, bend and pressure at rest, wherever it was.
pub spec fn lets_go_of_everything(sounds: [Event]) -> Bool {
  every channel: Channel, control: Control {
    if rest_of(control) is some(rest) {
      last_action(sounds, channel, control) is some(action) and level_of(action) == rest
    }
  }
}

pub spec fn starts_a_note(sounds: [Event], channel: Channel) -> Bool {
  any sound in sounds { sound.channel == channel and sound.action is :press(_, _) }
}

// Whether each channel's controls are all set before its first note starts, but for these events.
pub spec fn notes_come_last(sounds: [Event], except: [Event]) -> Bool {
  opaque
  every j, later in sounds {
    every i in 0..j {
      if sounds[i].action is :press(_, _) and sounds[i].channel == later.channel {
        control_of(later.action) is :key(_) or except.has(later)
      }
    }
  }
}

// The patch that has been chosen, and the bank that the next one will come from.
pub data Selection { bank: Bank = Bank {}, patch: Patch? = none }

pub spec fn Selection.after(self, action: Action) -> Selection {
  match action {
    :knob(0, level) => Selection { ..self, bank: Bank { ..@bank, coarse: level } }
    :knob(32, level) => Selection { ..self, bank: Bank { ..@bank, fine: level } }
    :program(program) => Selection { ..self, patch: Patch { program, bank: @bank } }
    else => self
  }
}

// Whether a synthesizer with the first patch has the one that the player chose, if there is one.
pub spec fn has_chosen(current: Patch?, chosen: Patch?) -> Bool {
  wanted = chosen else return true
  current is some(has)
    and has.program == wanted.program
    and (if wanted.bank.coarse is some(level) { has.bank.coarse == level })
    and if wanted.bank.fine is some(level) { has.bank.fine == level }
}

pub spec fn Selection.serves_as(self, chosen: Selection) -> Bool {
  @bank.serves_as(chosen.bank) and has_chosen(@patch, chosen.patch)
}

pub spec fn selection_after(played: [Event], channel: Channel, before: Selection) -> Selection {
  last = played.last() else return before
  earlier = selection_after(played[..played.size - 1], channel, before)
  if last.channel == channel { earlier.after(last.action) } else { earlier }
}

// What one call of `send` was given, after any shifts. A score is a list of these, one for each
// packet of a session.
pub data Bar { played: List<Event>, at: Moment }

// Whether every packet after this one was a heartbeat.
pub spec fn is_quiet_after(packet: Int, score: [Bar]) -> Bool {
  every i, bar in score {
    if i >= packet { bar.played.is_empty() }
  }
}

// An action and the packet that it was sent in. Only a press needs its time.
pub spec data Change { action: Action, packet: Int, pressed_at: Moment? }

pub spec fn change(action: Action, packet: Int, at: Moment) -> Change {
  Change { action, packet, pressed_at: if action is :press(_, _) { at } else { none } }
}

pub spec fn last_change(score: [Bar], channel: Channel, control: Control) -> Change? {
  claim if result is some(found) {
    control_of(found.action) == control
      and 1 <= found.packet <= score.size
      and score[found.packet - 1].played.has(Event(channel, found.action))
      and found == change(found.action, found.packet, score[found.packet - 1].at)
  }

  bar = score.last() else return none
  if last_action(bar.played, channel, control) is some(action) {
    return change(action, score.size, bar.at)
  }

  last_change(score[..score.size - 1], channel, control)
}

// The same, if it was in a later packet than this one.
pub spec fn change_after(packet: Int, score: [Bar], channel: Channel, control: Control) -> Change? {
  if last_change(score, channel, control) is some(found) and found.packet > packet {
    found
  } else {
    none
  }
}

// Where the score leaves a control, if it ever moves it.
pub spec fn level_in(score: [Bar], channel: Channel, control: Control) -> Int? {
  if last_change(score, channel, control) is some(found) { level_of(found.action) } else { none }
}

// The same, if it has moved since this packet.
pub spec fn level_since(packet: Int, score: [Bar], channel: Channel, control: Control) -> Int? {
  if change_after(packet, score, channel, control) is some(found) {
    level_of(found.action)
  } else {
    none
  }
}

pub spec fn selection_in(score: [Bar], channel: Channel) -> Selection {
  bar = score.last() else return Selection {}
  selection_after(bar.played, channel, selection_in(score[..score.size - 1], channel))
}

// The patch that the score leaves, if it was chosen in a later packet than this one.
pub spec fn patch_since(packet: Int, score: [Bar], channel: Channel) -> Patch? {
  if change_after(packet, score, channel, :program) is none {
    none
  } else {
    selection_in(score, channel).patch
  }
}

// Whether the score leaves nothing down.
pub spec fn is_at_rest(score: [Bar], channel: Channel) -> Bool {
  every control: Control {
    if rest_of(control) is some(rest) { (level_in(score, channel, control) else rest) == rest }
  }
}

pub proof fn quiet_bars_change_nothing(
  start: [Bar],
  score: [Bar],
  channel: Channel,
  control: Control,
) {
  require start.is_prefix_of(score)
  claim if change_after(start.size, score, channel, control) is none {
    last_change(score, channel, control) == last_change(start, channel, control)
  }

  if start.size < score.size {
    quiet_bars_change_nothing(start, score[..score.size - 1], channel, control)
  }
}

pub proof fn nothing_follows_last_change(
  score: [Bar],
  channel: Channel,
  control: Control,
  packet: Int,
) {
  require 1 <= packet <= score.size
    and last_action(score[packet - 1].played, channel, control) is not none
  claim last_change(score, channel, control) is some(found) and packet <= found.packet

  if packet < score.size {
    nothing_follows_last_change(score[..score.size - 1], channel, control, packet)
  }
}

// ## How a selection goes with the controls

pub proof fn events_select(played: [Event], channel: Channel, before: Selection) {
  spec after = selection_after(played, channel, before)
  claim after.bank.coarse == level_after(played, channel, :knob(0), before.bank.coarse)
  claim after.bank.fine == level_after(played, channel, :knob(32), before.bank.fine)
  claim if last_action(played, channel, :program) is none {
    after.patch == before.patch
  } else {
    after.patch is some(chosen)
      and last_action(played, channel, :program) == Action.program(chosen.program)
      and (if last_action(played, channel, :knob(0)) is none {
        chosen.bank.coarse == before.bank.coarse
      })
      and if last_action(played, channel, :knob(32)) is none {
        chosen.bank.fine == before.bank.fine
      }
  }

  if played.size > 0 { events_select(played[..played.size - 1], channel, before) }
}

pub proof fn selection_has_the_levels(score: [Bar], channel: Channel) {
  spec selection = selection_in(score, channel)
  claim selection.bank.coarse == level_in(score, channel, :knob(0))
  claim selection.bank.fine == level_in(score, channel, :knob(32))
  claim selection.patch?.program == level_in(score, channel, :program)

  if score.last() is some(bar) {
    earlier = score[..score.size - 1]
    selection_has_the_levels(earlier, channel)
    events_select(bar.played, channel, selection_in(earlier, channel))
  }
}

// If a journal has a patch but not a bank knob, that knob is still where the patch needs it.
pub proof fn patch_has_the_bank(packet: Int, score: [Bar], channel: Channel) {
  claim if patch_since(packet, score, channel) is some(chosen) {
    (if change_after(packet, score, channel, :knob(0)) is none {
      chosen.bank.coarse == level_in(score, channel, :knob(0))
    })
      and if change_after(packet, score, channel, :knob(32)) is none {
        chosen.bank.fine == level_in(score, channel, :knob(32))
      }
  }

  if score.last() is some(bar) {
    earlier = score[..score.size - 1]
    patch_has_the_bank(packet, earlier, channel)
    selection_has_the_levels(earlier, channel)
    events_select(bar.played, channel, selection_in(earlier, channel))
  }
}

pub proof fn quiet_bars_keep_the_patch(start: [Bar], score: [Bar], channel: Channel) {
  require start.is_prefix_of(score)
  claim if change_after(start.size, score, channel, :program) is none {
    selection_in(score, channel).patch == selection_in(start, channel).patch
  }

  if start.size < score.size {
    earlier = score[..score.size - 1]
    quiet_bars_keep_the_patch(start, earlier, channel)
    events_select(score[earlier.size].played, channel, selection_in(earlier, channel))
  }
}

pub proof fn same_events_select_alike(
  played: [Event],
  channel: Channel,
  has: Selection,
  chosen: Selection,
) {
  require has.serves_as(chosen)
  claim selection_after(played, channel, has).serves_as(selection_after(played, channel, chosen))

  if played.size > 0 {
    same_events_select_alike(played[..played.size - 1], channel, has, chosen)
  }
}

pub proof fn events_add_up(first: [Event], second: [Event], channel: Channel) {
  claim every control: Control {
    last_action(first + second, channel, control)
      == (last_action(second, channel, control) else last_action(first, channel, control))
  }

  claim every before: Selection {
    selection_after(first + second, channel, before)
      == selection_after(second, channel, selection_after(first, channel, before))
  }

  if second.size > 0 { events_add_up(first, second[..second.size - 1], channel) }
}
