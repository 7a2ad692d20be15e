// One channel's keys and controls, as a stream of events has left them. A receiver's panels say
// what the synthesizer has been told, and a MIDI reader's say what the keyboard has played. Every
// event that either gives out passes through here, so its panels can't disagree with its events.

import ./bitmap { Bitmap }
import ./events { Action, Bend, Channel, Event, Knob, Level, Note, Pedal, center }
import ./patch { Bank, Patch, coarse_bank_knob, fine_bank_knob }
import ./score { Control, Selection, level_after, notes_come_last, selection_after }

pub type Panel {
  pub readonly held: Bitmap = Bitmap(),
  pub readonly pedals: [Level; 3] = [0; 3],
  // An instrument has its own starting value for each knob, so none is assumed.
  pub readonly knobs: [Level?; 128] = [none; 128],
  pub readonly bend: Bend = center,
  pub readonly pressure: Level = 0,
  pub readonly patch: Patch? = none,
}

pub fn Panel.new() -> Panel { Panel {} }

pub fn Panel.pedal(self, pedal: Pedal) -> Level { @pedals[Int(pedal)] }
pub fn Panel.knob(self, knob: Knob) -> Level? { @knobs[knob] }

fn Panel.bank(self) -> Bank {
  Bank { coarse: @knob(coarse_bank_knob), fine: @knob(fine_bank_knob) }
}

pub fn Panel.has_any_down(self) -> Bool {
  claim result == not @is_silent()

  not @held.is_empty() or @pedals.any(level => level > 0) or @bend != center or @pressure > 0
}

// Some synthesizers give each press a voice that needs its own release, so a key's presses and
// releases are made to alternate.
pub fn Panel.play(edit self, channel: Channel, action: Action, edit sounds: List<Event>) {
  claim match action {
    :press(note, _) => @held.has(note)
    :release(note) => not @held.has(note)
    :pedal(pedal, level) => @pedal(pedal) == level
    :knob(knob, level) => @knob(knob) == level
    :bend(bend) => @bend == bend
    :pressure(level) => @pressure == level
    :program(program) => @patch?.program == program
  }

  // Every change is given out, and no other note is started.
  claim identical(self, old self) or sounds.last() == Event(channel, action)
  claim tells_all(channel, old self, old sounds, self, sounds)
  claim every control: Control {
    @level(control)
      == if control == score.control_of(action) {
        some(score.level_of(action))
      } else {
        (old self).level(control)
      }
  }

  claim @selection() == (old self).selection().after(action)
  claim every sound in sounds {
    sound.action is :release(_) or sound == Event(channel, action) or (old sounds).has(sound)
  }

  claim every except: List<Event> {
    if notes_come_last(old sounds, except)
        and (score.control_of(action) is :key(_) or except.has(Event(channel, action))) {
      notes_come_last(sounds, except)
    }
  }

  if action is :press(note, _) and @held.has(note) { sounds.push(Event(channel, :release(note))) }
  if action is :release(note) and not @held.has(note) { return }
  @set(action)
  sounds.push(Event(channel, action))
}

// The same, but it gives every press and release just as it comes.
pub fn Panel.pass_on(edit self, channel: Channel, action: Action, edit sounds: List<Event>) {
  claim tells_all(channel, old self, old sounds, self, sounds)

  @set(action)
  sounds.push(Event(channel, action))
}

// Makes the change, and tells nobody.
pub fn Panel.set(edit self, action: Action) {
  match action {
    :press(note, _) => @held.add(note)
    :release(note) => @held.remove(note)
    :pedal(pedal, level) => @pedals[Int(pedal)] = level
    :knob(knob, level) => @knobs[knob] = level
    :bend(bend) => @bend = bend
    :pressure(level) => @pressure = level
    :program(program) => @patch = Patch { program, bank: @bank() }
  }
}

// Lets go of all that's down. Knobs and the patch make no sound, so they stay where they are.
pub fn Panel.silence(edit self, channel: Channel, edit sounds: List<Event>) {
  claim @is_silent() and @knobs == old @knobs and @patch == old @patch
  claim self == (old self).with_keys_up().with_controls_at_rest()
  claim sounds == old sounds + releases(channel, old @held) + (old self).rests(channel)
  claim starts_no_note(old sounds, sounds)
  claim tells_all(channel, old self, old sounds, self, sounds)

  @release_keys(channel, edit sounds)
  @rest_controls(channel, edit sounds)
}

pub fn Panel.release_keys(edit self, channel: Channel, edit sounds: List<Event>) {
  claim self == (old self).with_keys_up()
  claim sounds == old sounds + releases(channel, old @held)
  claim starts_no_note(old sounds, sounds)
  claim tells_all(channel, old self, old sounds, self, sounds)

  for note in copy @held {
    invariant _rest == @held

    @play(channel, :release(note), edit sounds)
  }
}

// Lets go of all but the keys.
pub fn Panel.rest_controls(edit self, channel: Channel, edit sounds: List<Event>) {
  claim self == (old self).with_controls_at_rest()
  claim sounds == old sounds + (old self).rests(channel)
  claim starts_no_note(old sounds, sounds)
  claim tells_all(channel, old self, old sounds, self, sounds)

  for pedal in Pedal.all {
    if @pedal(pedal) != 0 { @play(channel, :pedal(pedal, 0), edit sounds) }
  }

  if @bend != center { @play(channel, :bend(center), edit sounds) }
  if @pressure != 0 { @play(channel, :pressure(0), edit sounds) }
}

// Makes the next `silence` let go of everything, for when this may not be true of the synthesizer.
pub fn Panel.assume_all_down(edit self) {
  claim @has_all_down() and @knobs == old @knobs and @patch == old @patch

  self = Panel { ..self, held: Bitmap.full(), pedals: [127; 3], bend: 0, pressure: 127 }
}

pub spec fn Panel.has_all_down(self) -> Bool {
  every control: Control {
    if score.rest_of(control) is some(rest) { @level(control) != rest }
  }
}

pub spec fn Panel.with_keys_up(self) -> Panel { Panel { ..self, held: Bitmap() } }

pub spec fn Panel.with_controls_at_rest(self) -> Panel {
  Panel { ..self, pedals: [0; 3], bend: 8192, pressure: 0 }
}

pub spec fn releases(channel: Channel, keys: Bitmap) -> List<Event> {
  opaque
  keys.remaining().map(note => Event(channel, :release(note)))
}

// The events that let go of all but the keys.
pub spec fn Panel.rests(self, channel: Channel) -> List<Event> {
  opaque
  unless(@pedal(:sustain) == 0, Event(channel, :pedal(:sustain, 0)))
    + unless(@pedal(:sostenuto) == 0, Event(channel, :pedal(:sostenuto, 0)))
    + unless(@pedal(:soft) == 0, Event(channel, :pedal(:soft, 0)))
    + unless(@bend == 8192, Event(channel, :bend(8192)))
    + unless(@pressure == 0, Event(channel, :pressure(0)))
}

spec fn unless(is_needless: Bool, event: Event) -> List<Event> {
  if is_needless { [] } else { [event] }
}

pub spec fn Panel.is_silent(self) -> Bool {
  (every note: Note { not @held.has(note) })
    and (every pedal: Pedal { @pedal(pedal) == 0 })
    and @bend == center
    and @pressure == 0
}

pub spec fn starts_no_note(before: [Event], after: [Event]) -> Bool {
  every sound in after { sound.action is not :press(_, _) or before.has(sound) }
}

pub spec fn only_adds_to(channel: Channel, before: [Event], after: [Event]) -> Bool {
  before.is_prefix_of(after) and every i in before.size..after.size { after[i].channel == channel }
}

pub spec fn Panel.level(self, control: Control) -> Int? {
  match control {
    :key(note) => if @held.has(note) { 127 } else { 0 }
    :pedal(pedal) => @pedal(pedal)
    :knob(knob) => @knob(knob)
    :bend => @bend
    :pressure => @pressure
    :program => @patch?.program
  }
}

pub spec fn Panel.selection(self) -> Selection { Selection { bank: @bank(), patch: @patch } }

// Whether these events would take a channel from `start` to this.
pub spec fn Panel.follows(self, start: Panel, sounds: [Event], channel: Channel) -> Bool {
  opaque
  @selection() == selection_after(sounds, channel, start.selection()) and every control: Control {
    @level(control) == level_after(sounds, channel, control, start.level(control))
  }
}

// Whether the sounds that were added make just the same changes as were made to the panel, and
// none to another channel.
pub spec fn tells_all(
  channel: Channel,
  before: Panel,
  told: [Event],
  after: Panel,
  sounds: [Event],
) -> Bool {
  only_adds_to(channel, told, sounds)
    and (every start: Panel {
      if before.follows(start, told, channel) { after.follows(start, sounds, channel) }
    })
    and every other: Channel, start: Panel, same: Panel {
      if other != channel and same.follows(start, told, other) {
        same.follows(start, sounds, other)
      }
    }
}
