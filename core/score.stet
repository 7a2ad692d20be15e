// What was played, in the plainest terms, for claims to compare the code with. None of it is built,
// and it knows nothing of journals or bitmaps.

import ./events { Event, Knob, Note, Pedal }
import ./patch { Bank, Patch }

// Something that an event moves.
pub type Control = key(Note) | pedal(Pedal) | knob(Knob) | bend | pressure | program

// Where a control starts, and goes back to when it's let go. A knob or a program has none.
pub spec fn rest_of(control: Control) -> Int? {
  match control {
    :key(_) | :pedal(_) | :pressure => 0
    :bend => 8192
    :knob(_) | :program => none
  }
}

pub spec fn control_of(event: Event) -> Control {
  match event {
    :press(note, _) | :release(note) => :key(note)
    :pedal(pedal, _) => :pedal(pedal)
    :knob(knob, _) => :knob(knob)
    :bend(_) => :bend
    :pressure(_) => :pressure
    :program(_) => :program
  }
}

// The last of these events that moves the control.
pub spec fn last_event(played: [Event], control: Control) -> Event? {
  claim if result is some(event) { control_of(event) == control and played.has(event) }

  last = played.last() else return none
  if control_of(last) == control { last } else { last_event(played[..played.size - 1], control) }
}

// Where an event leaves its control. A key counts as a control with two levels.
pub spec fn level_of(event: Event) -> Int {
  match event {
    :press(_, _) => 127
    :release(_) => 0
    :pedal(_, level) | :knob(_, level) | :pressure(level) => level
    :bend(bend) => bend
    :program(program) => program
  }
}

// Where a control is once these events have been played.
pub spec fn level_after(played: [Event], control: Control, before: Int?) -> Int? {
  if last_event(played, control) is some(event) { level_of(event) } else { before }
}

// The patch that has been chosen, and the bank that the next one will come from.
pub data Selection { bank: Bank = Bank {}, patch: Patch? = none }

pub spec fn Selection.after(self, event: Event) -> Selection {
  match event {
    :knob(0, level) => Selection { ..self, bank: Bank { ..@bank, coarse: level } }
    :knob(32, level) => Selection { ..self, bank: Bank { ..@bank, fine: level } }
    :program(program) => Selection { ..self, patch: Patch { program, bank: @bank } }
    else => self
  }
}

pub spec fn selection_after(played: [Event], before: Selection) -> Selection {
  last = played.last() else return before
  selection_after(played[..played.size - 1], before).after(last)
}

// What one call of `send` was given. A score is a list of these, one for each packet of a session.
pub data Bar { played: List<Event>, at: Moment }

// Whether every packet after this one was a heartbeat.
pub spec fn is_quiet_after(packet: Int, score: [Bar]) -> Bool {
  every i, bar in score {
    if i >= packet { bar.played.is_empty() }
  }
}

// An event and the packet that it was sent in. Only a press needs its time.
pub spec data Change { event: Event, packet: Int, pressed_at: Moment? }

pub spec fn change(event: Event, packet: Int, at: Moment) -> Change {
  Change { event, packet, pressed_at: if event is :press(_, _) { at } else { none } }
}

pub spec fn last_change(score: [Bar], control: Control) -> Change? {
  claim if result is some(found) {
    control_of(found.event) == control
      and 1 <= found.packet <= score.size
      and score[found.packet - 1].played.has(found.event)
      and found == change(found.event, found.packet, score[found.packet - 1].at)
  }

  bar = score.last() else return none
  if last_event(bar.played, control) is some(event) { return change(event, score.size, bar.at) }

  last_change(score[..score.size - 1], control)
}

// The same, if it was in a later packet than this one.
pub spec fn change_after(packet: Int, score: [Bar], control: Control) -> Change? {
  if last_change(score, control) is some(found) and found.packet > packet { found } else { none }
}

// Where the score leaves a control, if it ever moves it.
pub spec fn level_in(score: [Bar], control: Control) -> Int? {
  if last_change(score, control) is some(found) { level_of(found.event) } else { none }
}

// The same, if it has moved since this packet.
pub spec fn level_since(packet: Int, score: [Bar], control: Control) -> Int? {
  if change_after(packet, score, control) is some(found) { level_of(found.event) } else { none }
}

pub spec fn selection_in(score: [Bar]) -> Selection {
  bar = score.last() else return Selection {}
  selection_after(bar.played, selection_in(score[..score.size - 1]))
}

// The patch that the score leaves, if it was chosen in a later packet than this one.
pub spec fn patch_since(packet: Int, score: [Bar]) -> Patch? {
  if change_after(packet, score, :program) is none { none } else { selection_in(score).patch }
}

// Whether the score leaves nothing down.
pub spec fn is_at_rest(score: [Bar]) -> Bool {
  every control: Control {
    if rest_of(control) is some(rest) { (level_in(score, control) else rest) == rest }
  }
}

pub proof fn quiet_bars_change_nothing(start: [Bar], score: [Bar], control: Control) {
  require start.is_prefix_of(score)
  claim if change_after(start.size, score, control) is none {
    last_change(score, control) == last_change(start, control)
  }

  if start.size < score.size {
    quiet_bars_change_nothing(start, score[..score.size - 1], control)
  }
}

pub proof fn nothing_follows_last_change(score: [Bar], control: Control, packet: Int) {
  require 1 <= packet <= score.size and last_event(score[packet - 1].played, control) is not none
  claim last_change(score, control) is some(found) and packet <= found.packet

  if packet < score.size {
    nothing_follows_last_change(score[..score.size - 1], control, packet)
  }
}
