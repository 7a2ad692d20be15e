// The smallest correction that brings a receiver up to date after a gap.

import ./bitmap { Bitmap }
import ./events { Channel, Event, Knob, Level, Note, Pedal, is_engaged }
import ./journal { Journal }
import ./packet { Sequence }
import ./panel { Panel, starts_no_note, tells_all }
import ./patch { Bank, Patch, coarse_bank_knob, fine_bank_knob }
import ./score { Control, Selection, notes_come_last, starts_a_note }
import ./tone { Tone }

pub data Gap {
  // The last packet that was played before it.
  last_played: Sequence,
  // The packet that ends it presses or releases these keys itself.
  superseded: Bitmap,
  // For each key, the last dropped packet that played it and was past the delay limit, or 0.
  skipped_in: [Sequence; 128],
  // When the packet that ends it was sent. A press with a later date came before the clock was set
  // back, so it could be any age.
  sent_at: Moment,
  // Lateness is measured up to here.
  now: Moment,
  lateness_limit: Duration,
}

// The order matters. Keys and pedals all come up before any pedal goes down, so that it can't catch
// a note that had already ended. Notes start last, so that they have the right controls.
pub fn repair(
  edit panel: Panel,
  channel: Channel,
  journal: Journal,
  gap: Gap,
  edit sounds: List<Event>,
) {
  claim every note: Note {
    panel.held.has(note)
      == ((old panel).held.has(note) and not has_ended(note, journal, gap)
        or is_due(note, journal, gap))
  }

  claim every knob: Knob {
    panel.knob(knob) == (repaired_knob(knob, old panel.patch, journal) else (old panel).knob(knob))
  }

  claim panel.patch == patch_after_repair((old panel).selection(), journal)
  claim every pedal: Pedal {
    panel.pedal(pedal) == (journal.pedals[Int(pedal)]?.level else (old panel).pedal(pedal))
  }

  claim panel.bend == (journal.tone.bend else old panel.bend)
  claim panel.pressure == (journal.tone.pressure else old panel.pressure)

  claim every event in sounds {
    if event.action is :press(note, velocity) {
      (old sounds).has(event)
        or event.channel == channel
          and is_due(note, journal, gap)
          and velocity == journal.strikes[note].velocity
    }
  }

  claim tells_all(channel, old panel, old sounds, panel, sounds)
  claim if notes_come_last(old sounds, []) and not starts_a_note(old sounds, channel) {
    notes_come_last(sounds, [])
  }

  release_keys(edit panel, channel, journal, gap, edit sounds)
  set_patch(edit panel, channel, journal, edit sounds)
  turn_knobs(edit panel, channel, journal, edit sounds)
  move_pedals(edit panel, channel, journal, gap, edit sounds)
  set_bend_and_pressure(edit panel, channel, journal.tone, edit sounds)
  prove if notes_come_last(old sounds, []) and not starts_a_note(old sounds, channel) {
    not starts_a_note(sounds, channel) and notes_come_last(sounds, [])
  }

  start_notes(edit panel, channel, journal, gap, edit sounds)
}

// A key that was pressed again in the gap has to be released too, since its old note has ended
// whether or not the new one is in time.
fn release_keys(
  edit panel: Panel,
  channel: Channel,
  journal: Journal,
  gap: Gap,
  edit sounds: List<Event>,
) {
  claim every note: Note {
    panel.held.has(note) == ((old panel).held.has(note) and not has_ended(note, journal, gap))
  }

  claim panel.knobs == old panel.knobs and panel.pedals == old panel.pedals
  claim panel.bend == old panel.bend and panel.pressure == old panel.pressure
  claim panel.patch == old panel.patch
  claim starts_no_note(old sounds, sounds)
  claim tells_all(channel, old panel, old sounds, panel, sounds)

  for note in copy panel.held {
    invariant every other: Note {
      if _rest.has(other) {
        (old panel).held.has(other) and panel.held.has(other)
      } else {
        panel.held.has(other)
          == ((old panel).held.has(other) and not has_ended(other, journal, gap))
      }
    }

    was_struck_again = journal.pressed.has(note) and journal.strikes[note].packet > gap.last_played
    if journal.released.has(note) or was_struck_again {
      panel.play(channel, :release(note), edit sounds)
    }
  }
}

// If the player has turned a bank knob since choosing the patch, the journal has that too, so
// `turn_knobs` puts it back.
fn set_patch(edit panel: Panel, channel: Channel, journal: Journal, edit sounds: List<Event>) {
  claim panel.patch == patch_after_repair((old panel).selection(), journal)
  claim every knob: Knob {
    panel.knob(knob) == (bank_level(knob, old panel.patch, journal) else (old panel).knob(knob))
  }

  claim panel.held == old panel.held and panel.pedals == old panel.pedals
  claim panel.bend == old panel.bend and panel.pressure == old panel.pressure
  claim starts_no_note(old sounds, sounds)
  claim tells_all(channel, old panel, old sounds, panel, sounds)

  chosen = journal.tone.patch else return
  if panel.patch is some(current) and current.serves_as(chosen) { return }
  if chosen.bank.coarse is some(level) {
    turn_knob(edit panel, channel, coarse_bank_knob, level, edit sounds)
  }

  if chosen.bank.fine is some(level) {
    turn_knob(edit panel, channel, fine_bank_knob, level, edit sounds)
  }

  panel.play(channel, :program(chosen.program), edit sounds)
}

fn turn_knob(
  edit panel: Panel,
  channel: Channel,
  knob: Knob,
  level: Level,
  edit sounds: List<Event>,
) {
  if panel.knob(knob) != level { panel.play(channel, :knob(knob, level), edit sounds) }
}

fn turn_knobs(edit panel: Panel, channel: Channel, journal: Journal, edit sounds: List<Event>) {
  claim every knob: Knob {
    panel.knob(knob)
      == if journal.turned.has(knob) { some(journal.knobs[knob]) } else { (old panel).knob(knob) }
  }

  claim panel.held == old panel.held and panel.pedals == old panel.pedals
  claim panel.bend == old panel.bend and panel.pressure == old panel.pressure
  claim panel.patch == old panel.patch
  claim starts_no_note(old sounds, sounds)
  claim tells_all(channel, old panel, old sounds, panel, sounds)

  for knob in copy journal.turned {
    invariant every other: Knob {
      (if _rest.has(other) { journal.turned.has(other) })
        and panel.knob(other)
          == if journal.turned.has(other) and not _rest.has(other) {
            some(journal.knobs[other])
          } else {
            (old panel).knob(other)
          }
    }

    turn_knob(edit panel, channel, knob, journal.knobs[knob], edit sounds)
  }
}

fn move_pedals(
  edit panel: Panel,
  channel: Channel,
  journal: Journal,
  gap: Gap,
  edit sounds: List<Event>,
) {
  claim every pedal: Pedal {
    panel.pedal(pedal) == (journal.pedals[Int(pedal)]?.level else (old panel).pedal(pedal))
  }

  claim panel.held == old panel.held and panel.knobs == old panel.knobs
  claim panel.bend == old panel.bend and panel.pressure == old panel.pressure
  claim panel.patch == old panel.patch
  claim starts_no_note(old sounds, sounds)
  claim tells_all(channel, old panel, old sounds, panel, sounds)

  for pedal in Pedal.all {
    move = journal.pedals[Int(pedal)] else continue
    missed_a_lift = move.lifted_in is some(lifted_in) and lifted_in > gap.last_played
    if missed_a_lift and is_engaged(panel.pedal(pedal)) {
      panel.play(
        channel,
        :pedal(pedal, if is_engaged(move.level) { 0 } else { move.level }),
        edit sounds,
      )
    }
  }

  for pedal in Pedal.all {
    move = journal.pedals[Int(pedal)] else continue
    if panel.pedal(pedal) != move.level {
      panel.play(channel, :pedal(pedal, move.level), edit sounds)
    }
  }
}

fn set_bend_and_pressure(
  edit panel: Panel,
  channel: Channel,
  tone: Tone,
  edit sounds: List<Event>,
) {
  claim panel.bend == (tone.bend else old panel.bend)
  claim panel.pressure == (tone.pressure else old panel.pressure)
  claim starts_no_note(old sounds, sounds)
  claim tells_all(channel, old panel, old sounds, panel, sounds)

  if tone.bend is some(bend) and panel.bend != bend {
    panel.play(channel, :bend(bend), edit sounds)
  }

  if tone.pressure is some(level) and panel.pressure != level {
    panel.play(channel, :pressure(level), edit sounds)
  }
}

fn start_notes(
  edit panel: Panel,
  channel: Channel,
  journal: Journal,
  gap: Gap,
  edit sounds: List<Event>,
) {
  claim every note: Note {
    panel.held.has(note) == ((old panel).held.has(note) or is_due(note, journal, gap))
  }

  claim every event in sounds {
    if event.action is :press(note, velocity) {
      (old sounds).has(event)
        or event.channel == channel
          and is_due(note, journal, gap)
          and velocity == journal.strikes[note].velocity
    }
  }

  claim tells_all(channel, old panel, old sounds, panel, sounds)

  claim panel.knobs == old panel.knobs and panel.pedals == old panel.pedals
  claim panel.bend == old panel.bend and panel.pressure == old panel.pressure
  claim panel.patch == old panel.patch
  claim if notes_come_last(old sounds, []) { notes_come_last(sounds, []) }

  for note in copy journal.pressed {
    invariant every other: Note {
      if _rest.has(other) { journal.pressed.has(other) }
    }

    invariant every other: Note {
      panel.held.has(other)
        == ((old panel).held.has(other) or is_due(other, journal, gap) and not _rest.has(other))
    }

    strike = journal.strikes[note]
    was_missed = strike.packet > gap.last_played and strike.packet > gap.skipped_in[note]
    is_in_time = strike.at <= gap.sent_at and gap.now - strike.at <= gap.lateness_limit
    if was_missed and is_in_time and not gap.superseded.has(note) {
      panel.play(channel, :press(note, strike.velocity), edit sounds)
    }
  }
}

spec fn was_pressed_in(gap: Gap, note: Note, journal: Journal) -> Bool {
  journal.pressed.has(note) and journal.strikes[note].packet > gap.last_played
}

// Whether the note that a key was playing before the gap is over.
pub spec fn has_ended(note: Note, journal: Journal, gap: Gap) -> Bool {
  journal.released.has(note) or was_pressed_in(gap, note, journal)
}

// Whether a missed note should be started.
pub spec fn is_due(note: Note, journal: Journal, gap: Gap) -> Bool {
  was_pressed_in(gap, note, journal)
    and journal.strikes[note].packet > gap.skipped_in[note]
    and not gap.superseded.has(note)
    and journal.strikes[note].at <= gap.sent_at
    and gap.now.micros() - journal.strikes[note].at.micros() <= gap.lateness_limit.micros()
}

// Whether the event starts no note but one that's due.
pub spec fn may_give(event: Event, journal: Journal, gap: Gap) -> Bool {
  if event.action is :press(note, velocity) {
    is_due(note, journal, gap) and velocity == journal.strikes[note].velocity
  }
}

// The patch that a repair sets, if the synthesizer's differs.
spec fn missed_patch(current: Patch?, journal: Journal) -> Patch? {
  chosen = journal.tone.patch else return none
  if current is some(has) and has.serves_as(chosen) { none } else { chosen }
}

// Where that patch needs a knob to be.
spec fn bank_level(knob: Knob, current: Patch?, journal: Journal) -> Level? {
  missed = missed_patch(current, journal) else return none
  if knob == 0 { missed.bank.coarse } else if knob == 32 { missed.bank.fine } else { none }
}

// Where a repair puts a knob, unless it leaves it alone.
spec fn repaired_knob(knob: Knob, current: Patch?, journal: Journal) -> Level? {
  if journal.turned.has(knob) { journal.knobs[knob] } else { bank_level(knob, current, journal) }
}

pub spec fn patch_after_repair(before: Selection, journal: Journal) -> Patch? {
  missed = missed_patch(before.patch, journal) else return before.patch
  coarse = missed.bank.coarse else before.bank.coarse
  fine = missed.bank.fine else before.bank.fine
  Patch { program: missed.program, bank: Bank { coarse, fine } }
}

pub spec fn selection_after_repair(before: Selection, journal: Journal) -> Selection {
  coarse = repaired_knob(0, before.patch, journal) else before.bank.coarse
  fine = repaired_knob(32, before.patch, journal) else before.bank.fine
  Selection { bank: Bank { coarse, fine }, patch: patch_after_repair(before, journal) }
}

pub spec fn level_after_repair(
  control: Control,
  before: Int?,
  current: Patch?,
  journal: Journal,
  gap: Gap,
) -> Int? {
  match control {
    :key(note) => if is_due(note, journal, gap) {
      127
    } else if has_ended(note, journal, gap) {
      0
    } else {
      before
    }
    :pedal(pedal) => journal.pedals[Int(pedal)]?.level else before
    :knob(knob) => repaired_knob(knob, current, journal) else before
    :bend => journal.tone.bend else before
    :pressure => journal.tone.pressure else before
    :program => journal.tone.patch?.program else before
  }
}
