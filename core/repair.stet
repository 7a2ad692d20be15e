// The smallest correction that brings a receiver up to date after a gap.

import ./bitmap { Bitmap }
import ./events { Event, Knob, Note, Pedal, is_down }
import ./journal { Journal }
import ./packet { Sequence }
import ./panel { Panel, starts_no_note, tells_all }
import ./score { Control }
import ./tone { Tone }

pub data Gap {
  // The last packet that was played before it.
  last_seen: Sequence,
  // The packet that ends it presses or releases these keys itself.
  superseded: Bitmap,
  // For each key, the last dropped packet that played it and was past the delay limit, or 0.
  skipped_in: [Sequence; 128],
  // When the packet that ends it was sent. A press with a later date came before the clock was set
  // back, so it could be any age.
  sent_at: Moment,
  // Lateness is measured up to here.
  now: Moment,
  lateness_limit: Duration,
}

// The order matters. Keys and pedals all come up before any pedal goes down, so that it can't catch
// a note that had already ended. Notes start last, so that they have the right controls.
pub fn repair(edit panel: Panel, journal: Journal, gap: Gap, edit sounds: List<Event>) {
  claim every note: Note {
    panel.held.has(note)
      == ((old panel).held.has(note) and not has_ended(note, journal, gap)
        or is_due(note, journal, gap))
  }

  claim every knob: Knob {
    panel.knob(knob)
      == if journal.turned.has(knob) { some(journal.knobs[knob]) } else { (old panel).knob(knob) }
  }

  claim every pedal: Pedal {
    panel.pedal(pedal) == (journal.pedals[Int(pedal)]?.level else (old panel).pedal(pedal))
  }

  claim panel.bend == (journal.tone.bend else old panel.bend)
  claim panel.pressure == (journal.tone.pressure else old panel.pressure)

  claim every event in sounds {
    if event is :press(note, velocity) {
      (old sounds).has(event)
        or is_due(note, journal, gap) and velocity == journal.strikes[note].velocity
    }
  }

  claim tells_all(old panel, old sounds, panel, sounds)

  release_keys(edit panel, journal, gap, edit sounds)
  turn_knobs(edit panel, journal, edit sounds)
  move_pedals(edit panel, journal, gap, edit sounds)
  set_bend_and_pressure(edit panel, journal.tone, edit sounds)
  start_notes(edit panel, journal, gap, edit sounds)
}

// A key that was pressed again in the gap has to be released too, since its old note has ended
// whether or not the new one is in time.
fn release_keys(edit panel: Panel, journal: Journal, gap: Gap, edit sounds: List<Event>) {
  claim every note: Note {
    panel.held.has(note) == ((old panel).held.has(note) and not has_ended(note, journal, gap))
  }

  claim panel.knobs == old panel.knobs and panel.pedals == old panel.pedals
  claim panel.bend == old panel.bend and panel.pressure == old panel.pressure
  claim starts_no_note(old sounds, sounds)
  claim tells_all(old panel, old sounds, panel, sounds)

  for note in copy panel.held {
    invariant every other: Note {
      if _rest.has(other) {
        (old panel).held.has(other) and panel.held.has(other)
      } else {
        panel.held.has(other)
          == ((old panel).held.has(other) and not has_ended(other, journal, gap))
      }
    }

    was_struck_again = journal.pressed.has(note) and journal.strikes[note].packet > gap.last_seen
    if journal.released.has(note) or was_struck_again { panel.play(:release(note), edit sounds) }
  }
}

fn turn_knobs(edit panel: Panel, journal: Journal, edit sounds: List<Event>) {
  claim every knob: Knob {
    panel.knob(knob)
      == if journal.turned.has(knob) { some(journal.knobs[knob]) } else { (old panel).knob(knob) }
  }

  claim panel.held == old panel.held and panel.pedals == old panel.pedals
  claim panel.bend == old panel.bend and panel.pressure == old panel.pressure
  claim starts_no_note(old sounds, sounds)
  claim tells_all(old panel, old sounds, panel, sounds)

  for knob in copy journal.turned {
    invariant every other: Knob {
      (if _rest.has(other) { journal.turned.has(other) })
        and panel.knob(other)
          == if journal.turned.has(other) and not _rest.has(other) {
            some(journal.knobs[other])
          } else {
            (old panel).knob(other)
          }
    }

    level = journal.knobs[knob]
    if panel.knob(knob) != level { panel.play(:knob(knob, level), edit sounds) }
  }
}

fn move_pedals(edit panel: Panel, journal: Journal, gap: Gap, edit sounds: List<Event>) {
  claim every pedal: Pedal {
    panel.pedal(pedal) == (journal.pedals[Int(pedal)]?.level else (old panel).pedal(pedal))
  }

  claim panel.held == old panel.held and panel.knobs == old panel.knobs
  claim panel.bend == old panel.bend and panel.pressure == old panel.pressure
  claim starts_no_note(old sounds, sounds)
  claim tells_all(old panel, old sounds, panel, sounds)

  for pedal in Pedal.all {
    move = journal.pedals[Int(pedal)] else continue
    missed_a_lift = move.lifted_in is some(lifted_in) and lifted_in > gap.last_seen
    if missed_a_lift and is_down(panel.pedal(pedal)) {
      panel.play(:pedal(pedal, if is_down(move.level) { 0 } else { move.level }), edit sounds)
    }
  }

  for pedal in Pedal.all {
    move = journal.pedals[Int(pedal)] else continue
    if panel.pedal(pedal) != move.level { panel.play(:pedal(pedal, move.level), edit sounds) }
  }
}

fn set_bend_and_pressure(edit panel: Panel, tone: Tone, edit sounds: List<Event>) {
  claim panel.bend == (tone.bend else old panel.bend)
  claim panel.pressure == (tone.pressure else old panel.pressure)
  claim starts_no_note(old sounds, sounds)
  claim tells_all(old panel, old sounds, panel, sounds)

  if tone.bend is some(bend) and panel.bend != bend { panel.play(:bend(bend), edit sounds) }
  if tone.pressure is some(level) and panel.pressure != level {
    panel.play(:pressure(level), edit sounds)
  }
}

fn start_notes(edit panel: Panel, journal: Journal, gap: Gap, edit sounds: List<Event>) {
  claim every note: Note {
    panel.held.has(note) == ((old panel).held.has(note) or is_due(note, journal, gap))
  }

  claim every event in sounds {
    if event is :press(note, velocity) {
      (old sounds).has(event)
        or is_due(note, journal, gap) and velocity == journal.strikes[note].velocity
    }
  }

  claim tells_all(old panel, old sounds, panel, sounds)

  claim panel.knobs == old panel.knobs and panel.pedals == old panel.pedals
  claim panel.bend == old panel.bend and panel.pressure == old panel.pressure

  for note in copy journal.pressed {
    invariant every other: Note {
      if _rest.has(other) { journal.pressed.has(other) }
    }

    invariant every other: Note {
      panel.held.has(other)
        == ((old panel).held.has(other) or is_due(other, journal, gap) and not _rest.has(other))
    }

    strike = journal.strikes[note]
    was_missed = strike.packet > gap.last_seen and strike.packet > gap.skipped_in[note]
    is_in_time = strike.at <= gap.sent_at and gap.now - strike.at <= gap.lateness_limit
    if was_missed and is_in_time and not gap.superseded.has(note) {
      panel.play(:press(note, strike.velocity), edit sounds)
    }
  }
}

spec fn was_pressed_in(gap: Gap, note: Note, journal: Journal) -> Bool {
  journal.pressed.has(note) and journal.strikes[note].packet > gap.last_seen
}

// Whether the note that a key was playing before the gap is over.
pub spec fn has_ended(note: Note, journal: Journal, gap: Gap) -> Bool {
  journal.released.has(note) or was_pressed_in(gap, note, journal)
}

// Whether a missed note should be started.
pub spec fn is_due(note: Note, journal: Journal, gap: Gap) -> Bool {
  was_pressed_in(gap, note, journal)
    and journal.strikes[note].packet > gap.skipped_in[note]
    and not gap.superseded.has(note)
    and journal.strikes[note].at <= gap.sent_at
    and gap.now.micros() - journal.strikes[note].at.micros() <= gap.lateness_limit.micros()
}

pub spec fn level_after_repair(control: Control, before: Int?, journal: Journal, gap: Gap) -> Int? {
  match control {
    :key(note) => if is_due(note, journal, gap) {
      127
    } else if has_ended(note, journal, gap) {
      0
    } else {
      before
    }
    :pedal(pedal) => journal.pedals[Int(pedal)]?.level else before
    :knob(knob) => if journal.turned.has(knob) { journal.knobs[knob] } else { before }
    :bend => if journal.tone.bend is some(bend) { bend } else { before }
    :pressure => if journal.tone.pressure is some(level) { level } else { before }
  }
}
