// The smallest correction that brings a receiver up to date after a gap.

import ./bitmap { Bitmap }
import ./events { Event, Pedal, is_down }
import ./journal { Journal }
import ./packet { Sequence }
import ./panel { Panel }

pub data Gap {
  // The last packet that was processed before it.
  last_seen: Sequence,
  // The packet that ends it presses or releases these keys itself.
  superseded: Bitmap,
  // Lateness is measured up to here.
  now: Moment,
  lateness_limit: Duration,
}

// The order matters. Keys and pedals all come up before any pedal goes down, so that it can't catch
// a note that had already ended. Notes start last, so that they have the right knobs and pedals.
pub fn repair(edit panel: Panel, journal: Journal, gap: Gap, edit sounds: List<Event>) {
  release_keys(edit panel, journal, gap, edit sounds)
  turn_knobs(edit panel, journal, edit sounds)
  for pedal in Pedal.all { lift_pedal(edit panel, pedal, journal, gap, edit sounds) }
  for pedal in Pedal.all { set_pedal(edit panel, pedal, journal, edit sounds) }
  start_notes(edit panel, journal, gap, edit sounds)
}

// A key that was pressed again in the gap has to be released too, since its old note has ended
// whether or not the new one is in time.
fn release_keys(edit panel: Panel, journal: Journal, gap: Gap, edit sounds: List<Event>) {
  for note in copy panel.held {
    was_struck_again = journal.pressed.has(note) and journal.strikes[note].packet > gap.last_seen
    if journal.released.has(note) or was_struck_again { panel.play(:release(note), edit sounds) }
  }
}

fn turn_knobs(edit panel: Panel, journal: Journal, edit sounds: List<Event>) {
  for knob in copy journal.turned {
    level = journal.knobs[knob]
    if panel.knob(knob) != level { panel.play(:knob(knob, level), edit sounds) }
  }
}

fn lift_pedal(
  edit panel: Panel,
  pedal: Pedal,
  journal: Journal,
  gap: Gap,
  edit sounds: List<Event>,
) {
  move = journal.pedals[Int(pedal)] else return
  missed_a_lift = move.lifted_in is some(lifted_in) and lifted_in > gap.last_seen
  if missed_a_lift and is_down(panel.pedal(pedal)) {
    panel.play(:pedal(pedal, if is_down(move.level) { 0 } else { move.level }), edit sounds)
  }
}

fn set_pedal(edit panel: Panel, pedal: Pedal, journal: Journal, edit sounds: List<Event>) {
  move = journal.pedals[Int(pedal)] else return
  if panel.pedal(pedal) != move.level { panel.play(:pedal(pedal, move.level), edit sounds) }
}

fn start_notes(edit panel: Panel, journal: Journal, gap: Gap, edit sounds: List<Event>) {
  for note in copy journal.pressed {
    strike = journal.strikes[note]
    was_missed = strike.packet > gap.last_seen
    is_in_time = gap.now - strike.at <= gap.lateness_limit
    if was_missed and is_in_time and not gap.superseded.has(note) {
      panel.play(:press(note, strike.velocity), edit sounds)
    }
  }
}
