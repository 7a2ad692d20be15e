// What happens on a link that drops large packets, as README.md describes it.

import notewire { Action, Event, Receiver, Sender }
import ./rig { Rig, c, on }

const largest = 1400

// Runs both ends for two seconds, and returns what the synthesizer is told.
fn run(edit rig: Rig, first: [Event]) -> List<Event> {
  var heard = List<Event>()
  for tick in 0..400 {
    rig.now += 5ms
    heard.append(rig.tick_and_confirm(if tick == 0 { first } else { [] }, largest))
  }

  heard
}

fn every_knob(channel: u8) -> List<Event> {
  on(channel, List.filled_by(128, i => Action.knob(u8(i), 1)))
}

test "a packet that's only too large for its own events is repaired like any loss" {
  var rig = Rig {}
  sweep = on(1, List.filled_by(1000, i => Action.bend(u16(i))))
  expect run(edit rig, sweep) == on(1, [:bend(999)])
}

test "a journal that's too large stops everything until a new session, and nothing drones" {
  var rig = Rig {}
  expect run(edit rig, on(1, [:press(c, 80)])) == on(1, [:press(c, 80)])
  knobs = List.filled_by(16, i => every_knob(u8(i + 1))).flat_map(events => events)
  expect run(edit rig, knobs) == on(1, [:release(c)])
  expect run(edit rig, on(1, [:press(62, 80)])) == [] and rig.sender.needs_heartbeat()

  rig.sender = Sender(session: 2)
  expect run(edit rig, on(1, [:press(64, 80)])) == on(1, [:press(64, 80)])
}

test "a whole state that's too large stops everything, though nothing was lost" {
  var rig = Rig {}
  for i in 1..=16 { expect run(edit rig, every_knob(u8(i))) == every_knob(u8(i)) }
  rig.receiver = Receiver()
  expect run(edit rig, on(1, [:press(c, 80)])) == [] and rig.sender.needs_heartbeat()
}
