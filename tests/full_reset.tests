import notewire { Action, Event, Receiver }
import ./rig { Rig, hex, on, written }

test "a receiver that restarts without its synthesizer leaves nothing stuck" {
  var rig = Rig {}
  _ = rig.deliver_midi_and_confirm(hex("90 3C 64 B0 40 7F E0 00 60"))
  rig.now = Moment.from_ms(100)
  rig.receiver = Receiver()
  rig.receiver.full_reset(edit rig.heard)

  var told = written(rig.heard)
  rig.confirm()
  rig.lose([:release(60), :pedal(:sustain, 0), :bend(8192)])
  told += rig.deliver_midi_and_confirm([])
  expect told.contains(hex(each("80 3C 40", "B0 40 00", "E0 00 40")))
}

fn every_rest() -> List<Event> {
  keys = List.filled_by(128, note => Action.release(u8(note)))
  controls: List<Action> = [
    :pedal(:sustain, 0),
    :pedal(:sostenuto, 0),
    :pedal(:soft, 0),
    :bend(8192),
    :pressure(0),
  ]
  List.filled_by(16, i => u8(i + 1)).flat_map(channel => on(channel, keys + controls))
}

test "a new receiver's full reset lets go of everything, and then the controls come back" {
  var rig = Rig {}
  _ = rig.deliver_midi_and_confirm(hex("90 3C 64 B0 40 7F E0 00 60"))
  rig.now = Moment.from_ms(100)
  rig.receiver = Receiver()
  rig.receiver.full_reset(edit rig.heard)
  expect rig.heard == every_rest()

  bytes = written(rig.heard)
  expect rig.heard.size == 2128 and bytes.size == 6368
  expect bytes.starts_with(hex("80 00 40 80 01 40"))
  expect bytes.ends_with(hex("8F 7F 40 BF 40 00 BF 42 00 BF 43 00 EF 00 40 DF 00"))

  rig.confirm()
  rig.now = Moment.from_ms(105)
  expect rig.deliver_midi_and_confirm([]) == hex("B0 40 7F E0 00 60")
}

test "a full reset is the same whatever is down, and leaves the knobs" {
  var rig = Rig {}
  _ = rig.deliver_midi_and_confirm(hex("90 3C 64 B0 07 5A"))
  rig.receiver.full_reset(edit rig.heard)
  expect rig.heard == every_rest()
  expect not rig.receiver.is_held(1, 60) and rig.receiver.knob(1, 7) == 90

  // Asking for the whole state puts the key and the knob back in the journal.
  expect rig.journal_size() == 0
  rig.confirm()
  expect rig.journal_size() > 0 and rig.sender.needs_heartbeat()
  expect rig.settle_and_confirm() == []
}

test "a full reset leaves a receiver just as silence does" (
  before: List<Event>,
  after: List<Event>,
) {
  var reset = Rig {}
  first = reset.send_events(before)
  _ = reset.receive(first)
  reset.confirm()
  var silenced = copy reset
  silenced.receiver.silence(edit silenced.heard)
  reset.receiver.full_reset(edit reset.heard)
  expect reset.heard == every_rest()

  expect reset.confirmation() == silenced.confirmation()
  expect reset.receive(first) == :stale
  for played in [after, []] {
    expect reset.deliver_events(played) == silenced.deliver_events(played)
    reset.confirm()
    silenced.confirm()
  }
}
