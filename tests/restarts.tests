import notewire { Sender }
import ./rig { Rig, c, e }

test "a keyboard that restarts in the middle of a note ends it" {
  var rig = Rig {}
  _ = rig.deliver([:press(c, 80), :pedal(:sustain, 127), :knob(7, 99)])
  rig.sender = Sender(session: 2)
  expect rig.sender.needs_heartbeat()
  for _ in 0..each(0, 3) { rig.lose([]) }
  expect rig.deliver([:press(e, 80)]) == [:release(c), :pedal(:sustain, 0), :press(e, 80)]
  expect rig.receiver.knob(7) == 99
}

test "a note that's missed just after a restart is repaired" {
  var rig = Rig {}
  for _ in 0..5 { _ = rig.deliver([:press(c, 80)]) }
  rig.sender = Sender(session: 2)
  rig.lose([:press(c, 90)])
  expect rig.deliver([]) == [:release(c), :press(c, 90)]
}

test "packets and confirmations from before a restart do nothing" {
  var rig = Rig {}
  _ = rig.deliver([:press(c, 80)])
  old_confirmation = rig.confirmation()
  old_packet = rig.send([:press(e, 80)])

  rig.sender = Sender(session: 2)
  rig.lose([:knob(1, 5)])
  rig.sender.confirm(old_confirmation)
  expect rig.deliver([]) == [:release(c), :knob(1, 5)]
  expect rig.receive(old_packet) == :earlier_session
  expect rig.sounds.is_empty()
}
