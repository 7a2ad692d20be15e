import notewire { LaterSession, NeverSent, Receiver, Sender }
import ./rig { Rig, c, e, hex, written }

test "a keyboard that restarts in the middle of a note ends it" {
  var rig = Rig {}
  _ = rig.deliver([:press(c, 80), :pedal(:sustain, 127), :knob(7, 99)])
  rig.sender = Sender(session: 2)
  expect rig.sender.needs_heartbeat()
  for _ in 0..each(0, 3) { rig.lose([]) }
  expect rig.deliver([:press(e, 80)]) == [:release(c), :pedal(:sustain, 0), :press(e, 80)]
  expect rig.receiver.knob(1, 7) == 99
}

test "a note that's missed just after a restart is repaired" {
  var rig = Rig {}
  for _ in 0..5 { _ = rig.deliver([:press(c, 80)]) }
  rig.sender = Sender(session: 2)
  rig.lose([:press(c, 90)])
  expect rig.deliver([]) == [:release(c), :press(c, 90)]
}

test "packets and confirmations from before a restart do nothing" {
  var rig = Rig {}
  _ = rig.deliver([:press(c, 80)])
  old_confirmation = rig.confirmation()
  old_packet = rig.send([:press(e, 80)])

  rig.sender = Sender(session: 2)
  rig.lose([:knob(1, 5)])
  rig.sender.confirm(old_confirmation)
  expect rig.deliver([]) == [:release(c), :knob(1, 5)]
  expect rig.receive(old_packet) == :earlier_session
  expect rig.sounds().is_empty()
}

test "a keyboard that has been replaced refuses its successor's confirmations, and is unchanged" {
  var rig = Rig {}, successor = Rig { sender: Sender(session: 2) }
  _ = rig.deliver([:press(c, 80)])
  _ = successor.deliver([])
  asks_for_whole_state = each(false, true)
  if asks_for_whole_state { successor.receiver.silence(edit successor.heard) }
  expect rig.sender.confirm(successor.confirmation()) fails LaterSession { session: 2 }
  expect rig.journal_size() > 0 and rig.sender.needs_heartbeat()

  rig.confirm()
  expect rig.sender.confirm(successor.confirmation()) fails LaterSession { session: 2 }
  expect rig.journal_size() == 0 and not rig.sender.needs_heartbeat()
}

test "a receiver that joins late asks for what has left the journal" {
  var rig = Rig {}
  _ = rig.deliver([:press(c, 80), :pedal(:sustain, 127), :knob(7, 99)])
  rig.confirm()
  rig.now += 1s

  rig.receiver = Receiver()
  expect rig.receive(rig.send([:press(e, 80)])) == :needs_whole_state
  expect rig.sounds().is_empty()
  rig.confirm()
  expect rig.deliver([]) == [:knob(7, 99), :pedal(:sustain, 127), :press(e, 80)]
  rig.confirm()
  expect rig.journal_size() == 0 and not rig.sender.needs_heartbeat()
}

test "a request for the whole state outlasts a confirmation that it overtook" {
  var rig = Rig {}
  _ = rig.deliver([:knob(7, 99)])
  overtaken = rig.confirmation()
  rig.receiver = Receiver()
  rig.confirm()
  rig.sender.confirm(overtaken)

  for _ in 0..2 {
    expect rig.sender.needs_heartbeat()
    _ = rig.deliver([])
    rig.confirm()
  }

  expect rig.receiver.knob(1, 7) == 99 and not rig.sender.needs_heartbeat()
}

test "a silenced receiver gets its pedals back, and still ignores duplicates" {
  var rig = Rig {}
  packet = rig.send([:press(c, 80), :pedal(:sustain, 127), :knob(7, 99)])
  _ = rig.receive(packet)
  rig.confirm()

  rig.receiver.silence(edit rig.heard)
  expect rig.sounds() == [:release(c), :pedal(:sustain, 0)]
  expect rig.receive(packet) == :stale
  rig.confirm()
  expect rig.deliver([]) == [:pedal(:sustain, 127)]
}

// Returns a rig whose receiver has restarted and then played a very late copy of a press, though
// the release had been confirmed. Its request for the whole state was lost.
fn with_old_press_played(keyboard_restarts: Bool) -> Rig {
  var rig = Rig {}
  press = rig.send([:press(c, 80), :pedal(:sustain, 127)])
  _ = rig.receive(press)
  if keyboard_restarts { rig.sender = Sender(session: 2) }
  _ = rig.deliver([:release(c), :pedal(:sustain, 0)])
  rig.confirm()
  expect not rig.sender.needs_heartbeat()

  rig.receiver = Receiver()
  rig.now += 5s
  _ = rig.receive(press)
  expect rig.receiver.is_held(1, c)
  rig
}

test "a note that an old packet starts in a restarted receiver is ended" {
  var rig = with_old_press_played(keyboard_restarts: each(false, true))
  rig.confirm()
  expect rig.settle_and_confirm() == [:release(c), :pedal(:sustain, 0)]
}

test "a late confirmation doesn't leave an old packet's note held in a restarted receiver" {
  var rig = with_old_press_played(keyboard_restarts: false), before = Rig {}
  for _ in 0..2 { _ = before.deliver([]) }
  rig.confirm()
  rig.sender.confirm(before.confirmation())
  expect rig.settle_and_confirm() == [:release(c), :pedal(:sustain, 0)]
}

test "a newer packet ends an old packet's note in a restarted receiver, with no confirmation" {
  var rig = with_old_press_played(keyboard_restarts: each(false, true))
  expect rig.receive(rig.send([:release(c)])) == :needs_whole_state
  expect rig.sounds() == [:release(c), :pedal(:sustain, 0)]

  rig.confirm()
  expect rig.settle_and_confirm() == []
}

test "a packet that was dropped still outdates its duplicates, and the packets that it overtook" {
  var rig = Rig {}
  _ = rig.deliver([])
  overtaken = rig.send([:press(c, 80)])
  rig.confirm()
  if each(false, true) { rig.receiver = Receiver() } else { rig.receiver.silence(edit rig.heard) }
  dropped = rig.send([:release(c), :press(e, 80)])
  expect rig.receive(dropped) == :needs_whole_state

  rig.now += 5s
  for packet in [overtaken, dropped] {
    outcome = rig.receive(packet)
    expect rig.sounds() == [] and outcome == :stale
  }

  rig.confirm()
  expect rig.settle_and_confirm() == []
}

test "a spare keyboard with a lower number is told which session is ahead of it" {
  var rig = Rig { sender: Sender(session: 9) }
  _ = rig.deliver([:press(c, 80)])
  rig.sender = Sender(session: 3)
  expect rig.receive(rig.send([:press(62, 80)])) == :earlier_session
  expect rig.confirm() fails LaterSession { session: 9 }

  var silenced = copy rig
  silenced.receiver.silence(edit silenced.heard)
  expect silenced.confirm() fails LaterSession { session: 9 }

  rig.sender = Sender(session: 10)
  expect rig.deliver([:press(62, 80)]) == [:release(c), :press(62, 80)]
}

test "a keyboard that reuses its session number may be told, and is heard with the next one" {
  var rig = Rig {}
  _ = rig.deliver([:press(c, 80)])
  _ = rig.deliver([])
  rig.sender = Sender(session: 1)
  expect rig.receive(rig.send([:press(e, 80)])) == :stale
  expect rig.confirm() fails NeverSent { sequence: 2 }

  rig.sender = Sender(session: 2)
  expect rig.deliver([:press(e, 80)]) == [:release(c), :press(e, 80)]
}

test "an earlier session is still ignored after a timeout, and after a full reset" {
  var rig = Rig { sender: Sender(session: 9) }
  _ = rig.deliver_midi_and_confirm(hex("90 3C 64"))
  rig.now = Moment.from_ms(1001)
  _ = rig.check_timeout()
  expect written(rig.heard) == hex("80 3C 40")

  rig.sender = Sender(session: 3)
  for is_reset in [false, true] {
    if is_reset { rig.receiver.full_reset(edit rig.heard) }
    expect rig.receive(rig.send_midi(hex("90 3E 64"))) == :earlier_session and rig.heard == []
    expect rig.confirm() fails LaterSession { session: 9 }
  }
}
