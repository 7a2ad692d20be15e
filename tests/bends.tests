import notewire { Action, Receiver, Sender }
import ./rig { Rig, c, e }

test "a bend and a pressure arrive as they were played, however late" {
  var rig = Rig { receiver: Receiver(delay_limit: 10ms) }
  expect rig.receiver.bend(1) == 8192 and rig.receiver.pressure(1) == 0
  played: List<Action> = [:bend(0), :pressure(127), :knob(1, 5), :bend(16_383)]
  packet = rig.send(played)
  rig.now += each(0s, 1h)
  expect rig.receive(packet) == :in_order
  expect rig.sounds() == played
  expect rig.receiver.bend(1) == 16_383 and rig.receiver.pressure(1) == 127
}

test "a repair sets the bend and the pressure after the pedals, and before the notes" {
  var rig = Rig {}
  rig.lose([:pressure(9), :pressure(30), :bend(1), :bend(9000), :pedal(:soft, 5)])
  rig.now += 1h
  rig.lose([:press(c, 80)])
  expect rig.deliver([]) == [:pedal(:soft, 5), :bend(9000), :pressure(30), :press(c, 80)]
  rig.confirm()
  expect rig.journal_size() == 0
}

test "a bend or a pressure that came back to where it was is left alone" {
  var rig = Rig {}
  rig.lose([:bend(0), :pressure(30), :bend(8192), :pressure(0)])
  expect rig.deliver([]) == []
}

test "the least bend or pressure is kept alive, times out, and comes back with the whole state" {
  (down, at_rest) = each(
    (Action.bend(8191), Action.bend(8192)),
    (:bend(8193), :bend(8192)),
    (:pressure(1), :pressure(0)),
  )

  var rig = Rig {}
  _ = rig.deliver([down])
  rig.confirm()
  expect rig.sender.needs_keep_alive(rig.now + 100ms)
  rig.now = Moment.from_ms(1000)
  expect rig.check_timeout() == []
  rig.now = Moment.from_ms(1001)
  expect rig.check_timeout() == [at_rest]
  rig.confirm()
  expect rig.settle_and_confirm() == [down]

  _ = rig.deliver([at_rest])
  rig.now = Moment.from_ms(9000)
  expect rig.check_timeout() == []
  expect not rig.sender.needs_keep_alive(rig.now)
}

test "silence and a new session both end keys, pedals, bend and pressure, in that order" {
  var rig = Rig {}
  _ = rig.deliver([:pressure(30), :bend(0), :pedal(:soft, 5), :press(c, 80)])
  if each(false, true) {
    rig.sender = Sender(session: 2)
    _ = rig.deliver([])
  } else {
    rig.receiver.silence(edit rig.heard)
  }

  expect rig.sounds() == [:release(c), :pedal(:soft, 0), :bend(8192), :pressure(0)]
}

test "a packet that needs the whole state ends the bend that an old one left" {
  var rig = Rig {}
  bent = rig.send([:bend(0), :pressure(30)])
  _ = rig.deliver([:bend(8192)])
  rig.confirm()
  rig.receiver = Receiver()
  _ = rig.receive(bent)
  expect rig.receive(rig.send([:press(e, 80)])) == :needs_whole_state
  expect rig.sounds() == [:bend(8192), :pressure(0)]
  rig.confirm()
  expect rig.settle_and_confirm() == [:pressure(30), :press(e, 80)]
}
