import notewire { Pedal, Receiver, Sender }
import ./rig { Rig, c, e, hex, written }

test "a keyboard that dies in the middle of a chord is silenced, and can come back" {
  var rig = Rig {}
  _ = rig.deliver([:pedal(:sustain, 127), :press(c, 80), :knob(7, 90)])
  rig.confirm()
  expect not rig.sender.needs_heartbeat()
  expect not rig.sender.needs_keep_alive(Moment.from_ms(99))
  expect rig.sender.needs_keep_alive(Moment.from_ms(100))

  rig.now = Moment.from_ms(1000)
  expect rig.check_timeout() == []
  rig.now = Moment.from_ms(1001)
  expect rig.check_timeout() == [:release(c), :pedal(:sustain, 0)]
  expect rig.receiver.knob(1, 7) == 90
  rig.now = Moment.from_ms(1002)
  expect rig.check_timeout() == []

  rig.confirm()
  rig.now = Moment.from_ms(1500)
  expect rig.receive(rig.send([])) == :repaired
  expect rig.sounds() == [:pedal(:sustain, 127)] and not rig.receiver.is_held(1, c)
}

test "one keep-alive in five holds a note, and a rest needs none" {
  var rig = Rig {}, keep_alives = 0
  _ = rig.deliver([:press(c, 80)])
  for ms in 10..=60_000 by 10 {
    rig.now = Moment.from_ms(ms)
    expect rig.check_timeout() == []
    if not rig.sender.needs_keep_alive(rig.now) { continue }
    keep_alives += 1
    if keep_alives % 5 == 0 { expect rig.deliver([]) == [] } else { rig.lose([]) }
  }

  expect keep_alives == 600
  expect rig.deliver([:release(c)]) == [:release(c)]
  rig.confirm()

  rig.now = Moment.from_ms(120_000)
  expect rig.check_timeout() == []
  expect not rig.sender.needs_keep_alive(rig.now)
  expect rig.receive(rig.send([:press(62, 80)])) == :in_order
  expect rig.sounds() == [:press(62, 80)]
}

test "a duplicate, a damaged packet and an earlier session's don't put off the timeout" {
  var rig = Rig {}, earlier = Rig { sender: Sender(session: 0) }
  packet = rig.send([:press(c, 80)])
  _ = rig.receive(packet)
  rig.now = Moment.from_ms(900)
  expect rig.receive(packet) == :stale
  rig.now = Moment.from_ms(950)
  expect rig.receive(rig.send([])[1..]) fails :bad_checksum
  expect rig.receive(earlier.send([])) == :earlier_session
  rig.now = Moment.from_ms(1001)
  expect rig.check_timeout() == [:release(c)]
}

test "a pedal that's barely pressed is kept alive, and times out when the caller says" {
  pedal = each(Pedal.all)
  var rig = Rig { receiver: Receiver(timeout: 250ms) }
  _ = rig.deliver([:pedal(pedal, 1)])
  expect rig.sender.needs_keep_alive(rig.now + 100ms)
  rig.now = Moment.from_ms(250)
  expect rig.check_timeout() == []
  rig.now = Moment.from_ms(251)
  expect rig.check_timeout() == [:pedal(pedal, 0)]
}

test "the timeout goes by the receiver's clock, whatever the sender's says" {
  var rig = Rig { now: Moment.epoch() + each(-1h, 1h) }
  packet = rig.send([:press(c, 80)])
  rig.now = Moment.epoch()
  _ = rig.receive(packet)
  rig.now = Moment.from_ms(1000)
  expect rig.check_timeout() == []
  rig.now = Moment.from_ms(1001)
  expect rig.check_timeout() == [:release(c)]
}

test "when the clock is set back, a keep-alive is due at once, and the timeout counts from it" {
  var rig = Rig { now: Moment.from_ms(100_000) }
  _ = rig.deliver([:press(e, 80)])
  expect not rig.sender.needs_keep_alive(rig.now)
  expect rig.sender.needs_keep_alive(rig.now - 1us)

  rig.now = Moment.from_ms(40_000)
  expect rig.check_timeout() == []
  expect rig.deliver([]) == []
  expect not rig.sender.needs_keep_alive(rig.now)
  rig.now = Moment.from_ms(41_000)
  expect rig.check_timeout() == []
  rig.now = Moment.from_ms(41_001)
  expect rig.check_timeout() == [:release(e)]
}

test "after a timeout, nothing is heard until a confirmation gets back" {
  var rig = Rig {}
  _ = rig.deliver_midi_and_confirm(hex("90 3C 64"))
  rig.now = Moment.from_ms(1001)
  _ = rig.check_timeout()
  expect written(rig.heard) == hex("80 3C 40")

  for (ms, press) in [(1010, "90 3E 64"), (1100, "90 40 64")] {
    rig.now = Moment.from_ms(ms)
    expect rig.receive(rig.send_midi(hex(press))) == :needs_whole_state and rig.heard == []
  }

  rig.confirm()
  rig.now = Moment.from_ms(1105)
  expect rig.deliver_midi([]) == hex("90 40 64")
}
