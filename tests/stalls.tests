import notewire { Receiver, Sender }
import ./rig { Rig, c, e, g, hex, wanting_whole_state, written }

test "a packet that's past the delay limit starts no note, and plays its other events" {
  var rig = Rig { receiver: Receiver(delay_limit: 200ms) }
  in_time = rig.send([:press(c, 80)])
  rig.now = Moment.from_ms(200)
  _ = rig.receive(in_time)
  expect rig.sounds() == [:press(c, 80)]

  rig.now = Moment.from_ms(300)
  late = rig.send([:press(c, 80), :press(e, 80), :pedal(:sustain, 127), :knob(1, 5)])
  rig.now = Moment.from_ms(501)
  expect rig.receive(late) == :in_order
  expect rig.sounds() == [:release(c), :pedal(:sustain, 127), :knob(1, 5)]

  rig.now = Moment.from_ms(502)
  rig.lose([])
  rig.now = Moment.from_ms(503)
  expect rig.receive(rig.send([])) == :repaired
  expect rig.sounds() == []
}

test "there's no delay limit unless it's given" {
  var rig = Rig {}
  packet = rig.send([:press(c, 80)])
  rig.now += 5s
  _ = rig.receive(packet)
  expect rig.sounds() == [:press(c, 80)]
}

test "a late packet still repairs, by the limit for missed notes, and is confirmed" {
  var rig = Rig { receiver: Receiver(lateness_limit: 40ms, delay_limit: 10ms) }
  _ = rig.deliver([:press(g, 80)])
  rig.lose([:press(c, 80)])
  late = rig.send([:press(e, 80), :release(g)])
  rig.now += 11ms
  expect rig.receive(late) == :repaired
  expect rig.sounds() == [:press(c, 80), :release(g)]
  rig.confirm()
  expect not rig.sender.needs_heartbeat()

  rig.lose([])
  expect rig.deliver([]) == []
}

test "the whole state doesn't start the notes of a late packet that was dropped" {
  var rig = wanting_whole_state()
  rig.lose([:press(48, 80)])
  late = rig.send([:press(c, 80), :press(e, 80)])
  rig.now += 11ms
  expect rig.receive(late) == :needs_whole_state

  // These presses are new, so they count as missed, like the first.
  rig.lose([:press(e, 90)])
  expect rig.receive(rig.send([:press(g, 90)])) == :needs_whole_state
  rig.confirm()
  expect rig.deliver([]) == [:press(48, 80), :press(e, 90), :press(g, 90)]
}

type FirstPacket = lost | played | confirmed_elsewhere

test "a late packet has no bearing on the next session's packet of the same number" {
  var rig = wanting_whole_state()
  late = rig.send([:press(c, 80)])
  rig.now += 11ms
  expect rig.receive(late) == :needs_whole_state

  rig.sender = Sender(session: 2)
  match each(FirstPacket.all) {
    :lost => rig.lose([])
    :played => _ = rig.deliver([])
    :confirmed_elsewhere => {
      // That trims the journal, so this receiver drops the first packet that it gets.
      var other = Rig { sender: rig.sender }
      _ = other.deliver([])
      other.confirm()
      rig.sender = other.sender
    }
  }

  rig.lose([:press(c, 90)])
  heard = rig.deliver([])
  rig.confirm()
  expect heard + rig.settle_and_confirm() == [:press(c, 90)]
}

test "a stale packet that's past the delay limit ends no note, and doesn't put off the timeout" {
  var rig = Rig { receiver: Receiver(delay_limit: 10ms) }
  held_up = rig.send_midi(hex("90 3C 64"))
  rig.now = Moment.from_ms(20)
  expect rig.deliver_midi_and_confirm([]) == hex("90 3C 64")
  rig.now = Moment.from_ms(30)
  expect rig.receive(held_up) == :stale and rig.receiver.is_held(1, 60)
  rig.confirm()

  rig.now = Moment.from_ms(1020)
  expect rig.check_timeout() == []
  rig.now = Moment.from_ms(1021)
  _ = rig.check_timeout()
  expect written(rig.heard) == hex("80 3C 40")
}
