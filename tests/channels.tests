import notewire { Action, Event, Receiver, Sender }
import ./rig { Rig, c, e, on, wanting_whole_state }

test "events keep their order across channels, and a repair goes from the lowest" {
  var rig = Rig {}
  played = [Event(2, :press(c, 100)), Event(1, :press(c, 100)), Event(2, :pedal(:sustain, 127))]
  expect rig.deliver_events(played) == played
  rig.now = Moment.from_ms(10)
  rig.lose_events([Event(16, :press(36, 100)), Event(2, :release(c)), Event(1, :bend(0))])

  (ms, count) = each((50, 3), (51, 2))
  rig.now = Moment.from_ms(ms)
  repair = [Event(1, :bend(0)), Event(2, :release(c)), Event(16, :press(36, 100))]
  expect rig.deliver_events([]) == repair[..count]
  expect rig.receiver.is_held(1, c) and not rig.receiver.is_held(2, c)
}

test "nothing stays bent on any channel, and the programs stay" {
  var rig = Rig {}
  _ = rig.deliver_events([Event(3, :bend(12_000)), Event(3, :program(7)), Event(2, :pressure(40))])
  rig.confirm()
  expect rig.sender.needs_keep_alive(Moment.from_ms(100))
  at_rest: List<Event> = [Event(2, :pressure(0)), Event(3, :bend(8192))]
  rig.now = Moment.from_ms(1001)
  rig.receiver.check_timeout(rig.now, edit rig.heard)
  expect rig.heard == at_rest

  rig.confirm()
  rig.now = Moment.from_ms(1500)
  expect rig.deliver_events([]) == [Event(2, :pressure(40)), Event(3, :bend(12_000))]

  rig.sender = Sender(session: 2)
  press = on(1, [:press(62, 100)])
  expect rig.deliver_events(press) == at_rest + press
  expect rig.receiver.program(3) == 7
}

// One of each, in the order of a repair.
const everything: List<Action> = [
  :program(5),
  :knob(7, 90),
  :pedal(:soft, 1),
  :bend(0),
  :pressure(30),
  :press(c, 80),
]

test "each channel has its own keys and controls" {
  channel = u8(each(1..17))
  var rig = Rig {}
  played = on(channel, everything)
  packet = rig.send_events(played)
  is_lost = each(false, true)
  _ = rig.receive(if is_lost { rig.send([]) } else { packet })
  expect rig.heard == played

  receiver = rig.receiver
  for number in 1..=16 {
    other = u8(number)
    is_played = other == channel
    expect receiver.is_held(other, c) == is_played
    expect receiver.pedal(other, :soft) == if is_played { 1 } else { 0 }
    expect receiver.knob(other, 7) == if is_played { 90 } else { none }
    expect receiver.bend(other) == if is_played { 0 } else { 8192 }
    expect receiver.pressure(other) == if is_played { 30 } else { 0 }
    expect receiver.program(other) == if is_played { 5 } else { none }
  }

  rig.confirm()
  expect rig.journal_size() == 0
}

test "a new session puts each channel at rest in turn, before it repairs any" {
  var rig = Rig {}
  _ = rig.deliver_events(on(16, everything) + on(2, everything))
  rig.sender = Sender(session: 2)
  rig.lose([:press(e, 80)])
  rest: List<Action> = [:release(c), :pedal(:soft, 0), :bend(8192), :pressure(0)]
  expect rig.deliver_events([]) == on(2, rest) + on(16, rest) + on(1, [:press(e, 80)])
}

test "a channel that's first played after a confirmation comes back with the whole state" {
  var rig = Rig {}
  for channel in [u8(1), 9, 4] {
    _ = rig.deliver_events(on(channel, everything))
    rig.confirm()
  }

  rig.receiver = Receiver()
  rig.confirm()
  expect rig.deliver_events([]) == on(1, everything) + on(4, everything) + on(9, everything)
}

test "a packet's own release doesn't call off the same missed key on another channel" {
  var rig = Rig {}
  rig.lose_events([Event(1, :press(c, 80)), Event(2, :press(c, 80))])
  expect rig.deliver_events(on(1, [:release(c)])) == on(2, [:press(c, 80)])
}

test "a late press that was dropped doesn't call off the same missed key on another channel" {
  var rig = wanting_whole_state()
  rig.lose([:press(c, 80)])
  late = rig.send_events(on(2, [:press(c, 80)]))
  rig.now += 11ms
  expect rig.receive(late) == :needs_whole_state
  rig.confirm()
  expect rig.deliver_events([]) == on(1, [:press(c, 80)])
}
