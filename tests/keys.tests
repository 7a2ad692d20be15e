import notewire { Receiver }
import ./rig { Rig, c, e, g }

test "a lost release is made up by the next packet, however late that is" {
  var rig = Rig {}
  _ = rig.deliver([:press(c, 80), :press(e, 80)])
  rig.lose([:release(c)])
  rig.now += each(0s, 1000h)
  expect rig.receive(rig.send([:press(g, 70)])) == :repaired
  expect rig.sounds() == [:release(c), :press(g, 70)]
}

test "a missed note is started up to its limit, and not after" {
  var rig = Rig { receiver: Receiver(lateness_limit: 25ms) }
  rig.lose([:press(c, 80)])
  rig.now += 1us
  rig.lose([:press(e, 90)])
  rig.now += 25ms
  expect rig.deliver([]) == [:press(e, 90)]
}

test "time on the link counts toward lateness" {
  var rig = Rig {}
  rig.lose([:press(c, 80)])
  packet = rig.send([:press(e, 90)])
  rig.now += 41ms
  expect rig.receive(packet) == :repaired
  expect rig.sounds() == [:press(e, 90)]
}

test "a receiver whose clock is slow doesn't start a note that was late when it was sent" {
  var rig = Rig {}
  rig.lose([:press(c, 80)])
  rig.now += 41ms
  packet = rig.send([])
  rig.now -= 1h
  expect rig.receive(packet) == :repaired
  expect rig.sounds().is_empty()
}

test "lateness is exact between the ends of time" {
  first = Moment.checked_from_micros(-(1 << 59)) else panic("it's in range")
  last = Moment.checked_from_micros(1 << 59) else panic("it's in range")
  var rig = Rig { now: first, receiver: Receiver(last - first - 1us) }
  rig.lose([:press(c, 80)])
  rig.now += 1us
  rig.lose([:press(e, 80)])
  rig.now = last
  expect rig.deliver([]) == [:press(e, 80)]
}

test "a skipped note stays silent through later gaps, and needs no release" {
  var rig = Rig {}
  rig.lose([:press(c, 80)])
  rig.now += 41ms
  expect rig.deliver([]) == []
  rig.lose([])
  expect rig.deliver([]) == []
  expect rig.deliver([:release(c)]) == []
}

test "a note that was heard isn't started again by a gap" {
  var rig = Rig {}
  _ = rig.deliver([:press(c, 80)])
  rig.lose([:press(e, 80)])
  expect rig.deliver([]) == [:press(e, 80)]
  rig.lose([])
  expect rig.deliver([]) == []
}

test "a key that was struck again in the gap ends its old note" {
  var rig = Rig {}
  _ = rig.deliver([:press(c, 80), :press(e, 80)])
  rig.lose([:release(c), :press(c, 80)])
  rig.now += 41ms
  rig.lose([:release(e), :press(e, 80)])
  expect rig.deliver([]) == [:release(c), :release(e), :press(e, 80)]
}

test "a missed note that's already over isn't played" {
  var rig = Rig {}
  rig.lose([:press(c, 80), :press(e, 80), :press(g, 80)])
  rig.lose([:release(c)])
  expect rig.deliver([:release(e), :press(g, 99)]) == [:press(g, 99)]
}

test "the lateness limit is 40 ms unless it's given" {
  var rig = Rig {}
  rig.lose([:press(c, 80)])
  rig.now += 1us
  rig.lose([:press(e, 90)])
  rig.now += 40ms
  expect rig.deliver([]) == [:press(e, 90)]
}

test "a missed note from before the clock was set back isn't started, but ends the old one" {
  var rig = Rig { now: Moment.from_ms(99_000) }
  _ = rig.deliver([:press(c, 80)])
  rig.now = Moment.from_ms(100_000)
  rig.lose([:release(c), :press(c, 80)])
  rig.now = Moment.from_ms(50_000)
  expect rig.receive(rig.send([])) == :repaired
  expect rig.sounds() == [:release(c)]
}

test "a missed note may be dated with the packet that reports it, and not after" {
  var rig = Rig {}
  rig.now += 1us
  rig.lose([:press(c, 80)])
  rig.now -= 1us
  rig.lose([:press(e, 80)])
  packet = rig.send([])

  // It's the packet's date that counts, even if both presses are in the past when it arrives.
  rig.now += each(0ms, 10ms)
  _ = rig.receive(packet)
  expect rig.sounds() == [:press(e, 80)]
}
