// The claims would mean little if a Stage couldn't reach the states that they're about.
test "a stage goes through a loss, a restart and a very late packet" {
  start = Moment.epoch()
  var stage = Stage(session: 1, lateness_limit: 40ms)
  stage.send([Event(1, :press(60, 80))], start)
  stage.send([], start)
  expect stage.deliver(1, start) == :repaired
  stage.send([Event(1, :release(60))], start)
  expect stage.deliver(2, start) == :in_order
  stage.report()
  expect stage.heard == [Event(1, :press(60, 80)), Event(1, :release(60))]
    and not stage.sender.needs_heartbeat()

  stage.restart_synthesizer(40ms)
  expect stage.deliver(0, start + 5s) == :in_order
  stage.settle(start + 5s)
  expect stage.heard == [Event(1, :press(60, 80)), Event(1, :release(60))]
}

test "a stage's shift can change while a key is down" {
  start = Moment.epoch()
  var stage = Stage(session: 1, lateness_limit: 40ms)
  stage.set_shift(1, 2)
  stage.send([Event(1, :press(60, 80))], start)
  expect stage.deliver(0, start) == :in_order
  stage.set_shift(1, 5)
  stage.send([Event(1, :release(60))], start)
  stage.settle(start)
  expect stage.heard == [Event(1, :press(62, 80)), Event(1, :release(62))]
}

test "a stage's receiver can restart while its synthesizer holds a note" {
  start = Moment.epoch()
  var stage = Stage(session: 1, lateness_limit: 40ms)
  stage.send([Event(1, :press(60, 80)), Event(1, :bend(0))], start)
  stage.settle(start)
  stage.restart_receiver(40ms)
  stage.settle(start + 1s)
  expect stage.heard_earlier.has(Event(1, :press(60, 80)))
  expect stage.heard_earlier.has(Event(1, :release(60)))
  expect stage.heard == [Event(1, :bend(0))]
}
