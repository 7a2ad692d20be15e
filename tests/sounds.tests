import notewire { Action, Receiver, Sender }
import ./rig { Rig, c }

test "a program arrives however late, and stays through silence and a new session" {
  var rig = Rig { receiver: Receiver(delay_limit: 10ms) }
  expect rig.receiver.program(1) is none
  packet = rig.send([:program(127), :program(0), :program(0)])
  rig.now += 1h
  _ = rig.receive(packet)
  expect rig.sounds() == [:program(127), :program(0), :program(0)]
  expect not rig.sender.needs_keep_alive(rig.now)

  rig.receiver.silence(edit rig.heard)
  expect rig.sounds() == []
  rig.sender = Sender(session: 2)
  expect rig.deliver([]) == [] and rig.receiver.program(1) == 0
}

test "a lost sound is set with the bank that it was chosen in, and only if it differs" {
  var rig = Rig {}
  _ = rig.deliver([:knob(0, 1), :program(5)])
  rig.confirm()
  rig.now = Moment.from_ms(10)
  change: List<Action> = [:knob(0, 2), :program(5), :knob(0, 3)]
  rig.lose([:press(c, 100), :pressure(30), :bend(9000), :knob(7, 90)] + change)
  rig.now = Moment.from_ms(20)
  expect rig.deliver([]) == change + [:knob(7, 90), :bend(9000), :pressure(30), :press(c, 100)]

  rig.now = Moment.from_ms(30)
  rig.lose([:bend(0), :bend(9000)] + change)
  rig.now = Moment.from_ms(40)
  expect rig.deliver([]) == []
  rig.confirm()

  rig.now = Moment.from_ms(50)
  rig.lose([:program(5)])
  rig.now = Moment.from_ms(60)
  expect rig.deliver([]) == [:program(5)]
  rig.confirm()
  expect rig.journal_size() == 0
}

test "a sound is set after the releases, and moves only the bank knob that's wrong" {
  var rig = Rig {}
  _ = rig.deliver([:knob(0, 1), :knob(32, 1), :program(5), :press(c, 80)])
  rig.lose([:knob(1, 9), :knob(32, 2), :program(5), :release(c)])
  expect rig.deliver([]) == [:release(c), :knob(32, 2), :program(5), :knob(1, 9)]
}

test "a bank knob that's turned after the program doesn't choose a sound" {
  var rig = Rig {}
  rig.lose([:program(5), :knob(0, 1)])
  expect rig.deliver([]) == [:program(5), :knob(0, 1)]
  rig.lose([:knob(0, 2), :knob(32, 2)])
  expect rig.deliver([]) == [:knob(0, 2), :knob(32, 2)]
}

test "the same program is a new sound once a bank knob has been turned for the first time" {
  var rig = Rig {}
  _ = rig.deliver([:program(0), :knob(0, 127)])
  rig.lose([:program(0)])
  expect rig.deliver([]) == [:program(0)]
}

test "a bank knob that only an earlier session turned is ignored" {
  var rig = Rig {}
  _ = rig.deliver([:knob(0, 1), :knob(32, 2), :program(5), :knob(0, 3)])
  rig.sender = Sender(session: 2)
  rig.lose([:knob(32, 2), :program(5)])
  expect rig.deliver([]) == []
  rig.lose([:program(6)])
  expect rig.deliver([]) == [:program(6)]

  // That program was given with knob 0 at 3, so this is the sound that the synthesizer has.
  rig.lose([:knob(0, 3), :program(6)])
  expect rig.deliver([]) == []
}

test "the whole state gives a restarted synthesizer its sound, and then its bank knobs" {
  var rig = Rig {}
  played: List<Action> = [:knob(0, 1), :knob(32, 2), :program(5), :knob(0, 3), :knob(32, 4)]
  _ = rig.deliver(played)
  rig.confirm()
  rig.receiver = Receiver()
  rig.confirm()
  expect rig.settle_and_confirm() == played
}
