import notewire { Action }
import ./rig { Rig, c, e }

test "each kind of event arrives as it was played" {
  var rig = Rig {}
  played: List<Action> = [:pedal(:soft, 127), :press(127, 1), :knob(127, 0), :release(127)]
  expect rig.receive(rig.send(played)) == :in_order
  expect rig.sounds() == played
  expect rig.receiver.pedal(1, :soft) == 127 and rig.receiver.pedal(1, :sustain) == 0
  expect rig.receiver.knob(1, 127) == 0 and rig.receiver.knob(1, 0) is none
}

test "a key's presses and releases alternate, whatever the keyboard sends" {
  var rig = Rig {}
  expect rig.deliver([:release(c), :press(c, 80)]) == [:press(c, 80)]
  expect rig.deliver([:press(c, 90)]) == [:release(c), :press(c, 90)]
  expect rig.receiver.is_held(1, c) and not rig.receiver.is_held(1, e)
}

test "a duplicate makes no sound" (played: List<Action>) {
  var rig = Rig {}
  packet = rig.send(played)
  expect rig.receive(packet) == :in_order
  expect rig.receive(packet) == :stale
  expect rig.sounds().is_empty()
}

test "a press that its release has overtaken makes no sound" {
  var rig = Rig {}
  press = rig.send([:press(c, 80)])
  expect rig.deliver([:release(c)]) == []
  expect rig.receive(press) == :stale
  expect rig.sounds().is_empty() and not rig.receiver.is_held(1, c)
}

test "a packet with a flipped bit or a missing end is refused, and the good one still plays" {
  var rig = Rig {}
  packet = rig.send([:press(c, 80)])
  for at in 0..packet.size {
    expect rig.receive(packet[..at]) fails :bad_checksum
    for bit in 0..8 {
      var damaged = copy packet
      damaged[at] ^= u8(1) << bit
      expect rig.receive(damaged) fails :bad_checksum
    }
  }

  expect rig.receive(packet) == :in_order
  expect rig.sounds() == [:press(c, 80)]
}
