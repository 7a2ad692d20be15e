import notewire { NeverSent }
import ./rig { Rig, c, e, g }

test "the journal shrinks with each confirmation, down to nothing" {
  var rig = Rig {}, confirmations = List<List<u8>>()
  for note in [u8(c), e, g] {
    _ = rig.deliver([:press(note, 80), :release(note - 24)])
    confirmations.push(rig.confirmation())
  }

  for confirmation in confirmations {
    before = rig.journal_size()
    expect rig.sender.needs_heartbeat()
    rig.sender.confirm(confirmation)
    expect rig.journal_size() < before
  }

  expect rig.journal_size() == 0 and not rig.sender.needs_heartbeat()

  // One that was overtaken on its way back leaves the journal alone. It's just what a restarted
  // receiver would send after an old packet, so it costs one heartbeat.
  rig.sender.confirm(confirmations[0])
  expect rig.journal_size() == 0 and rig.sender.needs_heartbeat()
  expect rig.deliver([]) == []
  rig.confirm()
  expect rig.journal_size() == 0 and not rig.sender.needs_heartbeat()
}

test "a repeated or overtaken confirmation that has every change calls for no heartbeat" {
  var rig = Rig {}
  _ = rig.deliver([:press(c, 80)])
  overtaken = rig.confirmation()
  _ = rig.deliver([])
  for _ in 0..2 { rig.confirm() }
  rig.sender.confirm(overtaken)
  expect not rig.sender.needs_heartbeat()
}

test "a trill doesn't make the journal grow" {
  var rig = Rig {}
  rig.lose([:press(c, 80), :release(c)])
  size = rig.journal_size()
  for _ in 0..100 { rig.lose([:press(c, 80), :release(c)]) }
  expect rig.journal_size() == size
}

test "confirming a press doesn't drop the release that came after it" {
  var rig = Rig {}
  _ = rig.deliver([:press(c, 80)])
  rig.lose([:release(c)])
  rig.confirm()
  expect rig.sender.needs_heartbeat()
  expect rig.deliver([]) == [:release(c)]
  rig.confirm()
  expect not rig.sender.needs_heartbeat()
}

test "a heartbeat doesn't call for more heartbeats" {
  var rig = Rig {}
  _ = rig.deliver([:press(c, 80)])
  rig.lose([])
  rig.confirm()
  expect not rig.sender.needs_heartbeat()
}

test "a confirmation that can't be right is refused, and trims nothing" {
  var rig = Rig {}, other = Rig {}
  for _ in 0..2 { _ = other.deliver([]) }
  packet = rig.send([:press(c, 80)])
  expect rig.sender.confirm(other.confirmation()) fails NeverSent { sequence: 2 }
  expect rig.sender.confirm(packet) fails :wrong_kind
  expect rig.sender.confirm(rig.confirmation()[1..]) fails :bad_checksum
  expect rig.receive(rig.confirmation()) fails :wrong_kind
  expect rig.deliver([]) == [:press(c, 80)]
}
