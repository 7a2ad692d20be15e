import notewire { Pedal }
import ./rig { Rig, c, e, hex }

test "a lost sweep of a knob is repaired by one event" {
  var rig = Rig {}
  for level in 0..100 { rig.lose([:knob(74, u8(level))]) }
  rig.now += 1h
  expect rig.deliver([]) == [:knob(74, 99)]
}

test "a knob's first turn is repaired even if it's to 0" {
  var rig = Rig {}
  rig.lose([:knob(7, 0)])
  expect rig.deliver([]) == [:knob(7, 0)]
}

test "a knob or a pedal that came back to where it was is left alone" {
  var rig = Rig {}
  _ = rig.deliver([:knob(7, 30), :pedal(:sustain, 100), :pedal(:soft, 127)])
  rig.lose([:knob(7, 31), :pedal(:sustain, 64), :pedal(:soft, 0), :pedal(:sostenuto, 127)])
  rig.lose([:knob(7, 30), :pedal(:sustain, 100), :pedal(:soft, 127), :pedal(:sostenuto, 0)])
  expect rig.deliver([]) == []
}

test "a lost move of a pedal is repaired to the exact level" {
  pedal = each(Pedal.all)
  var rig = Rig {}
  _ = rig.deliver([:pedal(pedal, 127)])
  rig.lose([:pedal(pedal, 20)])
  expect rig.deliver([]) == [:pedal(pedal, 20)]
}

test "a lost change of pedal is made once, so the old chord stops ringing" {
  pedal = each(Pedal.sustain, :sostenuto)
  var rig = Rig {}
  _ = rig.deliver([:press(c, 80), :pedal(pedal, 127), :release(c)])
  rig.lose([:pedal(pedal, 63), :pedal(pedal, 127)])
  expect rig.deliver([]) == [:pedal(pedal, 0), :pedal(pedal, 127)]
  rig.lose([])
  expect rig.deliver([]) == []
}

test "a repair releases, then sets the controls, and then starts notes" {
  var rig = Rig {}
  _ = rig.deliver([:press(c, 80)])
  rig.lose([:press(e, 90), :release(c), :pedal(:sustain, 127), :knob(1, 5)])
  expect rig.deliver([]) == [:release(c), :knob(1, 5), :pedal(:sustain, 127), :press(e, 90)]
}

test "confirmed pedals and knobs leave the journal" {
  var rig = Rig {}
  _ = rig.deliver([:pedal(:sustain, 127), :pedal(:sustain, 0), :knob(1, 5)])
  rig.lose([:pedal(:sustain, 127)])
  rig.confirm()
  expect rig.journal_size() == 1
  expect rig.deliver([]) == [:pedal(:sustain, 127)]
  rig.confirm()
  expect rig.journal_size() == 0
}

test "one pedal doesn't catch the notes that the other let go of in the gap" {
  (first, second) = each((Pedal.sostenuto, Pedal.sustain), (:sustain, :sostenuto))
  var rig = Rig {}
  _ = rig.deliver([:press(c, 80), :pedal(first, 127), :release(c)])
  rig.lose([:pedal(first, 0), :pedal(second, 127)])
  expect rig.deliver([]) == [:pedal(first, 0), :pedal(second, 127)]
}

test "a pedal that wasn't engaged isn't journaled as lifted" {
  var rig = Rig {}
  rig.lose([:pedal(:sustain, 63), :pedal(:sustain, 0)])
  expect rig.journal_size() == 1
}

// This is a limit that README.md warns of.
test "a repair gives a parameter's value before its number" {
  var rig = Rig {}
  _ = rig.deliver_midi_and_confirm(hex("B0 65 00 B0 64 02 B0 06 40"))
  rig.lose_midi(hex("B0 65 00 B0 64 00 B0 06 0C"))
  expect rig.deliver_midi([]) == hex("B0 06 0C B0 64 00")
}
