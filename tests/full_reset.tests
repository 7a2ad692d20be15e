import notewire { Receiver }
import ./rig { Rig, hex, written }

test "a receiver that restarts without its synthesizer leaves nothing stuck" {
  var rig = Rig {}
  _ = rig.play(hex("90 3C 64 B0 40 7F E0 00 60"))
  rig.now = Moment.from_ms(100)
  rig.receiver = Receiver()
  rig.receiver.silence(edit rig.heard)

  var told = written(rig.heard)
  rig.confirm()
  rig.lose([:release(60), :pedal(:sustain, 0), :bend(8192)])
  told += rig.relay([])
  expect told.contains(hex(each("80 3C 40", "B0 40 00", "E0 00 40")))
}
