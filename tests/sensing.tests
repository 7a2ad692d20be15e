import ./rig { Rig, hex }

test "a keyboard that's unplugged doesn't drone" {
  var rig = Rig {}, told = List<u8>()
  _ = rig.play(hex("FE 90 3C 64 FE"))
  for ms in 0..60_000 by 5 { told += rig.tick_at(ms) }
  expect told == hex("80 3C 40")
}
