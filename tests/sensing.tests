import notewire { Event }
import ./rig { Rig, hex }

test "a keyboard that's unplugged doesn't drone" {
  var rig = Rig {}, told = List<u8>()
  _ = rig.play(hex("FE 90 3C 64 FE"))
  for ms in 0..60_000 by 5 { told += rig.tick_at(ms) }
  expect told == hex("80 3C 40")
}

test "the reader lets go after 330 ms with no byte, and then waits for active sensing again" {
  var rig = Rig {}
  _ = rig.play(hex("FE 90 3C 64 B1 40 7F"))
  expect play_at(200, "F8", edit rig) == [] and play_at(400, "", edit rig) == []
  expect rig.tick_at(530) == []
  expect rig.tick_at(531) == hex("80 3C 40 B1 40 00")

  expect play_at(600, "40 7F 90 3E 64", edit rig) == hex("90 3E 64")
  expect rig.tick_at(1000) == []
  expect rig.play(hex("FE")) == []
  expect rig.tick_at(1331) == hex("80 3E 40")
}

fn play_at(ms: Int, text: Str, edit rig: Rig) -> List<u8> {
  rig.now = Moment.from_ms(ms)
  rig.play(hex(text))
}

test "only a check lets go" {
  var rig = Rig {}
  _ = rig.play(hex("FE 90 3C 64"))
  expect play_at(500, "FE", edit rig) == []
  expect rig.tick_at(830) == []
  expect rig.tick_at(831) == hex("80 3C 40")
}

test "any byte restarts the wait, and only active sensing starts it" {
  byte = u8(each(0..256))
  is_watched = each(false, true)
  var rig = Rig {}
  _ = rig.play(hex(if is_watched { "90 3C FE 64" } else { "90 3C 64" }))
  rig.now = Moment.from_ms(100)
  expect rig.play([byte]) == []
  expect rig.tick_at(430) == []
  expect rig.tick_at(431) == if is_watched or byte == 0xfe { hex("80 3C 40") } else { [] }
}

test "channels are put at rest from the lowest, and keep their knobs and sounds" {
  var rig = Rig {}
  _ = rig.play(hex("FE 9F 3C 64 D0 05 E0 00 00 B0 43 01 01 7F 0B 00 C0 05 90 40 64 3C 64"))
  rig.sender.set_shift(1, 7)
  expect rig.tick_at(331) == hex("80 3C 40 80 40 40 B0 43 00 E0 00 40 D0 00 8F 3C 40")
}

test "a half-read message is forgotten, even with nothing down, but not before the wait is over" {
  (ms, expected) = each((330, "90 3C 64 90 3E 64"), (331, ""))
  var rig = Rig {}
  _ = rig.play(hex("FE 90 3C"))
  expect rig.tick_at(ms) == []
  expect rig.play(hex("64 3E 64")) == hex(expected)
}

test "bytes that are read with no time count from the next time given" {
  var rig = Rig {}, played = List<Event>()
  _ = rig.play(hex("FE 90 3C 64"))
  rig.reader.read(hex("F8"), edit played)
  expect rig.tick_at(1000) == [] and rig.tick_at(1330) == []
  expect rig.tick_at(1331) == hex("80 3C 40")
}

test "setting the reader's clock back ends no note" {
  var rig = Rig {}
  _ = play_at(5000, "FE 90 3C 64", edit rig)
  expect rig.tick_at(0) == []
  expect play_at(100, "FE", edit rig) == []
  expect rig.tick_at(431) == hex("80 3C 40")
}
