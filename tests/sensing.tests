import notewire { Event }
import ./rig { Rig, hex, written }

test "a keyboard that's unplugged doesn't drone" {
  var rig = Rig {}, told = List<u8>()
  _ = rig.deliver_midi_and_confirm(hex("FE 90 3C 64 FE"))
  for ms in 0..60_000 by 5 {
    rig.now = Moment.from_ms(ms)
    told += written(rig.tick_and_confirm())
  }

  expect told == hex("80 3C 40")
}

test "the reader lets go after 330 ms with no byte, and then waits for active sensing again" {
  var rig = Rig {}
  _ = rig.deliver_midi_and_confirm(hex("FE 90 3C 64 B1 40 7F"))
  rig.now = Moment.from_ms(200)
  expect rig.deliver_midi_and_confirm(hex("F8")) == []
  rig.now = Moment.from_ms(400)
  expect rig.deliver_midi_and_confirm([]) == []
  rig.now = Moment.from_ms(530)
  expect rig.tick_and_confirm() == []
  rig.now = Moment.from_ms(531)
  expect written(rig.tick_and_confirm()) == hex("80 3C 40 B1 40 00")

  rig.now = Moment.from_ms(600)
  expect rig.deliver_midi_and_confirm(hex("40 7F 90 3E 64")) == hex("90 3E 64")
  rig.now = Moment.from_ms(1000)
  expect rig.tick_and_confirm() == []
  expect rig.deliver_midi_and_confirm(hex("FE")) == []
  rig.now = Moment.from_ms(1331)
  expect written(rig.tick_and_confirm()) == hex("80 3E 40")
}

test "a late byte ends no note, since only the reader's check lets go" {
  var rig = Rig {}
  _ = rig.deliver_midi_and_confirm(hex("FE 90 3C 64"))
  rig.now = Moment.from_ms(500)
  expect rig.deliver_midi_and_confirm(hex("FE")) == []
  rig.now = Moment.from_ms(830)
  expect rig.tick_and_confirm() == []
  rig.now = Moment.from_ms(831)
  expect written(rig.tick_and_confirm()) == hex("80 3C 40")
}

test "any byte restarts the reader's wait, and only active sensing starts it" {
  byte = u8(each(0..256))
  is_watched = each(false, true)
  var rig = Rig {}
  _ = rig.deliver_midi_and_confirm(hex(if is_watched { "90 3C FE 64" } else { "90 3C 64" }))
  rig.now = Moment.from_ms(100)
  expect rig.deliver_midi_and_confirm([byte]) == []
  rig.now = Moment.from_ms(430)
  expect rig.tick_and_confirm() == []
  rig.now = Moment.from_ms(431)
  expect written(rig.tick_and_confirm())
    == if is_watched or byte == 0xfe { hex("80 3C 40") } else { [] }
}

test "the reader's check puts channels at rest from the lowest, and leaves knobs and sounds" {
  var rig = Rig {}
  _ = rig.deliver_midi_and_confirm(
    hex("FE 9F 3C 64 D0 05 E0 00 00 B0 43 01 01 7F 0B 00 C0 05 90 40 64 3C 64")
  )
  rig.sender.set_shift(1, 7)
  rig.now = Moment.from_ms(331)
  expect written(rig.tick_and_confirm())
    == hex("80 3C 40 80 40 40 B0 43 00 E0 00 40 D0 00 8F 3C 40")
}

test "the reader forgets a half-read message once its wait is over, even with nothing down" {
  (ms, expected) = each((330, "90 3C 64 90 3E 64"), (331, ""))
  var rig = Rig {}
  _ = rig.deliver_midi_and_confirm(hex("FE 90 3C"))
  rig.now = Moment.from_ms(ms)
  expect rig.tick_and_confirm() == []
  expect rig.deliver_midi_and_confirm(hex("64 3E 64")) == hex(expected)
}

test "bytes that are read with no time count from the next time given" {
  var rig = Rig {}, played = List<Event>()
  _ = rig.deliver_midi_and_confirm(hex("FE 90 3C 64"))
  rig.reader.read(hex("F8"), edit played)
  rig.now = Moment.from_ms(1000)
  expect rig.tick_and_confirm() == []
  rig.now = Moment.from_ms(1330)
  expect rig.tick_and_confirm() == []
  rig.now = Moment.from_ms(1331)
  expect written(rig.tick_and_confirm()) == hex("80 3C 40")
}

test "setting the reader's clock back ends no note" {
  var rig = Rig {}
  rig.now = Moment.from_ms(5000)
  _ = rig.deliver_midi_and_confirm(hex("FE 90 3C 64"))
  rig.now = Moment.from_ms(0)
  expect rig.tick_and_confirm() == []
  rig.now = Moment.from_ms(100)
  expect rig.deliver_midi_and_confirm(hex("FE")) == []
  rig.now = Moment.from_ms(431)
  expect written(rig.tick_and_confirm()) == hex("80 3C 40")
}

test "an unplugged keyboard's note ends though the shift has changed and the packet is lost" {
  var rig = Rig {}, played = List<Event>()
  rig.sender.set_shift(1, 5)
  expect rig.deliver_midi_and_confirm(hex("FE 90 3C 64 B0 40 7F")) == hex("90 41 64 B0 40 7F")
  rig.sender.set_shift(1, -3)

  rig.now = Moment.from_ms(331)
  rig.reader.check_timeout(rig.now, edit played)
  rig.lose_events(played)
  rig.now = Moment.from_ms(336)
  expect rig.deliver_midi_and_confirm([]) == hex("80 41 40 B0 40 00")
  expect not rig.sender.needs_keep_alive(Moment.from_ms(1000))
}
