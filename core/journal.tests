import ./patch { Bank, Patch }

// Returns the size of a journal that has everything, all from the session's first packet. A key
// takes more room down than up.
fn full_size(packets: Sequence, from: Moment, to: Moment) -> Size {
  lifted = PedalMove { level: 127, lifted_in: 1 }
  full = Journal {
    pressed: Bitmap.full(),
    strikes: [Strike { velocity: 127, packet: 1, at: from }; 128],
    turned: Bitmap.full(),
    pedals: [lifted, lifted, PedalMove { level: 127, lifted_in: none }],
    tone: Tone {
      bend: 0,
      pressure: 1,
      patch: Patch { program: 1, bank: Bank { coarse: 1, fine: 1 } },
    },
  }

  var out = List<u8>()
  full.write(Header { session: 1, sequence: packets, checkpoint: 0, sent_at: to }, edit out)
  out.size
}

test "a channel's largest journal has the size that README.md gives" {
  start = Moment.epoch()
  expect full_size(3_600_000, start, start + 1h) == 1463

  // A time stops at the ends of its range.
  ages = Duration.from_seconds(1 << 60)
  expect full_size(Size.largest(), start - ages, start + ages) == 2495
}
