const start = Moment.epoch()

// Sends the numbers from 0 to 999, a millisecond apart, and returns what arrives.
fn carry(conditions: Conditions, seed: u64 = 1) -> List<u16> {
  var link = Link(conditions, seed), arrived = List<u16>()
  for n in 0..1000 { link.send(u16(n).le_bytes(), start + n * 1ms) }
  while link.next(start + 1h) is some(message) { arrived.push(message.load_le16(0)) }
  arrived
}

fn numbers() -> List<u16> { List.filled_by(1000, n => u16(n)) }

test "a good link keeps the order, and takes just its delay" {
  var link = Link(Conditions { delay: 5ms }, 1)
  for n in 0..9 { link.send([u8(n)], start) }
  expect link.next(start + 5ms - 1us) is none
  for n in 0..9 { expect link.next(start + 5ms) == [u8(n)] }
  expect link.next(start + 1h) is none
}

test "each fault of the link happens about as often as it's asked to" {
  expect carry(Conditions {}) == numbers()
  expect carry(Conditions { loss: 1.0 }).is_empty()
  expect 750 <= carry(Conditions { loss: 0.2 }).size <= 850
  expect 450 <= carry(Conditions { loss: 0.2, burst: 0.75 }).size <= 550
  expect carry(Conditions { duplication: 1.0 }) == numbers().flat_map(n => [n, n])
  for n, damaged in carry(Conditions { damage: 1.0 }) {
    expect (damaged ^ u16(n)).count_ones() == 1
  }

  shuffled = carry(Conditions { jitter: 5ms })
  expect not shuffled.is_sorted() and shuffled.sorted() == numbers()
}

test "a seed repeats its faults" (conditions: Conditions, seed: u64) {
  expect carry(conditions, seed) == carry(conditions, seed)
}
