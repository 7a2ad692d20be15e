import notewire { Damaged, LaterSession, NeverSent }

test "each error reads as a sentence" {
  expect "{NeverSent { sequence: 2 }}" == "packet 2 was confirmed, but it hasn't been sent"
  expect "{LaterSession { session: 9 }}"
    == "the receiver has heard session 9, and ignores earlier ones"
  expect "{Damaged.bad_checksum}" == "the message was changed or cut short on its way"
  expect "{Damaged.wrong_kind}" == "the message isn't of the kind that this end reads"
  expect "{Damaged.malformed}" == "the message has a good checksum, but doesn't follow the format"
}
