test "an exchange is heard from a greater session number, and refused from a lower one" {
  var first = Sender(session: 9), spare = Sender(session: 3), receiver = Receiver()
  expect exchange(edit first, edit receiver, [], Moment.epoch()) == :in_order
  expect exchange(edit spare, edit receiver, [], Moment.epoch()) fails LaterSession { session: 9 }
}
