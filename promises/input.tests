test "an input's keyboard can go quiet with a key down" {
  var input = Input()
  input.read_at([0xfe, 0x90, 60, 80], Moment.epoch())
  input.check_timeout(Moment.from_ms(331))
  expect input.played == [Event(1, :press(60, 80)), Event(1, :release(60))]
}
