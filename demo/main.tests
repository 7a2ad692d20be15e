import system { FakeEnv, FakeLog, FakeStdout }

test "notes stick without a journal, and not with one" {
  var stdout = FakeStdout.new()
  code = with Console = edit stdout, Env = FakeEnv.new(), Log = FakeLog.new() { main() }
  expect code == 0
  expect stdout.out.contains("With no journal: 2 notes stuck")
  expect stdout.out.contains("With notewire: 0 notes stuck")
}

test "the demo ends by counting its packets" {
  var stdout = FakeStdout.new()
  _ = with Console = edit stdout, Env = FakeEnv.new(), Log = FakeLog.new() { main() }
  expect stdout.out.ends_with(
    "54 of 153 packets were lost, and 26 gaps were repaired.\nA packet took 22 bytes on average.\n"
  )
}

test "given anything but one seed, the demo draws nothing and logs its usage" {
  arguments = each("x", "1 2").split(' ').map(word => "{word}")
  var stdout = FakeStdout.new(), log = FakeLog.new()
  code = with Console = edit stdout, Env = FakeEnv { arguments }, Log = edit log { main() }
  expect code == 2 and stdout.out.is_empty()
  expect log.lines == ["usage: demo [SEED]"]
}
