import system { FakeEnv, FakeLog, FakeStdout }

test "notes stick without a journal, and not with one" {
  var stdout = FakeStdout.new()
  code = with Console = edit stdout, Env = FakeEnv.new(), Log = FakeLog.new() { main() }
  expect code == 0
  expect stdout.out.contains("With no journal: 2 notes stuck")
  expect stdout.out.contains("With notewire: 0 notes stuck")
}
