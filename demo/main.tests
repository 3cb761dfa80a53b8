import system { FakeLog, FakeStdout }

test "the demo prints the brightness and the report" {
  var stdout = FakeStdout.new()
  code = with Console = edit stdout, Log = FakeLog.new() { main() }
  expect code == 0
  expect stdout.out.utf8_lossy().lines() == [
    "Local brightness around two stars:",
    "  0 30 30 30  0  0",
    "  0 20 30 30 10  0",
    "  0 20 30 30 10  0",
    "  0  0 15 15 15  0",
    "Priced $50 and up: 3 orders, $205",
    "First week, ages 18 to 29: 2 orders, $70",
    "With a daily coffee: 9 orders, $98",
    "After its refund: 2 orders, $70",
  ]
}
