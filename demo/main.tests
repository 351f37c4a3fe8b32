import system { FakeLog, FakeStdout }

test "the demo plans the deliveries" {
  var stdout = FakeStdout.new()
  code = with Console = edit stdout, Log = FakeLog.new() { main() }
  expect code == 0
  expect stdout.out.utf8_lossy().contains(
    each(
      "Farm: West, 10 km",
      "Lighthouse has none",
      "4 = 2 by van + 2 by rail: $13",
      "Lighthouse passes the check",
      "Mill fails it",
    )
  )
}
