import system { FakeLog, FakeStdout }

test "the logs are merged in their true order" {
  var stdout = FakeStdout.new()
  code = with Console = edit stdout, Log = FakeLog.new() { main() }
  expect code == 0
  expect stdout.out.utf8_lossy().lines() == [
    "Skipped 2015-12-31T23:59:60Z: that time scale has no such second",
    "2016-12-31T23:59:59.75 UTC, after 0 s: the satellite detects a burst",
    "2016-12-31T23:59:60 UTC, after 0.25 s: the observatory sees a flash",
    "2016-12-31T23:59:60.5 UTC, after 0.75 s: the server raises an alert",
    "2017-01-01T00:00:00 UTC, after 1.25 s: the Tokyo office is paged",
    "2029-12-31T23:58:50.816 UTC (provisional), after 410227132.066 s: a follow-up is planned",
  ]
}
