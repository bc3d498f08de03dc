import system { FakeLog, FakeStdout }

test "the demo prints the morning's routes" {
  var stdout = FakeStdout.new()
  code = with Console = edit stdout, Log = FakeLog.new() { main() }
  expect code == 0
  expect stdout.out.utf8_lossy().lines() == [
    "6:45:00 to 6:56:40 (minute 1250/3): home > bridge > work",
    "6:56:40 to 7:52:34 (minute 126651/268): home > ring road > work",
    "7:52:34 to 9:00:19 (minute 16750/31): home > tunnel > work",
    "9:00:19 to 10:00:00 (minute 600): home > bridge > work",
    "Quickest: leave at 9:25:00, for 19 minutes",
    "To be there by 8:30, leave by 7:48:39",
  ]
}
