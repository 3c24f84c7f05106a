import system { FakeLog, FakeStdout }

test "the spike and the swell are each named at their own scale" {
  set_time_limit(120s)
  var stdout = FakeStdout.new()
  code = with Console = edit stdout, Log = FakeLog.new() { main() }
  expect code == 0
  expect stdout.out.utf8_lossy().lines() == [
    "08:54:56 to 09:04:29, 5372 hits",
    "  peak: 102 events in the 2 s from 09:00:00",
    "  that's 3.64 times its threshold of 28",
    "13:09:54 to 15:49:10, 1035233 hits",
    "  peak: 5301 events in the 3585 s from 14:00:14",
    "  that's 1.34 times its threshold of 3959",
  ]
}
