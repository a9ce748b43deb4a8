import platdeed
import system { FakeLog, FakeStdout }

with platdeed
with Console = FakeStdout.new(), Log = FakeLog.new()

test "the iron pin settles the line between 12-B and 12-C" {
  expect print_report("12-C") == 0
  expect Console.out.utf8_lossy().contains("controls, since monuments outrank distances")
}

test "a missing page makes the report provisional" {
  Recorder.lose_page("P-1989-014", 1)
  expect print_report("12-C") == 3
}

test "a search that takes an hour is given up" {
  Recorder.slow_search("12-C", 1h)
  expect print_report("12-C") == 1
}
