import system { FakeLog, FakeStdout }

test "the demo advises a test, unless it costs too much" {
  var stdout = FakeStdout.new()
  code = with Console = edit stdout, Log = FakeLog.new() { main() }
  printed = stdout.out.utf8_lossy()
  expect code == 0
  expect printed.starts_with("The best plan is expected to pay -770.00:\nchoose test\n")
  expect printed.contains("\n1/20 for -1850: test > sound > repair > breaks\n")
  expect printed.contains("\nthe plan changes if test pays -180 or less\n")
  expect printed.ends_with("If the test cost 200:\nchoose replace\n")
}
