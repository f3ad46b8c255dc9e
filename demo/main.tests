import system { FakeLog, FakeStdout }

test "the demo advises a test, unless it costs too much" {
  var stdout = FakeStdout.new()
  code = with Console = edit stdout, Log = FakeLog.new() { main() }
  printed = stdout.out.utf8_lossy()
  expect code == 0
  expect printed.starts_with("The best plan is expected to pay -770.00:\nchoose test\n")
  expect printed.contains("""
    How it can end:
    45.0% for -450.00: test > sound > repair > holds
    5.0% for -1850.00: test > sound > repair > breaks
    50.0% for -950.00: test > worn > replace

    Break-even points:
    """)
  expect printed.contains("\nthe plan changes if test pays -180 or less\n")
  expect printed.contains("new pump:\nat most 640, expecting -640 at 640:\n  choose replace\n")
  expect printed.contains("\nat least 1280, expecting -960 at 1280:\n  choose repair\n")
  expect printed.ends_with("If the test cost 200:\nchoose replace\n")
}
