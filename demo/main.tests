import system { FakeLog, FakeStdout }

test "only the test that needs the failed seed is skipped, and both databases are dropped" {
  var stdout = FakeStdout.new()
  code = with Console = edit stdout, Log = FakeLog.new() { main() }
  expect code == 1

  printed = stdout.out.utf8_lossy()
  expect printed.lines().filter(line => line.starts_with("drop"))
    == ["drop postgres://test", "drop sqlite://test"]
  expect printed.lines().last_items(5) == [
    "login[db=postgres]: passed",
    "search[db=postgres]: passed",
    "login[db=sqlite]: passed",
    "search[db=sqlite]: skipped, as seed[db=sqlite] failed",
    "couldn't set up seed[db=sqlite]: disk_full",
  ]
}
