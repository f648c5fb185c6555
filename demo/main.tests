import system { FakeLog, FakeStdout }

test "the log takes a few pages, and a sector reads back from one of them" {
  var stdout = FakeStdout.new()
  code = with Console = edit stdout, Log = FakeLog.new() { main() }
  expect code == 0
  expect stdout.out.ends_with(
    "3 pages instead of 21\nsector 100 has: request 1229 for /photos/54.jpg took 3 ms\n"
  )
}
