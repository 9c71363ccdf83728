import system { FakeLog, FakeStdout }

test "the demo recovers both packets" {
  var stdout = FakeStdout.new()
  code = with Console = edit stdout, Log = FakeLog.new() { main() }
  expect code == 0
  expect stdout.out.utf8_lossy().lines() == [
    `packet 0 is "bay 17: taken", from 2 copies, with 11 check bits unspent`,
    `packet 1 is "bay 90: free!", from 2 copies, with 13 check bits unspent`,
    "gateway 3 also heard packet 0",
    "gateway 3 lost one: no unused copy from another gateway was close enough to repair it",
    "gateway 1: 3 of 240 bits wrong, 0 lost",
    "gateway 2: 5 of 240 bits wrong, 0 lost",
    "gateway 3: 8 of 120 bits wrong, 1 lost",
  ]
}
