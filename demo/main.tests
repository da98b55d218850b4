import system { FakeLog, FakeStdout }

test "the demo explains two rejections, takes an order there and back, and corrects and renames" {
  var stdout = FakeStdout.new()
  code = with Console = edit stdout, Log = FakeLog.new() { main() }
  expect code == 0
  expect stdout.out.utf8_lossy().lines() == [
    "Rejected 1 of Pune's 8841 = 8 of Oslo's BOLT-BOX:",
    "  the ratio has to be 1 of Pune's 8841 = 25/3 of Oslo's BOLT-BOX, since 1 of Pune's 8841 = 100 of Lima's P-17, and 1 of Oslo's BOLT-BOX = 12 of Lima's P-17",
    "Rejected 1 of Kobe's B/6 = 25 of Lima's P-99:",
    "  Lima would have both P-17 and P-99 for one item, since 1 of Pune's 8841 = 100 of Lima's P-17, and 4 of Kobe's B/6 = 1 of Pune's 8841",
    "5 of Oslo's BOLT-BOX is 60 of Lima's P-17",
    "5 of Oslo's BOLT-BOX is 3/5 of Pune's 8841",
    "5 of Oslo's BOLT-BOX is 12/5 of Kobe's B/6",
    "12/5 of Kobe's B/6 is 5 of Oslo's BOLT-BOX",
    "Kobe has no code for Oslo's NUT",
    "Withdrew 1 of Pune's 8841 = 100 of Lima's P-17",
    "  1 of Oslo's BOLT-BOX = 12 of Lima's P-17",
    "  4 of Kobe's K-206 = 1 of Pune's 8841",
    "  1 of Pune's 8841 = 8 of Oslo's BOLT-BOX",
    "1 of Pune's 8841 is 96 of Lima's P-17",
  ]
}
