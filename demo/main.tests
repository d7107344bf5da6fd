import system { FakeLog, FakeStdout }

test "the demo lists forms, marks answers and reports a bad card" {
  var stdout = FakeStdout.new()
  code = with Console = edit stdout, Log = FakeLog.new() { main() }
  expect code == 0
  lines = stdout.out.utf8_lossy().lines().map(line => "{line}")
  expect lines[..3] == ["colo(u)r", "  2 forms: color | colour", `  "Colour" is right`]
  expect lines.has(`  "a film actress" is wrong`)
  expect lines.last() == "  can't be used: the ending -ves has no clear place to attach (at byte 5)"
}
