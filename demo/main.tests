import system { FakeLog, FakeStdout }

test "the demo shows a range, a clash and an unreachable shortcut" {
  var stdout = FakeStdout.new()
  code = with Console = edit stdout, Log = FakeLog.new() { main() }
  printed = stdout.out.utf8_lossy()
  lines = printed.lines().map(line => line.words().list().join(" "))

  expect code == 0
  expect lines.has("Go to tab ⌥1–9 Option-1–9 Option 1 through 9")
  expect lines.has("Clash: Ctrl+Shift+7 is Comment and Numbered list")
  expect lines.has(
    "Unreachable: Indent (Primary+]), as control is already needed to type that character"
  )
}
