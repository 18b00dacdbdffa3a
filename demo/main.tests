import system { FakeLog, FakeStdout }

test "the demo shows a user's own and their team's documents, apart from one on hold" {
  var stdout = FakeStdout.new()
  code = with Console = edit stdout, Log = FakeLog.new() { main() }
  expect code == 0
  expect stdout.out.utf8_lossy()
    .ends_with("Afterward:    doc.on_hold != true\n\nMay read Roadmap\nMay read Diary\n")
}
