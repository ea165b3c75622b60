import system { FakeLog, FakeStdout }

test "the whole leaf is selected" {
  var stdout = FakeStdout.new()
  code = with Console = edit stdout, Log = FakeLog.new() { main() }
  expect code == 0

  (halfway, closed) = stdout.out.utf8_lossy().cut_text("Closed")
  expect halfway.contains("++")
  expect closed?.ends_with("One click selected 705 pixels.\n") == true
  expect closed?.contains(" .") == false
}
