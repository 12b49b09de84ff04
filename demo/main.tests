import system { FakeLog, FakeStdout }

test "the long name spills, and is cut where it's too wide" {
  var stdout = FakeStdout.new()
  code = with Console = edit stdout, Log = FakeLog.new() { main() }
  expect code == 0
  text = stdout.out.utf8_lossy()
  expect text.lines().has("apricot  Hubbardston Nonesuch apple  sage")
  expect text.lines().has("Hubbardston Nonesuch ap>")
}
