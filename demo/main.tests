import system { FakeLog, FakeStdout }

test "the demo's own rules find the Catherine that Soundex misses" {
  var stdout = FakeStdout.new()
  with Console = edit stdout, Log = FakeLog.new() {
    look_up("Soundex", soundex(), "Katrin")
    look_up("Own rules", english(), "Katrin")
  }

  expect stdout.out.utf8_lossy().lines().filter(line => not line.starts_with("    ")) == [
    "Soundex: Katrin is read as K365",
    "  Kathryn, extension 202, shares K365",
    "Own rules: Katrin is read as KTRN",
    "  Catherine, extension 201, shares KTRN",
    "  Kathryn, extension 202, shares KTRN",
  ]
}
