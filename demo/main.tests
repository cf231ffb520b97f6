import system { FakeLog, FakeStdout }

// Returns what a look-up prints, apart from its traces.
fn printed(title: Str, take scheme: Scheme, query: Str) -> List<Text> {
  var stdout = FakeStdout.new()
  with Console = edit stdout, Log = FakeLog.new() { look_up(title, scheme, query) }
  stdout.out.utf8_lossy()
    .lines()
    .filter(line => not line.starts_with("      "))
    .map(line => "{line}")
}

test "the demo's own rules find the Catherine that Soundex misses" {
  expect printed("Soundex", soundex(), "Katrin") == [
    "Soundex: Katrin is read as K365",
    "  Kathryn Smyth-Lee, extension 202, distance 2",
    "    Kathryn shares K365 with Katrin",
  ]

  expect printed("Own rules", english(), "Katrin") == [
    "Own rules: Katrin is read as KTRN",
    "  Kathryn Smyth-Lee, extension 202, distance 2",
    "    Kathryn shares KTRN with Katrin",
    "  Catherine Smith, extension 201, distance 4",
    "    Catherine shares KTRN with Katrin",
  ]
}

test "the demo looks up a full name, in any order" {
  expect printed("Soundex", soundex(), "Jonez, Filippa")
    == ["Soundex: Jonez, Filippa is read as J520, then F410", "  Nobody sounds like that."]

  expect printed("Soundex", soundex(), "Jonez, Philipa") == [
    "Soundex: Jonez, Philipa is read as J520, then P410",
    "  Philippa Jones, extension 206, distance 2",
    "    Jones shares J520 with Jonez",
    "    Philippa shares P410 with Philipa",
  ]
}

fn is_colleague(line: Text) -> Bool { line.contains("extension") }

test "the query in README.md finds one colleague with Soundex, and two with the demo's rules" {
  kathryn = "  Kathryn Smyth-Lee, extension 202, distance 3"
  catherine = "  Catherine Smith, extension 201, distance 4"
  expect printed("Soundex", soundex(), "Katrin Smith").filter(is_colleague) == [kathryn]
  expect printed("Own rules", english(), "Katrin Smith").filter(is_colleague)
    == [kathryn, catherine]
}
