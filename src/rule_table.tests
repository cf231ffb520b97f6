import ./chars { text_of }
import ./helpers { rule }
import ./rules { Rule, compile }

// Shows each segment's letters, followed by the position of its rule.
fn split(table: [Rule], word: Str) -> Text {
  letters = word.char_list()
  RuleTable.new(compile(table, false))
    .split(letters)
    .map(segment => {
      position = if segment.rule is some(position) { "{position}" } else { "?" }
      "{text_of(letters[segment.start..segment.end])}{position}"
    })
    .join(" ")
}

test "the longest rule wins, wherever it is in the table" {
  expect split([rule("s"), rule("sch"), rule("sc")], "schscs") == "sch1 sc2 s0"
}

test "table order settles a tie" {
  expect split([rule("c", followed_by: [:one_of("e")]), rule("c"), rule("c")], "cec") == "c0 e? c1"
}

test "context doesn't make a rule longer" {
  expect split([rule("c"), rule("c", followed_by: [:one_of("e")])], "ce") == "c0 e?"
}

test "a longer rule whose context fails gives way to a shorter one" {
  expect split([rule("gh", followed_by: [:edge]), rule("g")], "ghgh") == "g1 h? gh0"
}

test "a word is read from the left, even if a longer rule starts later" {
  expect split([rule("ab"), rule("bcd")], "abcd") == "ab0 c? d?"
}

test "an empty table and an empty word are fine" {
  expect split([], "ab") == "a? b?"
  expect split([rule("a")], "") == ""
}
