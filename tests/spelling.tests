// How the text of a rule is read, and which text is refused.

import soundalike { InvalidRule, Neighbor, Options, Rule, Scheme }

fn rule(letters: Str, reading: Str, followed_by: [Neighbor] = []) -> Rule {
  Rule { letters, readings: [reading], followed_by }
}

fn refusal(only: Rule, keep_accents: Bool) -> Text {
  _ = Scheme.new([only], Options { keep_accents }) catch problem { return "{problem}" }
  "accepted"
}

test "a rule can't hold a small letter that's read as another" {
  keep_accents = each(false, true)
  expect refusal(rule("ς", ""), keep_accents) == `rule 0 has "ς", which in a word is read as "σ"`
  expect refusal(rule("ος", ""), keep_accents) == `rule 0 has "ος", which in a word is read as "οσ"`
  expect refusal(rule("ſ", ""), keep_accents) == `rule 0 has "ſ", which in a word is read as "s"`
  expect refusal(rule("α", "", [:one_of("σς")]), keep_accents)
    == `rule 0 has "σς", which in a word is read as "σσ"`
}

test "nor can it hold an iota that's written under or beside a letter" {
  keep_accents = each(false, true)
  iota = each("\u{345}", "\u{1fbe}")
  expect refusal(rule(iota, ""), keep_accents)
    == "rule 0 has \"{iota}\", which in a word is read as \"ι\""
}

test "a rule can hold capitals, and small letters that are read as their own capitals" {
  expect refusal(rule(each("ΟΣ", "ϴ", "Ꭰ", "ꭰ"), ""), each(false, true)) == "accepted"
}

test "a rule for a final sigma asks for the edge" {
  scheme = Scheme.new([rule("σ", "", [:edge])])
  expect scheme.encode(each("Κώστας", "ΚΩΣΤΑΣ", "Κώστα")).keys == ["ΚΩΣΤΑ"]
  expect not scheme.compare("Σάρα", "Άρα").is_match
}

// Says whether the rule reads the start of the word.
fn fires(only: Rule, word: Str, keep_accents: Bool) -> Bool {
  Scheme.new([only], Options { keep_accents }).encode(word).keys[0].starts_with(only.readings[0])
}

// Bengali's vowel signs e and aa, U+09C7 and U+09BE, join into its o, U+09CB.
test "a neighbor can't list characters that would join into one" {
  listed = "\u{9bf}\u{9c7}\u{9be}"
  neighbor = each(Neighbor.one_of(listed), Neighbor.none_of(listed))
  expect refusal(rule("ক", "X", [neighbor]), each(false, true))
    == "rule 0 has a neighbor that lists characters which would join into \"\u{9cb}\""
      + " (reorder them, or write the joined letter as one character)"
}

test "in another order, each of them is a neighbor" {
  keep_accents = each(false, true)
  reordered = rule("ক", "X", [:one_of("\u{9be}\u{9bf}\u{9c7}")])
  expect fires(reordered, each("কি", "কে", "কা"), keep_accents)
  expect not fires(reordered, "ক\u{9cb}", keep_accents)
}

test "they still join in a word, and in a rule's own letters" {
  keep_accents = each(false, true)
  word = each("ক\u{9cb}", "ক\u{9c7}\u{9be}")
  expect fires(rule("ক", "X", [:one_of("\u{9cb}")]), word, keep_accents)
  expect fires(rule("ক\u{9c7}\u{9be}", "X"), word, keep_accents)
}

test "a neighbor can list a letter and its accents" {
  scheme = Scheme.new([rule("c", "S", [:one_of("e\u{301}")])], Options { keep_accents: true })
  expect scheme.encode("cé").keys == ["SÉ"] and scheme.encode("ce").keys == ["CE"]
  expect fires(rule("c", "S", [:one_of("E\u{302}\u{323}")]), "cệ", true)
}

test "a rule's letters and a neighbor's list may begin with a mark" {
  before_acute = rule("ẹ", "X", [:one_of("\u{301}")])
  expect fires(before_acute, "ẹ\u{301}", true) and not fires(before_acute, "ẹ", true)
  expect Scheme.new([rule("\u{9be}", "A")]).encode("কা").keys == ["কA"]
}

test "a refusal names the first bad rule of a table" {
  rules: List<Rule> = [rule("a", "A"), Rule { letters: "b", readings: [] }, rule("", "X")]
  expect Scheme.new(rules) fails InvalidRule { rule: 1, flaw: :no_readings }
}

test "a refusal names a rule's first mistake, in its letters, its readings, then each context" {
  expect refusal(Rule { letters: "?", readings: [] }, false)
    == `rule 0 has "?", which in a word is read as ""`
  expect refusal(Rule { ..rule("a", "X", [:one_of("ς")]), preceded_by: [:one_of("ß")] }, false)
    == `rule 0 has "ß", which in a word is read as "ss"`
  expect refusal(Rule { letters: "a", readings: [], preceded_by: [:one_of("ß")] }, false)
    .starts_with("rule 0 has no readings")
}

test "a listed character that Unicode always splits in two stands for each of its pieces" {
  before_gha = rule("a", "X", [:one_of("\u{f43}")])
  expect fires(before_gha, each("a\u{f43}", "a\u{f42}", "a\u{fb7}"), false)
  expect not fires(before_gha, "a\u{f40}", false)
}

test "a Korean syllable is one letter, so a rule for a piece of it doesn't fire" {
  expect Scheme.new([rule("\u{1100}", "K")]).encode("김").keys == ["김"]
  expect Scheme.new([rule("김", "KIM")]).encode("김").keys == ["KIM"]
}
