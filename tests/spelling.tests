// How the text of a rule is read, and which text is refused.

import soundalike { Neighbor, Options, Rule, Scheme }

fn rule(letters: Str, reading: Str, followed_by: [Neighbor] = []) -> Rule {
  Rule { letters, readings: [reading], followed_by }
}

fn refusal(only: Rule, keep_accents: Bool) -> Text {
  _ = Scheme.new([only], Options { keep_accents }) catch problem { return "{problem}" }
  "accepted"
}

test "a rule can't hold a small letter that's read as another" {
  keep_accents = each(false, true)
  expect refusal(rule("ς", ""), keep_accents) == `rule 0 has "ς", which in a word is read as "σ"`
  expect refusal(rule("ος", ""), keep_accents) == `rule 0 has "ος", which in a word is read as "οσ"`
  expect refusal(rule("ſ", ""), keep_accents) == `rule 0 has "ſ", which in a word is read as "s"`
  expect refusal(rule("α", "", [:one_of("σς")]), keep_accents)
    == `rule 0 has "σς", which in a word is read as "σσ"`
}

test "nor can it hold an iota that's written under or beside a letter" {
  keep_accents = each(false, true)
  iota = each("\u{345}", "\u{1fbe}")
  expect refusal(rule(iota, ""), keep_accents)
    == "rule 0 has \"{iota}\", which in a word is read as \"ι\""
}

test "a rule can hold capitals, and small letters that are read as their own capitals" {
  expect refusal(rule(each("ΟΣ", "ϴ", "Ꭰ", "ꭰ"), ""), each(false, true)) == "accepted"
}

test "a rule for a final sigma asks for the edge" {
  scheme = Scheme.new([rule("σ", "", [:edge])])
  expect scheme.encode(each("Κώστας", "ΚΩΣΤΑΣ", "Κώστα")).keys == ["ΚΩΣΤΑ"]
  expect not scheme.compare("Σάρα", "Άρα").is_match
}
