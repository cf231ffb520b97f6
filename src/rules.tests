// What a rule may hold, how that's read, and how the rest is refused. This covers spelling.stet
// too. Where a rule applies is in patterns.tests, and which one wins is in rule_table.tests.

import ./helpers { all_chars, places, rule }
import ./options { Options }
import ./scheme { Scheme }

const good = Rule { letters: "a", readings: ["X"] }

fn refusal(table: [Rule], keep_accents: Bool = false) -> Text {
  _ = Scheme.new(table, Options { keep_accents }) catch problem { return "{problem}" }
  "accepted"
}

// Says whether the rule reads the start of the word.
fn fires(only: Rule, word: Str, keep_accents: Bool) -> Bool {
  Scheme.new([only], Options { keep_accents }).encode(word).keys[0].starts_with(only.readings[0])
}

// Returns the letters that a rule for this text reads, or none if it's refused.
fn read_by_rule(written: Str, keep_accents: Bool) -> List<Char>? {
  patterns = compile([rule(written)], keep_accents) catch _ { return none }
  patterns[0].letters
}

// Returns the letters that fit a neighbor with this list, or none if it's refused.
fn read_by_neighbor(written: Str, keep_accents: Bool) -> List<Char>? {
  patterns = compile([rule("a", preceded_by: [:one_of(written)])], keep_accents) catch _ {
    return none
  }

  :one_of(letters) = patterns[0].preceded_by[0] else panic("a neighbor keeps its kind")
  letters
}

// Which mistake is reported.

test "a rule that could never work is refused, with its position" {
  expect refusal([good, rule("")]) == "rule 1 has no letters"
  expect refusal([good, Rule { letters: "a", readings: [] }]).starts_with("rule 1 has no readings")
  empty = "rule 1 has a neighbor that lists no letters"
  expect refusal([good, rule("a", preceded_by: [:one_of("")])]) == empty
  expect refusal([good, rule("a", followed_by: [:none_of("")])]) == empty
}

test "a refusal names the first bad rule of a table" {
  rules: List<Rule> = [good, Rule { letters: "b", readings: [] }, rule("")]
  expect Scheme.new(rules) fails InvalidRule { rule: 1, flaw: :no_readings }
}

test "a refusal names a rule's first mistake, in its letters, its readings, then each context" {
  expect refusal([Rule { letters: "?", readings: [] }])
    == `rule 0 has "?", which in a word is read as ""`
  expect refusal([Rule { ..rule("a", followed_by: [:one_of("ς")]), preceded_by: [:one_of("ß")] }])
    == `rule 0 has "ß", which in a word is read as "ss"`
  expect refusal([Rule { letters: "a", readings: [], preceded_by: [:one_of("ß")] }])
    .starts_with("rule 0 has no readings")
}

// Text that no word holds once it's read, in a rule's letters or in a neighbor's list.

test "a rule can't name text that words never hold" {
  expect refusal([good, rule("o'")]) == `rule 1 has "o'", which in a word is read as "o"`
  expect refusal([good, rule("ç")]) == `rule 1 has "ç", which in a word is read as "c"`
  expect refusal([good, rule("ç")], keep_accents: true) == "accepted"
  expect refusal([good, rule("a", preceded_by: [:one_of("ßz")])], keep_accents: true)
    == `rule 1 has "ßz", which in a word is read as "ssz"`
}

test "a rule can't hold a small letter that's read as another" {
  keep_accents = each(false, true)
  expect refusal([rule("ς", "")], keep_accents) == `rule 0 has "ς", which in a word is read as "σ"`
  expect refusal([rule("ος", "")], keep_accents)
    == `rule 0 has "ος", which in a word is read as "οσ"`
  expect refusal([rule("ſ", "")], keep_accents) == `rule 0 has "ſ", which in a word is read as "s"`
  expect refusal([rule("α", "", followed_by: [:one_of("σς")])], keep_accents)
    == `rule 0 has "σς", which in a word is read as "σσ"`
}

test "a rule can't hold an iota that's written under or beside a letter" {
  keep_accents = each(false, true)
  iota = each("\u{345}", "\u{1fbe}")
  expect refusal([rule(iota, "")], keep_accents)
    == "rule 0 has \"{iota}\", which in a word is read as \"ι\""
}

test "a rule can hold capitals, and small letters that are read as their own capitals" {
  expect refusal([rule(each("ΟΣ", "ϴ", "Ꭰ", "ꭰ"), "")], each(false, true)) == "accepted"
}

test "a rule for a final sigma asks for the edge" {
  scheme = Scheme.new([rule("σ", "", followed_by: [:edge])])
  expect scheme.encode(each("Κώστας", "ΚΩΣΤΑΣ", "Κώστα")).keys == ["ΚΩΣΤΑ"]
  expect not scheme.compare("Σάρα", "Άρα").is_match
}

test "a rule's letters and a neighbor's list may begin with a mark" {
  before_acute = rule("ẹ", followed_by: [:one_of("\u{301}")])
  expect fires(before_acute, "ẹ\u{301}", true) and not fires(before_acute, "ẹ", true)
  expect Scheme.new([rule("\u{9be}", "A")]).encode("কা").keys == ["কA"]
}

test "a Korean syllable is one letter, so a rule for a piece of it doesn't fire" {
  expect Scheme.new([rule("\u{1100}", "K")]).encode("김").keys == ["김"]
  expect Scheme.new([rule("김", "KIM")]).encode("김").keys == ["KIM"]
}

fn in_small_letters(text: Str) -> Text { unicode.nfc(unicode.lower_simple(text)) }

test "whatever character a rule is accepted with, it reads that one, in either case" {
  set_time_limit(120s)
  keep_accents = each(false, true)
  var misread = Set<Char>()
  for char in all_chars() {
    // A mark may be read differently when it's on a letter.
    for (written, accepted) in [
      ("{char}", read_by_rule("{char}", keep_accents)),
      ("α{char}", read_by_rule("α{char}", keep_accents)),
      ("{char}", read_by_neighbor("{char}", keep_accents)),
    ] {
      letters = accepted else continue
      if in_small_letters(text_of(letters)) != in_small_letters(written) { misread.add(char) }
    }
  }

  expect text_of(misread.keys()) == ""
}

// Diacritics in a neighbor's list.

test "a neighbor can list a letter and its accents" {
  scheme =
    Scheme.new([rule("c", "S", followed_by: [:one_of("e\u{301}")])], Options { keep_accents: true })
  expect scheme.encode("cé").keys == ["SÉ"] and scheme.encode("ce").keys == ["CE"]
  expect fires(rule("c", "S", followed_by: [:one_of("E\u{302}\u{323}")]), "cệ", true)
}

fn two_places(letter: Str) -> Text {
  "rule 1 has a neighbor that lists \"{letter}\", which takes two places in a word"
    + " (to list an accent by itself, put it first)"
}

// Unicode has no single character for any of these.
test "a neighbor can't list a letter that takes two places" {
  expect refusal([good, rule("k", preceded_by: [:one_of("ẹ\u{301}")])], keep_accents: true)
    == two_places("ẹ\u{301}")
  expect refusal([good, rule("k", followed_by: [:none_of("aọ\u{300}")])], keep_accents: true)
    == two_places("ọ\u{300}")
  expect refusal([good, rule("र", followed_by: [:one_of(each("ज\u{93c}", "\u{95b}"))])])
    == two_places("ज\u{93c}")
}

test "a letter that takes two places can be a rule's letters, or two neighbors" {
  word = "ẹkẹ\u{301}kọ\u{301}k"
  expect places(rule("ẹ\u{301}"), word) == [2]
  expect places(rule("k", preceded_by: [:one_of("ẹ"), :one_of("\u{301}")]), word) == [4]
}

test "a neighbor can list accents first, and vowel signs anywhere" {
  expect places(rule("k", preceded_by: [:one_of("\u{300}\u{301}ẹ")]), "ẹkọ\u{301}kak") == [1, 4]
  expect places(rule("क", followed_by: [:one_of("अए\u{947}\u{93e}\u{94d}")]), "केकक्") == [0, 3]
  expect places(rule("k", followed_by: [:one_of("e\u{301}")]), "keké") == [2]
}

// Says whether the scheme is accepted, and takes `other` for the neighbor that's listed.
fn is_mistaken_for(other: Str, listed: Str, options: Options) -> Bool {
  rules: List<Rule> = [
    Rule { letters: "1", preceded_by: [:one_of(listed)], readings: ["!"] },
    Rule { letters: "1", followed_by: [:one_of(listed)], readings: ["!"] },
  ]

  scheme = Scheme.new(rules, options) catch _ { return false }
  scheme.encode("1{other}1").keys[0].has('!')
}

// The marks are the general accents, Hebrew and Arabic vowels, and Devanagari and Bengali nuktas.
// U+0345 isn't among them, as it's read as the letter iota.
test "a neighbor with a diacritic is never taken for the bare letter, or for another one" {
  options = Options { keep_accents: each(false, true) }
  (first, last) = each(
    (0x300, 0x344),
    (0x346, 0x36f),
    (0x5b0, 0x5bd),
    (0x64b, 0x655),
    (0x93c, 0x93c),
    (0x9bc, 0x9bc),
  )
  for point in first..=last {
    mark = try Char.of(u32(point))
    for letter in "eqẹаαבبजয".chars {
      expect not is_mistaken_for("{letter}", "{letter}{mark}", options)
      expect not is_mistaken_for("x{mark}", "{letter}{mark}", options)
    }
  }
}

// Characters in a neighbor's list that Unicode joins or splits.

// Bengali's vowel signs e and aa, U+09C7 and U+09BE, join into its o, U+09CB.
test "a neighbor can't list characters that would join into one" {
  listed = "\u{9bf}\u{9c7}\u{9be}"
  neighbor = each(Neighbor.one_of(listed), Neighbor.none_of(listed))
  expect refusal([rule("ক", followed_by: [neighbor])], each(false, true))
    == "rule 0 has a neighbor that lists characters which would join into \"\u{9cb}\""
      + " (reorder them, or write the joined letter as one character)"
}

test "a neighbor can list characters that join, in an order in which they don't" {
  keep_accents = each(false, true)
  reordered = rule("ক", followed_by: [:one_of("\u{9be}\u{9bf}\u{9c7}")])
  expect fires(reordered, each("কি", "কে", "কা"), keep_accents)
  expect not fires(reordered, "ক\u{9cb}", keep_accents)
}

test "characters that are refused for joining in a list may join in a word, or a rule's letters" {
  keep_accents = each(false, true)
  word = each("ক\u{9cb}", "ক\u{9c7}\u{9be}")
  expect fires(rule("ক", followed_by: [:one_of("\u{9cb}")]), word, keep_accents)
  expect fires(rule("ক\u{9c7}\u{9be}"), word, keep_accents)
}

test "a listed character that Unicode always splits in two stands for each of its pieces" {
  before_gha = rule("a", followed_by: [:one_of("\u{f43}")])
  expect fires(before_gha, each("a\u{f43}", "a\u{f42}", "a\u{fb7}"), false)
  expect not fires(before_gha, "a\u{f40}", false)
}

// These are all the diacritics that Unicode joins to a letter: the common accents, the Arabic madda
// and hamzas, the Devanagari and Kaithi nuktas, and the Japanese voicing marks.
fn is_joining_diacritic(char: Char) -> Bool {
  Int(char) is 0x300..=0x36f | 0x653..=0x655 | 0x93c | 0x110ba | 0x3099..=0x309a
}

// Returns each letter that a rule may hold, and that Unicode makes by joining characters.
fn joined_letters(keep_accents: Bool) -> List<Char> {
  all_chars()
    .filter(char => unicode.nfd("{char}").char_count() > 1)
    .filter(char => read_by_rule("{char}", keep_accents) is some(letters) and letters == [char])
}

test "a list of any letter's pieces is refused, or else fits just what it lists" {
  set_time_limit(120s)
  keep_accents = each(false, true)
  for whole in joined_letters(keep_accents) {
    pieces = unicode.nfd("{whole}").char_list()
    expect read_by_neighbor("{whole}", keep_accents) == [whole]
    if unicode.is_letter(pieces[0]) and pieces[1..].all(is_joining_diacritic) {
      expect read_by_neighbor(text_of(pieces), keep_accents) == [whole]
      continue
    }

    last = pieces[pieces.size - 1]
    start = unicode.nfc(text_of(pieces[..pieces.size - 1]))

    // Some pieces join even across another mark, such as the Vedic tone U+0951.
    lists: List<Text> = [
      text_of(pieces),
      text_of(pieces.reversed()),
      "a{start}{last}b",
      "{start}\u{951}{last}",
      "{whole}{start}{last}",
      "{last}{start}{last}{start}",
    ]

    for listed in lists {
      if read_by_neighbor(listed, keep_accents) is some(letters) {
        expect letters.sorted() == listed.char_list().sorted()
      }
    }

    apart = "{start}\u{93e}{last}"
    expect read_by_neighbor(apart, keep_accents) == apart.char_list()
  }
}
