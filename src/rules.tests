import ./helpers { all_chars, rule }

// Lists every position in the word at which the rule applies.
fn places(rule: Rule, word: Str) -> List<Int> {
  patterns = compile([rule], true)
  letters = word.char_list()
  List.filled_by(letters.size, at => at).filter(at => patterns[0].applies(letters, at))
}

fn refusal(bad: Rule, keep_accents: Bool = false) -> Text {
  _ = compile([rule("a"), bad], keep_accents) catch problem { return "{problem}" }
  "accepted"
}

test "a rule applies where all of its letters are" {
  expect places(rule("ch"), "chicha c") == [0, 3]
  expect places(rule("CH"), "ach") == [1]
  expect places(rule("C\u{327}"), "cç") == [1]
}

test "a rule can ask for an edge of the word, or for any letter" {
  expect places(rule("a", preceded_by: [:edge]), "aaa") == [0]
  expect places(rule("a", followed_by: [:edge]), "aaa") == [2]
  expect places(rule("a", preceded_by: [:any_letter], followed_by: [:any_letter]), "aaa") == [1]
}

test "one_of needs a letter, and none_of is also satisfied by an edge" {
  expect places(rule("c", followed_by: [:one_of("EI")]), "cecacic") == [0, 4]
  expect places(rule("c", followed_by: [:none_of("ei")]), "cecacic") == [2, 6]
  expect places(rule("c", preceded_by: [:none_of("s")]), "cscac") == [0, 4]
}

test "a context of several places is in the order of the word" {
  expect places(rule("x", preceded_by: [:one_of("a"), :one_of("b")]), "baxabx") == [5]
  expect places(rule("x", preceded_by: [:edge, :one_of("a")]), "axax") == [1]
  expect places(rule("x", followed_by: [:one_of("e"), :edge]), "xexe") == [2]
}

test "a rule that could never work is refused, with its position" {
  expect refusal(rule("")) == "rule 1 has no letters"
  expect refusal(Rule { letters: "a", readings: [] }).starts_with("rule 1 has no readings")
  empty = "rule 1 has a neighbor that lists no letters"
  expect refusal(rule("a", preceded_by: [:one_of("")])) == empty
  expect refusal(rule("a", followed_by: [:none_of("")])) == empty
}

test "a rule can't name text that words never hold" {
  expect refusal(rule("o'")) == `rule 1 has "o'", which in a word is read as "o"`
  expect refusal(rule("ç")) == `rule 1 has "ç", which in a word is read as "c"`
  expect refusal(rule("ç"), keep_accents: true) == "accepted"
  expect refusal(rule("a", preceded_by: [:one_of("ßz")]), keep_accents: true)
    == `rule 1 has "ßz", which in a word is read as "ssz"`
}

fn two_places(letter: Str) -> Text {
  "rule 1 has a neighbor that lists \"{letter}\", which takes two places in a word"
    + " (to list an accent by itself, put it first)"
}

// Unicode has no single character for any of these.
test "a neighbor can't list a letter that takes two places" {
  expect refusal(rule("k", preceded_by: [:one_of("ẹ\u{301}")]), keep_accents: true)
    == two_places("ẹ\u{301}")
  expect refusal(rule("k", followed_by: [:none_of("aọ\u{300}")]), keep_accents: true)
    == two_places("ọ\u{300}")
  expect refusal(rule("र", followed_by: [:one_of(each("ज\u{93c}", "\u{95b}"))]))
    == two_places("ज\u{93c}")
}

test "such a letter can be a rule's letters, or two neighbors" {
  word = "ẹkẹ\u{301}kọ\u{301}k"
  expect places(rule("ẹ\u{301}"), word) == [2]
  expect places(rule("k", preceded_by: [:one_of("ẹ"), :one_of("\u{301}")]), word) == [4]
}

test "a neighbor can list accents first, and vowel signs anywhere" {
  expect places(rule("k", preceded_by: [:one_of("\u{300}\u{301}ẹ")]), "ẹkọ\u{301}kak") == [1, 4]
  expect places(rule("क", followed_by: [:one_of("अए\u{947}\u{93e}\u{94d}")]), "केकक्") == [0, 3]
  expect places(rule("k", followed_by: [:one_of("e\u{301}")]), "keké") == [2]
}

fn in_small_letters(text: Str) -> Text { unicode.nfc(unicode.lower_simple(text)) }

// Returns the letters that a rule for this text reads, or none if it's refused.
fn read_by_rule(written: Str, keep_accents: Bool) -> List<Char>? {
  patterns = compile([rule(written)], keep_accents) catch _ { return none }
  patterns[0].letters
}

// Returns the letters that fit a neighbor with this list, or none if it's refused.
fn read_by_neighbor(written: Str, keep_accents: Bool) -> List<Char>? {
  patterns = compile([rule("a", preceded_by: [:one_of(written)])], keep_accents) catch _ {
    return none
  }

  :one_of(letters) = patterns[0].preceded_by[0] else panic("a neighbor keeps its kind")
  letters
}

test "whatever character a rule is accepted with, it reads that one, in either case" {
  set_time_limit(120s)
  keep_accents = each(false, true)
  var misread = Set<Char>()
  for char in all_chars() {
    // A mark may be read differently when it's on a letter.
    for (written, accepted) in [
      ("{char}", read_by_rule("{char}", keep_accents)),
      ("α{char}", read_by_rule("α{char}", keep_accents)),
      ("{char}", read_by_neighbor("{char}", keep_accents)),
    ] {
      letters = accepted else continue
      if in_small_letters(text_of(letters)) != in_small_letters(written) { misread.add(char) }
    }
  }

  expect text_of(misread.keys()) == ""
}

// These are all the diacritics that Unicode joins to a letter: the common accents, the Arabic madda
// and hamzas, the Devanagari and Kaithi nuktas, and the Japanese voicing marks.
fn is_joining_diacritic(char: Char) -> Bool {
  Int(char) is 0x300..=0x36f | 0x653..=0x655 | 0x93c | 0x110ba | 0x3099..=0x309a
}

// Returns each letter that a rule may hold, and that Unicode makes by joining characters.
fn joined_letters(keep_accents: Bool) -> List<Char> {
  all_chars()
    .filter(char => unicode.nfd("{char}").char_count() > 1)
    .filter(char => read_by_rule("{char}", keep_accents) is some(letters) and letters == [char])
}

test "a list of any letter's pieces is refused, or else fits just what it lists" {
  set_time_limit(120s)
  keep_accents = each(false, true)
  for whole in joined_letters(keep_accents) {
    pieces = unicode.nfd("{whole}").char_list()
    expect read_by_neighbor("{whole}", keep_accents) == [whole]
    if unicode.is_letter(pieces[0]) and pieces[1..].all(is_joining_diacritic) {
      expect read_by_neighbor(text_of(pieces), keep_accents) == [whole]
      continue
    }

    last = pieces[pieces.size - 1]
    start = unicode.nfc(text_of(pieces[..pieces.size - 1]))

    // Some pieces join even across another mark, such as the Vedic tone U+0951.
    lists: List<Text> = [
      text_of(pieces),
      text_of(pieces.reversed()),
      "a{start}{last}b",
      "{start}\u{951}{last}",
      "{whole}{start}{last}",
      "{last}{start}{last}{start}",
    ]

    for listed in lists {
      if read_by_neighbor(listed, keep_accents) is some(letters) {
        expect letters.sorted() == listed.char_list().sorted()
      }
    }

    apart = "{start}\u{93e}{last}"
    expect read_by_neighbor(apart, keep_accents) == apart.char_list()
  }
}
