import soundalike { Encoding, Rule, Scheme, soundex }
import unicode

fn code(word: Str) -> Text { soundex().encode(word).keys.join(" ") }

test "the National Archives' examples" {
  expect code("Washington") == "W252" and code("Lee") == "L000"
  expect code("Gutierrez") == "G362" and code("Pfister") == "P236"
  expect code("Jackson") == "J250" and code("Tymczak") == "T522"
  expect code("Ashcraft") == "A261" and code("VanDeusen") == "V532"
}

test "Knuth's examples" {
  expect code(each("Euler", "Ellery")) == "E460" and code("Lloyd") == "L300"
  expect code("Gauss") == "G200" and code("Ghosh") == "G200" and code("Ladd") == "L300"
  expect code("Hilbert") == "H416" and code("Heilbronn") == "H416"
  expect code("Knuth") == "K530" and code("Kant") == "K530"
  expect code("Lukasiewicz") == "L222" and code("Lissajous") == "L222"
}

test "accents, punctuation, digits and other scripts don't change a code" {
  expect code("Émile") == "E540" and code("Łukasiewicz") == "L222"
  expect code(" o'Brien") == "O165" and code("van Deusen") == "V532"
  expect code("3M") == "M000" and code("Bob-Иb") == "B100"
}

test "an Icelandic name has the code of its English spelling" {
  expect code(each("Thordur", "Þórður")) == "T636"
  expect code(each("Hafthor", "Hafþór")) == "H136"
}

// The ranges are Latin-1 with Latin Extended-A, and the letters that Romanian and Vietnamese add.
test "no Latin letter of a European or Vietnamese name is skipped" {
  (first, last) =
    each((0xc0, 0x17f), (0x218, 0x21b), (0x1a0, 0x1a1), (0x1af, 0x1b0), (0x1ea0, 0x1ef9))
  var skipped = ""
  for point in first..=last {
    char = try Char.of(u32(point))
    if unicode.is_letter(char) and code("{char}") == "" { skipped.push_char(char) }
  }

  expect skipped == ""
}

test "a word with no Latin letters has no code" {
  expect soundex().encode(each("", "42", "Иван")).keys == []
}

test "Soundex can be the start of a caller's own table" {
  base = soundex()
  silent_gh = Rule { letters: "gh", preceded_by: [:any_letter], readings: ["2", ""] }
  expect Scheme.new(base.rules + [silent_gh], base.options).encode("Wright").keys
    == ["W623", "W630"]
}

// The textbook algorithm, for a word in capitals.
fn textbook(word: [u8]) -> Text {
  digits = "01230120022455012623010202"
  var key = "{Char(word[0])}", last = digits[word[0] - 'A']
  for letter in word[1..] {
    if letter is 'H' | 'W' { continue }
    digit = digits[letter - 'A']
    if digit != '0' and digit != last { key.push_char(Char(digit)) }
    last = digit
  }

  "{key}000".first_bytes(4)
}

type Capital = u8 where 'A' <= it <= 'Z'

test "any word has the textbook's code" (first: Capital, rest: List<Capital>) {
  word = [u8(first)] + rest.map(letter => u8(letter))
  expect soundex().encode(word.utf8_lossy())
    == Encoding { keys: [textbook(word)], is_truncated: false }
}

test "every word of three letters has the textbook's code" {
  scheme = soundex()
  for n in 0..26 * 26 * 26 {
    word = [u8(n % 26 + 'A'), u8(n / 26 % 26 + 'A'), u8(n / 676 + 'A')]
    expect scheme.encode(word.utf8_lossy()).keys == [textbook(word)]
  }
}

// These are two consonants of one class, one of another, a vowel and an H. Six of them are enough
// to fill a code and run past its end, with repeats on the way.
test "every word of up to six letters of each kind has the textbook's code" {
  set_time_limit(120s)
  scheme = soundex()
  var words: List<Text> = [""]
  for _ in 0..6 {
    words = words.flat_map(word => "BPTAH".char_list().map(letter => "{word}{letter}"))
    for word in words { expect scheme.encode(word).keys == [textbook(word)] }
  }
}

test "a special case fires in front of Soundex's rules, and is legal but hidden behind them" {
  base = soundex()
  silent_g: List<Rule> = [Rule { letters: "g", followed_by: [:one_of("h")], readings: [""] }]
  expect Scheme.new(silent_g + base.rules, base.options).encode("Wright").keys == ["W630"]
  expect Scheme.new(base.rules + silent_g, base.options).encode("Wright").keys == ["W623"]
}

test "a rule in front of Soundex's loses its sounds at the start of a word" {
  base = soundex()
  ph: List<Rule> = [Rule { letters: "ph", readings: ["1"] }]
  scheme = Scheme.new(ph + base.rules, base.options)
  expect scheme.encode("Philip").keys == ["P410"] and scheme.encode("Filip").keys == ["F410"]
}
