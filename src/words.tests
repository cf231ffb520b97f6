import ./chars { text_of }
import ./helpers { all_chars }
import ./options { Options }
import ./rules { Rule }
import ./soundex

fn texts(name: Str) -> List<Text> { words_of(soundex.build(), name).map(word => word.text) }

test "a name is divided at spaces, dashes and some punctuation" {
  expect texts("Smith-Lee,  J.R. (Jo/Joe) & Al;Bo:Cy")
    == ["Smith", "Lee", "J", "R", "Jo", "Joe", "Al", "Bo", "Cy"]
  expect texts("Pat\u{a0}O’Brien—Müller") == ["Pat", "O’Brien", "Müller"]
}

test "just the characters on the list divide a name" {
  spaces = "\t\n\u{b}\u{c}\r \u{85}\u{a0}\u{1680}\u{2000}\u{2001}\u{2002}\u{2003}\u{2004}\u{2005}"
    + "\u{2006}\u{2007}\u{2008}\u{2009}\u{200a}\u{2028}\u{2029}\u{202f}\u{205f}\u{3000}"
  dashes = "-\u{58a}\u{5be}\u{1400}\u{1806}\u{2010}\u{2011}\u{2012}\u{2013}\u{2014}\u{2015}\u{2e17}"
    + "\u{2e1a}\u{2e3a}\u{2e3b}\u{2e40}\u{2e5d}\u{301c}\u{3030}\u{30a0}\u{fe31}\u{fe32}\u{fe58}"
    + "\u{fe63}\u{ff0d}\u{10d6e}\u{10ead}"
  signs = ",.;:/&()"
  full_width = text_of(signs.char_list().filter_map(sign => Char.of(u32(Int(sign) + 0xfee0))))
  other_scripts = "\u{30fb}\u{ff65}\u{3001}\u{3002}\u{60c}\u{61b}"

  dividers = all_chars(below: 0x11_0000).filter(is_divider)
  expect dividers == "{spaces}{dashes}{signs}{full_width}{other_scripts}".char_list().sorted()
}

test "a word with no keys is left out, but a silent one isn't" {
  expect texts("Иван Smith 3") == ["Smith"]
  expect texts(each("", " - ", "? 3")) == []

  silent_h = Scheme.new([Rule { letters: "h", readings: [""] }])
  expect words_of(silent_h, "h ?").map(word => word.encoding.keys) == [[""]]
}

test "each word has its own edges and its own limit" {
  rules: List<Rule> = [
    Rule { letters: "c", readings: ["K", "S"] },
    Rule { letters: "e", followed_by: [:edge], readings: [""] },
  ]

  words = words_of(Scheme.new(rules, Options { max_readings: 2 }), "Ace Cecil Cox")
  expect words.map(word => word.encoding.keys) == [["AK", "AS"], ["KEKIL", "SEKIL"], ["KOX", "SOX"]]
  expect words.map(word => word.encoding.is_truncated) == [false, true, false]
}

test "a word's letters only have accents if the scheme keeps them" {
  keep_accents = each(false, true)
  words = words_of(Scheme.new([], Options { keep_accents }), "D’Aubigné")
  expect text_of(words[0].letters) == if keep_accents { "daubigné" } else { "daubigne" }
}
