import unicode
import ./chars { text_of }
import ./helpers { all_chars }

fn plain(word: Str) -> Text { text_of(letters_of(word, false)) }
fn accented(word: Str) -> Text { text_of(letters_of(word, true)) }

test "case, spaces and punctuation are dropped, and digits stay" {
  expect plain("O'Brien-Smith 3rd") == "obriensmith3rd"
  expect plain("O’Brien™") == "obrien"
  expect accented("D´Arcy") == "darcy"
  expect plain(each("", " ", "?!", "🙂", "❤\u{fe0f}")) == ""
}

test "accents are dropped unless they are asked for" {
  expect plain("Émile Bjørn Łukasz") == "emilebjornlukasz"
  expect accented("Émile Bjørn Łukasz") == "émilebjørnłukasz"
  expect plain("Sæþór") == "saethor" and accented("Sæþór") == "sæþór"
}

// These are Unicode's five blocks of combining marks that belong to no one script.
test "every general accent counts if accents are kept, and otherwise makes no difference" {
  (first, last) =
    each((0x300, 0x36f), (0x1ab0, 0x1aff), (0x1dc0, 0x1dff), (0x20d0, 0x20ff), (0xfe20, 0xfe2f))
  for code in first..=last {
    mark = try Char.of(u32(code))
    if mark == '\u{345}' { continue }  // This is read as the letter iota.

    for (start, end) in [("T", "s"), ("é", ""), ("й", "я"), ("2", "b"), ("क", "\u{93e}")] {
      expect plain("{start}{mark}{end}") == plain("{start}{end}")
    }

    if is_mark(mark) and not unicode.is_default_ignorable(mark) {
      expect accented("q{mark}") == unicode.nfc("q{mark}")
    }
  }
}

test "it doesn't matter how a letter was typed" {
  expect accented("E\u{301}") == "é"
  expect accented(each("ǰ", "J\u{30c}")) == "ǰ"  // Folding its case takes this one apart.
  expect accented("İpek") == "ipek"
  expect accented("Straße") == "strasse"
  expect accented("ﬁnn Ｓｍｉｔｈ 𝐒") == "finnsmiths"
  expect accented("so\u{ad}ft") == "soft"
}

test "a mark on a space or a symbol is dropped with it" {
  expect accented(each("a≠b", "a=\u{338}b")) == "ab"
  expect accented(each("O´Brien", "O \u{301}Brien")) == "obrien"
  expect accented("e\u{200d}\u{301}") == "é"
}

// Some characters vanish, and some letters turn into marks.
test "whatever a word starts with, it's read as after a space, and never starts with a mark" {
  set_time_limit(120s)
  keep_accents = each(false, true)
  for char in all_chars() {
    word = "{char}\u{301}\u{93e}b"
    letters = letters_of(word, keep_accents)
    expect not is_mark(letters[0])
    expect letters == letters_of(" {word}", keep_accents)
  }
}

test "a mark on a tatweel belongs to the letter that it stretches" {
  expect accented("ب\u{640}\u{64e}") == "ب\u{64e}"
  expect accented("ب\u{651}\u{640}\u{64e}") == accented("ب\u{651}\u{64e}")
}

test "other scripts keep their letters and vowel signs" {
  expect plain("Иван") == "иван"
  expect plain("हिन्दी") == "हिन्दी"
}

test "a rule may name a vowel sign alone, though a word can't be one" {
  expect rule_letters_of("\u{93f}", false) == ['\u{93f}']
  expect plain("\u{93f}") == ""
}

test "the shortcut for ASCII agrees with the general path" {
  word = "a{Char(u8(each(0..128)))}Z"
  keep_accents = each(false, true)
  expect letters_of(word, keep_accents) == letters_of("{word}—", keep_accents)
}

// Otherwise a rule that's spelled as its refusal suggests would be refused again.
test "letters that have been read are read the same way again" {
  set_time_limit(120s)
  keep_accents = each(false, true)
  for char in all_chars() {
    once = rule_letters_of("{char}", keep_accents)
    expect rule_letters_of(text_of(once), keep_accents) == once
  }
}

test "a character is read the same way whole or in pieces" {
  set_time_limit(120s)
  keep_accents = each(false, true)
  for char in all_chars() {
    word = "a{char}b"
    pieces = unicode.nfd(word)
    if pieces != word {
      expect letters_of(pieces, keep_accents) == letters_of(word, keep_accents)
    }
  }
}

test "a letter is read the same way in either case" {
  set_time_limit(120s)
  keep_accents = each(false, true)
  var exceptions = ""
  for char in all_chars() {
    word = "1{char}"  // A mark needs something to be on.
    for other in [unicode.upper(word), unicode.lower(word)] {
      if other != word and letters_of(other, keep_accents) != letters_of(word, keep_accents) {
        exceptions.push_char(char)
      }
    }
  }

  // I is the capital of both i and the dotless ı, so if those are told apart, one has to lose it.
  expect exceptions == if keep_accents { "ı" } else { "" }
}

// Unicode calls some punctuation letters, and text_search only drops that along with the accents.
test "all that keeping accents can add to a word is accents" {
  set_time_limit(120s)
  var exceptions = ""
  for char in all_chars() {
    if plain("{char}") == "" and not letters_of("{char}", true).all(is_mark) {
      exceptions.push_char(char)
    }
  }

  // The ʻokina works as an accent in Hawaiian and Uzbek.
  expect exceptions == "\u{2bb}"
}
