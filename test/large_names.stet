// Runs the name index on large inputs, checks the answers, and prints how long each took.

import random
import soundalike { NameIndex, soundex }
import ./support/timing { check, index_without, removals }

fn random_word(edit rng: random.Rng, letters: Str, size: Int) -> Text {
  var word = ""
  for _ in 0..size { word.push_char(Char(letters[rng.below(letters.size)])) }
  word
}

fn random_words(edit rng: random.Rng, count: Size) -> List<Text> {
  List.filled_by(count, _ => random_word(edit rng, "abcdefghiklmnoprstuvwy", 4 + rng.below(7)))
}

// As in life, a few words are far commoner than the rest. Every name starts with "Dr".
fn random_names(count: Size) -> List<Text> {
  var rng = random.new(1)
  given = random_words(edit rng, 2000)
  family = random_words(edit rng, 100_000)
  List.filled_by(count, _ => {
    first = given[rng.below(1 + rng.below(given.size))]
    "Dr {first} {family[rng.below(1 + rng.below(family.size))]}"
  })
}

fn index_of(names: [Text]) -> NameIndex<Int> {
  :names(index) = index_without(:names(NameIndex.new(soundex())), names, _ => false)
    else panic("an index keeps its kind")

  index
}

fn directory(count: Size) {
  names = random_names(count)
  start = Clock.monotonic()
  index = index_of(names + ["Dr Quist"])
  check(index.entries.size == count + 1, "adding {count} names", start)
  search_directory(index, names[..1000])
}

fn search_directory(index: NameIndex<Int>, names: [Text]) {
  var start = Clock.monotonic()
  is_first = names.all(name => index.search(name, best: 10).matches[0].name == name)
  check(is_first, "{names.size} searches for a name as it was stored", start)

  start = Clock.monotonic()
  total = names.sum(name => index.search(name.words().list()[2], best: 10).total)
  check(total >= names.size, "{names.size} searches for a family name, with {total} matches", start)

  count = index.entries.size
  start = Clock.monotonic()
  check(index.search("Dr", best: 10).total == count, "the best 10 of {count} matches", start)
  for_every_name = Clock.monotonic() - start

  start = Clock.monotonic()
  check(index.search("Dr").matches.size == count, "all of {count} matches", start)

  // Only one name has a Q. If these went through every name, they'd take far longer than one search
  // that has to, however fast the machine is.
  start = Clock.monotonic()
  for _ in 0..500 {
    if ["Dr Quest", "Quest Dr"].any(query => index.search(query).total != 1) { panic("one Quist") }
  }

  is_quick = Clock.monotonic() - start < for_every_name
  check(is_quick, "1000 searches for a rare word beside a common one", start)
}

fn thirty_alike() {
  index = index_of(["Jon ".repeat(30)])
  start = Clock.monotonic()
  is_right = index.search("John ".repeat(30)).matches[0].distance == 30
    and index.search("John ".repeat(31)).total == 0
  check(is_right and Clock.monotonic() - start < 1s, "30 and 31 words that sound alike", start)
}

// All of these words have the key J500, in many spellings.
fn alike_name(edit rng: random.Rng, count: Size) -> Text {
  List.filled_by(count, _ => "J{random_word(edit rng, "aeiouh", rng.below(6))}n").join(" ")
}

fn many_alike(heard: Size, stored: Size) {
  var rng = random.new(2)
  index = index_of([alike_name(edit rng, stored), "Jon ".repeat(stored)])
  query = alike_name(edit rng, heard)
  start = Clock.monotonic()
  matches = index.search(query).matches
  is_right = matches.size == 2
    and matches.all(hit => Set.of(hit.pairs.map(pair => pair.position)).size == heard)
  check(is_right, "{heard} words against {stored} that all sound alike", start)
}

fn long_words(size: Size) {
  index = index_of(["J{"o".repeat(size)}n"])
  start = Clock.monotonic()
  distance = index.search("J{"a".repeat(size)}n").matches[0].distance
  check(distance == size, "two words of {size} letters", start)
}

fn main() {
  directory(1_000_000)
  removals("names", :names(NameIndex.new(soundex())), random_names(1_000_000))
  thirty_alike()
  many_alike(300, 300)
  many_alike(1000, 1000)
  many_alike(3, 200_000)
  long_words(10_000)
}
