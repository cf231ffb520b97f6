// Removes entries by a test that keeps state and prints. A claim can't call such a test, so this is
// a program and not a unit test: `stet prove` has to pass it, as it would an importer's.

import soundalike { Index, NameIndex, soundex }

fn is_first_asked(item: Int, edit asked: List<Int>) -> Bool {
  Console.print("asked about {item}")
  asked.push(item)
  asked.size == 1
}

fn main() {
  var words = Index<Int>.new(soundex()), names = NameIndex<Int>.new(soundex())
  for item, name in ["Robert", "Rubin", "Rupert"] {
    _ = words.add(name, item)
    _ = names.add(name, item)
  }

  var words_asked = List<Int>(), names_asked = List<Int>()
  is_right = words.remove_where(item => is_first_asked(item, edit words_asked)) == 1
    and names.remove_where(item => is_first_asked(item, edit names_asked)) == 1
    and words_asked == [0, 1, 2]
    and names_asked == [0, 1, 2]
    and words.search("Rubbert").matches.map(hit => hit.item) == [2]
    and names.search("Rubbert").matches.map(hit => hit.item) == [2]
  if not is_right { panic("wrong answer") }
}
