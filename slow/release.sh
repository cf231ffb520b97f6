#!/bin/sh
# Releases the programs that would make test/release.sh too slow for the gate: those with rarer
# kinds of item, and those with claims of their own.
. test/support/importers.sh

with_items floats 'type Item = F64?' 'F64(id) / 3.0'
with_items maps 'type Item = Map<Text, List<Int>>' 'Map.of_pairs([("ids", List.filled(2, id))])'
with_items trees 'type Item = leaf(Int) | branch(List<Item>)' ':branch([:leaf(id)])'
with_items tickets 'unique type Item { id: Int }' 'Item { id }' 'item.id == id'

# This one's own claims rest on the package's, so it has to prove those again.
cat > "$work/claims.stet" <<'END'
import sound/soundalike { Index, NameIndex, soundex }

data Person { id: Int, name: Text }

type Directory { words: Index<Person>, names: NameIndex<Person> }
  claim @words.entries.size == @names.entries.size

fn Directory.add(edit self, person: Person) {
  _ = @words.add(person.name, person)
  _ = @names.add(person.name, person)
}

fn positions(words: Index<Person>, query: Str) -> List<Size> {
  claim every position in result { position < words.entries.size }

  words.search(query).matches.map(found => found.position)
}

// Stet can't yet prove an importer's claim about a name search. README.md says so.
fn closest(names: NameIndex<Person>, query: Str) -> List<Int> {
  tested claim result.size <= 2

  names.search(query, best: 2).matches.map(found => found.item.id)
}

fn forget(edit words: Index<Person>, edit names: NameIndex<Person>, id: Int) {
  claim every entry in words.entries { entry.item.id != id }
  claim every entry in names.entries { entry.item.id != id }

  _ = words.remove_where(person => person.id == id)
  _ = names.remove_where(person => person.id == id)
}

fn main() {
  var directory = Directory { words: Index.new(soundex()), names: NameIndex.new(soundex()) }
  for id, name in ["Robert", "Rubin", "Rupert"] { directory.add(Person { id, name }) }

  var words = copy directory.words, names = copy directory.names
  forget(edit words, edit names, 0)
  Console.print("{closest(names, "Rubbert")} {positions(words, "Rubbert")}")
}
END
echo '[2] [1]' > "$work/claims.txt"

# This one's claims say less about keys than the package's do, and have to follow from those.
cat > "$work/key_claims.stet" <<'END'
import sound/soundalike { Scheme, soundex }

fn key_count(scheme: Scheme, word: Str) -> Size {
  claim result <= scheme.options.max_readings

  scheme.encode(word).keys.size
}

fn keys_of(scheme: Scheme, word: Str) -> List<Text> {
  claim every key in result { scheme.can_sound_as(word, key) }

  scheme.encode(word).keys
}

fn is_shared(scheme: Scheme, first: Str, second: Str, key: Text) -> Bool {
  claim result == (scheme.encode(first).keys.has(key) and scheme.encode(second).keys.has(key))

  scheme.compare(first, second).shared_keys.has(key)
}

fn main() {
  scheme = soundex()
  Console.print("{key_count(scheme, "Robert")} {keys_of(scheme, "Robert")}")
  Console.print("{is_shared(scheme, "Robert", "Rupert", "R163")}")
}
END
printf '1 ["R163"]\ntrue\n' > "$work/key_claims.txt"

release_all "$@"
