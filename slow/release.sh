#!/bin/sh
# Proves, releases and runs programs that use the package, each in a new project that adds it. Such
# a project gets no help from the package's proofs/found/, or from this machine's cache.
#
# Run it from the package's folder. It tries every program, or just those that you name.
set -eu

package=$PWD
work=$(mktemp -d)
trap 'rm -rf "$work"' EXIT

# Each of README.md's examples is followed by what it prints.
awk -v work="$work" '
  /^```stet/ { count += 1; file = work "/readme_" count ".stet"; next }
  /^```text/ { file = work "/readme_" count ".txt"; next }
  /^```/ { file = "" }
  file { print > file }
' README.md

# Writes a program that adds to, searches and removes from both kinds of index. It's given its name,
# a declaration of Item, the item for the number `id`, and a test for that item if it has no `==`.
with_items() {
  cat > "$work/$1.stet" <<END
import sound/soundalike { Index, NameIndex, soundex }

$2

fn item_for(id: Int) -> Item { $3 }
fn is_for(item: Item, id: Int) -> Bool { ${4:-item == item_for(id)} }

fn main() {
  var words = Index<Item>.new(soundex()), names = NameIndex<Item>.new(soundex())
  for id, name in ["Robert", "Rubin", "Rupert"] {
    _ = words.add(name, item_for(id))
    _ = names.add("{name} Smith", item_for(id))
  }

  var asked = 0
  removed = words.remove_where(item => is_for(item, 0)) + names.remove_where(item => {
    asked += 1
    is_for(item, 0)
  })

  Console.print("{removed} removed, {asked} asked")
  for found in words.search("Rubbert").matches {
    Console.print("{found.word} {is_for(found.item, 2)} {found.trace().size}")
  }

  for found in names.search("Smyth, Rubbert", best: 5).matches {
    Console.print("{found.name} {is_for(found.item, 2)} {found.pairs[0].trace().size}")
  }
}
END
  printf '2 removed, 3 asked\nRupert true 6\nRupert Smith true 5\n' > "$work/$1.txt"
}

with_items texts 'type Item = Text' '"person {id}"'
with_items records 'data Item { id: Int, name: Text }' 'Item { id, name: "person {id}" }'
with_items floats 'type Item = F64?' 'F64(id) / 3.0'
with_items maps 'type Item = Map<Text, List<Int>>' 'Map.of_pairs([("ids", List.filled(2, id))])'
with_items trees 'type Item = leaf(Int) | branch(List<Item>)' ':branch([:leaf(id)])'
with_items tickets 'unique type Item { id: Int }' 'Item { id }' 'item.id == id'

# This one's own claims rest on the package's, so it has to prove those again.
cat > "$work/claims.stet" <<'END'
import sound/soundalike { Index, NameIndex, soundex }

data Person { id: Int, name: Text }

type Directory { words: Index<Person>, names: NameIndex<Person> }
  claim @words.entries.size == @names.entries.size

fn Directory.add(edit self, person: Person) {
  _ = @words.add(person.name, person)
  _ = @names.add(person.name, person)
}

fn positions(words: Index<Person>, query: Str) -> List<Size> {
  claim every position in result { position < words.entries.size }

  words.search(query).matches.map(found => found.position)
}

// Stet can't yet prove an importer's claim about a name search. README.md says so.
fn closest(names: NameIndex<Person>, query: Str) -> List<Int> {
  tested claim result.size <= 2

  names.search(query, best: 2).matches.map(found => found.item.id)
}

fn forget(edit words: Index<Person>, edit names: NameIndex<Person>, id: Int) {
  claim every entry in words.entries { entry.item.id != id }
  claim every entry in names.entries { entry.item.id != id }

  _ = words.remove_where(person => person.id == id)
  _ = names.remove_where(person => person.id == id)
}

fn main() {
  var directory = Directory { words: Index.new(soundex()), names: NameIndex.new(soundex()) }
  for id, name in ["Robert", "Rubin", "Rupert"] { directory.add(Person { id, name }) }

  var words = copy directory.words, names = copy directory.names
  forget(edit words, edit names, 0)
  Console.print("{closest(names, "Rubbert")} {positions(words, "Rubbert")}")
}
END
echo '[2] [1]' > "$work/claims.txt"

cd "$work"
[ $# -gt 0 ] || set -- $(basename -s .stet *.stet)

release() (
  stet new "$1" tool empty &&
    cd "$1" &&
    stet add "$package" sound/soundalike &&
    cp "../$1.stet" src/main.stet &&
    stet prove --fresh &&
    stet release &&
    out/main > printed.txt &&
    diff "../$1.txt" printed.txt
)

status=0
for name in "$@"; do
  if release "$name" > log.txt 2>&1; then
    echo "$name: released"
  else
    cat log.txt
    echo "$name: FAILED"
    status=1
  fi
done

exit $status
