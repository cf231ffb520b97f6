# Helps test/release.sh and slow/release.sh, which are run from the package's folder. Each writes
# programs to $work/NAME.stet, and what they should print to $work/NAME.txt, and calls release_all.
set -eu

package=$PWD
work=$(mktemp -d)
trap 'rm -rf "$work"' EXIT

# Writes a program that adds to, searches and removes from both kinds of index. It's given its name,
# a declaration of Item, the item for the number `id`, and a test for that item if it has no `==`.
with_items() {
  cat > "$work/$1.stet" <<END
import sound/soundalike { Index, NameIndex, soundex }

$2

fn item_for(id: Int) -> Item { $3 }
fn is_for(item: Item, id: Int) -> Bool { ${4:-item == item_for(id)} }

fn main() {
  var words = Index<Item>.new(soundex()), names = NameIndex<Item>.new(soundex())
  for id, name in ["Robert", "Rubin", "Rupert"] {
    _ = words.add(name, item_for(id))
    _ = names.add("{name} Smith", item_for(id))
  }

  var asked = 0
  removed = words.remove_where(item => is_for(item, 0)) + names.remove_where(item => {
    asked += 1
    is_for(item, 0)
  })

  Console.print("{removed} removed, {asked} asked")
  for found in words.search("Rubbert").matches {
    Console.print("{found.word} {is_for(found.item, 2)} {found.trace().size}")
  }

  for found in names.search("Smyth, Rubbert", best: 5).matches {
    Console.print("{found.name} {is_for(found.item, 2)} {found.pairs[0].trace().size}")
  }
}
END
  printf '2 removed, 3 asked\nRupert true 6\nRupert Smith true 5\n' > "$work/$1.txt"
}

# Proves, releases and runs a program, in a new project that adds the package. Such a project gets
# no help from the package's proofs/found/, or from this machine's cache.
release() (
  stet new "$1" tool empty &&
    cd "$1" &&
    stet add "$package" sound/soundalike &&
    cp "../$1.stet" src/main.stet &&
    stet prove --fresh &&
    stet release &&
    out/main > printed.txt &&
    diff "../$1.txt" printed.txt
)

# Tries every program, or just those that are named.
release_all() {
  cd "$work"
  [ $# -gt 0 ] || set -- $(basename -s .stet *.stet)

  status=0
  for name in "$@"; do
    if release "$name" > log.txt 2>&1; then
      echo "$name: released"
    else
      cat log.txt
      echo "$name: FAILED"
      status=1
    fi
  done

  return $status
}
