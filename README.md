# soundalike
This is a Stet package for finding a word or a name that someone has only heard. It turns each word into pronunciation keys, with Soundex or with your own rules, and two words match when they share a key. You store your items under their words, and a search returns those that sound like the query. It can also find a full name by any of its words, closest first.

## Finding a word
Make a program and add the package to it. Here DIR is the path of this folder.

```sh
stet new people tool empty
cd people
stet add DIR sound/soundalike
```

Put this in src/main.stet, and run it with `stet run`. It stores three names, each with an id, and searches for one that was misheard.

```stet
import sound/soundalike { Index, soundex }

fn main() {
  var people = Index<Int>.new(soundex())
  for id, name in ["Robert", "Rubin", "Rupert"] {
    if people.add(name, id) != :complete { Log.line("{name} may be hard to find") }
  }

  results = people.search("Rubbert")
  if results.is_truncated() { Log.line("there may be more matches") }
  for found in results.matches { Console.print("{found.word} has id {found.item} and key {found.key}") }
}
```
```text
Robert has id 0 and key R163
Rupert has id 2 and key R163
```

A word is read without regard to case, spaces or punctuation, and by default without its accents. `add` always stores the item, and says `:complete` unless the word has no keys, or can be read in more ways than the limit allows. `is_truncated()` warns you when that limit may have hidden a match.

demo/main.stet is a longer example, which looks up a name in a small staff list. Run it from this folder:

```sh
stet build demo/main.stet -o tmp/demo
tmp/demo Katrin Smith
```

Soundex finds Kathryn Smyth-Lee, and the demo's own rules also find Catherine Smith. Each match shows the rules that fired.

## Full names
An `Index` reads a whole text as one word. For names of several words, use a `NameIndex`.

```stet
import sound/soundalike { NameIndex, soundex }

fn main() {
  var people = NameIndex<Int>.new(soundex())
  for id, name in ["Smyth, John", "John Paul Smith", "John Sanders", "Jane Smith-Lee"] {
    if people.add(name, id) != :complete { Log.line("{name} may be hard to find") }
  }

  results = people.search("john smith", best: 2)
  if results.is_truncated() { Log.line("there may be more matches") }
  Console.print("The best {results.matches.size} of {results.total}:")
  for found in results.matches {
    pairs = found.pairs.map(pair => "{pair.query_word} is {pair.word}").join(", ")
    Console.print("{found.name} has id {found.item} and distance {found.distance}: {pairs}")
  }
}
```
```text
The best 2 of 3:
John Paul Smith has id 1 and distance 0: john is John, smith is Smith
Smyth, John has id 0 and distance 1: john is John, smith is Smyth
```

- **Words.** A name or a query is divided at white space, at dashes and at `, . ; : / & ( )`, and also at the signs that are listed under "Accents and other scripts". Each word is encoded alone, and one with no keys is ignored.
- **Matching.** Each word of the query needs a different word of the name that it shares a key with, in any order. The name may have words left over. A query with no words finds nothing.
- **Distance.** A pair's distance is the fewest insertions, deletions and replacements of one letter that turn one word into the other. Case and punctuation don't count, and accents only do with `keep_accents`. A match uses the pairing with the least total. In a tie, the query's first word takes the earliest stored word that it can, then the second, and so on.
- **Order.** The least distance comes first. Ties go to the name with fewer words left over, then to one whose pairing keeps the query's order, then to the one added first.

## Removing entries
Both kinds of index have `remove_where`. It removes every entry whose item passes your test, and returns how many there were.

```stet
import sound/soundalike { NameIndex, soundex }

fn main() {
  var people = NameIndex<Int>.new(soundex())
  for (name, id) in [("Mary Jones", 7), ("John Smith", 8), ("Mary Smith", 7)] {
    if people.add(name, id) != :complete { Log.line("{name} may be hard to find") }
  }

  removed = people.remove_where(id => id == 7)
  Console.print("Removed {removed} entries")
  for found in people.search("Smith").matches { Console.print("{found.name} has id {found.item}") }
}
```
```text
Removed 2 entries
John Smith has id 8
```

The other entries close up and keep their order, so a `position` from before a removal may now mean another entry. To correct a name, remove it and add the new one, which goes at the end. Each call looks at every entry, so to remove many people, use one test that passes them all, such as `id => leaving.has(id)`.

## Your own rules
A scheme is a table of rules and some options. Each rule gives the sounds of some letters, and may ask for certain neighbors. You can pass your scheme to either kind of index, in place of `soundex()`.

```stet
import sound/soundalike { Options, Rule, Scheme }

fn main() {
  rules: List<Rule> = [
    Rule { letters: "c", followed_by: [:one_of("eiy")], readings: ["S"] },
    Rule { letters: "c", readings: ["K"] },
    Rule { letters: "ch", readings: ["X", "K"] },  // This has two readings.
    Rule { letters: "h", readings: [""] },
  ]

  scheme = Scheme.new(rules, Options { merge_repeats: true })
  Console.print("{scheme.encode("Chris").keys}")
  Console.print("{scheme.compare("Chris", "Kriss").is_match}")
  if scheme.trace("Chris", "KRIS") is some(steps) { Console.print("{steps}") }
}
```
```text
["XRIS", "KRIS"]
true
[ch→K (rule 2), r→R (no rule), i→I (no rule), s→S (no rule)]
```

A word is read from left to right. At each place, the rule with the most `letters` that applies wins, and the earliest wins a tie. Context doesn't add to a rule's length, so put a special case before the general one. A rule that an earlier one hides is legal, and never fires. Rules are numbered from 0.

To extend Soundex, put your own rules in front of its rules, as in `Scheme.new(my_rules + soundex().rules, soundex().options)`.

- **Readings.** Each character of a reading is one sound class. `""` is silent. `"-"` is silent too, but keeps the sounds on either side from merging.
- **Context.** `preceded_by` and `followed_by` list one neighbor for each place, in the order of the word: `:one_of("ei")`, `:none_of("ei")`, `:any_letter` or `:edge`. An edge also satisfies `:none_of`. So `followed_by: [:one_of("e"), :edge]` means "before a final e".

### Options
| Option | Default | What it does |
|-|-|-|
| `max_readings` | 64 | Limits how many readings of a word become keys. A word's readings are all the combinations of its rules' readings. |
| `keep_accents` | false | Tells é from e, and þ from th. |
| `unknown_letters` | `:keep` | A letter or digit that no rule reads stands for itself, as a capital, so an x with no rule sounds like the reading `"X"`. With `:skip` it's left out. |
| `merge_repeats` | false | Writes a run of one sound once. |
| `keep_first_letter` | false | Starts the key with the word's first letter, in place of the first rule's sounds. |
| `key_length` | `:unlimited` | `:at_most(6)` cuts keys short, and `:padded(4, '0')` also fills them up. |

### Mistakes
`Scheme.new` fails with an `InvalidRule` that names the first rule with one of these mistakes.

- The rule has no letters, or no readings.
- One of its neighbors lists no letters.
- It names text that no word holds once it's read, such as `o'`, or `ç` without `keep_accents`. Capitals are fine.
- It holds a small letter that's read as a different one, such as `ς` or `ſ`. In a word, ς is read as σ, so write the rule for a final sigma as `Rule { letters: "σ", followed_by: [:edge], readings: [""] }`.
- A neighbor lists a letter that Unicode only has as two characters, such as `ẹ́` or `ज़`. That takes two places, so give the letter and its mark a neighbor each. To list such a mark by itself, put it first.
- Characters in a neighbor's list would join into one, as the Bengali vowel signs e and aa join into o. Reorder them, or write the joined letter as one character. A letter and its diacritics may join, and so may any characters in a word or in a rule's own `letters`.

## Calls
| Call | What it returns |
|-|-|
| `soundex()` | American Soundex. Its `rules` and `options` can be the start of your own scheme. |
| `scheme.encode(word)` | The word's `keys`, and `is_truncated`, which says that it has more readings than the limit. |
| `scheme.compare(a, b)` | `is_match`, the `shared_keys` and `is_truncated`. |
| `scheme.trace(word, key)` | A step for each part of the word, with its `letters`, the rule that `fired` and what was `written`. It's none if the word doesn't have that key. |
| `index.add(word, item)` | `:complete`, `:truncated` or `:no_keys`. The item is stored in any case, in `index.entries`. |
| `index.search(query)` | The `matches` in the order that they were added, and `is_truncated()`, which says that the query or some stored word has more readings than the limit. |
| `found.trace()`, `found.query_trace()` | How a match's word, and the query, got the shared `key`. |
| `names.add(name, item)` | For a `NameIndex`: `:no_keys` if the name has no words, `:truncated` if any word is, and otherwise `:complete`. The item is stored in any case, in `names.entries`. |
| `names.search(query)`, `names.search(query, best: n)` | The `matches`, closest first, or only the first n. Also their `total`, and `is_truncated()`, which says that a word of the query or of any stored name has more readings than the limit. Each match has its `item`, `name`, `distance` and `pairs`. |
| `pair.trace()`, `pair.query_trace()` | There's a pair for each word of the query, in order. These say how the stored `word`, and the `query_word`, got the shared `key`. |
| `index.remove_where(test)`, `names.remove_where(test)` | The number of entries that were removed, including any with no keys. The test is asked once about each entry's item, in order. If it fails, so does the call, and nothing is removed. |

## Limits
- **Bound the length of a stranger's query.** The package sets no limit. A word of 100,000 letters took about 15 seconds against 10,000 matching names.
- **Soundex ignores a name's non-Latin words, although `add` says `:complete`.** So "Иван" doesn't find "Иван Smith", and a search for "Иван Smith" also finds "John Smith".
- **Words are never joined or split.** So in a name index, "Vandeusen" doesn't find "van Deusen", and "Brien" doesn't find "O’Brien".
- **A rule put in front of Soundex's loses its sounds at the start of a word,** where the key has the first letter in their place. So even if "ph" is read as 1, "Philip" is P410 and "Filip" is F410.
- **The padding shouldn't also be a sound.** If "th" is read as 0, and keys are padded to four with 0, then "Ruth" and "Ru" both have the key RU00.
- **Rules that differ only in context are tried one by one,** so very many of them are slow.
- **A Korean syllable is one letter.** A rule for a piece of one, such as U+1100, is accepted but doesn't fire in 김. Write rules for whole syllables.
- **A neighbor's list may hold a character that Unicode always splits in two,** such as the Tibetan U+0F43. It then stands for each of its pieces.
- **The middle dot U+00B7 doesn't divide a name,** since it stands inside Catalan names such as "Gal·la". So "史密斯" doesn't find the Chinese "约翰·史密斯", unless you replace the dot with a space first.

## Accents and other scripts
- Accents are dropped unless you set `keep_accents`. Besides the common ones, they include the library ties U+FE20 and U+FE21, and the other marks in U+1AB0–1AFF, U+1DC0–1DFF, U+20D0–20FF and U+FE20–FE2F.
- Vowel signs, such as that of कि, count even without that option. So does the dot of ज़, which is a diacritic but not an accent.
- A mark with no letter or digit before it in its word is dropped, though a rule's letters or a neighbor's list may begin with one.
- A name is also divided at the full-width signs `，．；：／＆（）`, the Japanese middle dots (U+30FB, U+FF65), the ideographic comma and full stop (U+3001, U+3002), and the Arabic comma and semicolon (U+060C, U+061B).

## Speed
An index lives in memory. With Soundex, adding a million words took under a second, and a search of them that found 600 took 70 microseconds. The work for one word grows with its length times the readings that are tried. Only the rules whose letters it holds are tried, so a table can be a whole dictionary: with 130,000 rules, a million words took two seconds.

A name search only looks at the names that have a partner for the query's rarest word. With Soundex, adding a million names of three words took two seconds and 800 MB. A search for a full name then took a quarter of a millisecond, one that found 1,000 took a millisecond, and one that found them all took under half a second. Asking for the best few still ranks every match. Pairing 30 words with 30 that all sound alike took a tenth of a millisecond, and 1,000 with 1,000 took half a second. For one name, the time is at worst its words times the square of the query's, and a pair's distance takes the product of the two words' lengths: two words of 10,000 letters took 0.15 seconds.

With Soundex, removing one of a million names took 0.07 seconds, where building the index again took 2.7. Removing half of them took 0.15 seconds, where building an index of the other half took 1.4. For a million words, those removals took 0.04 and 0.05 seconds, against 1 and 0.5.

## What's proved
Stet's prover checks these for every input, within the bounds that are given under "Where the proofs stop".

- **Your rules.** A scheme has the rules and options that you gave it. `Scheme.new` fails exactly when a rule has one of the mistakes listed under "Mistakes".
- **The winner.** Every letter of a word is read exactly once, by the longest of your rules that applies there, or the earliest of those that tie.
- **Keys.** A reading of a word takes one reading from each rule that won. Its key is those sounds, shaped as the options say. A word's keys are those of its first `max_readings` readings, in order and without repeats. It has none if it has no letters, or all of them are skipped, and then it matches nothing.
- **Matching.** Two words match exactly when they share a key, so their order makes no difference.
- **Searching.** A search returns exactly the stored entries that `compare` would match with the query, once each and in the order that they were added. Each has the right item, and the first of the stored word's keys that the query shares.
- **The limit.** A word is reported as truncated exactly when it has more readings than the limit, and a search exactly when the query or some stored word has. So if any readings of two words share a key, `compare` and `search` either match them or warn you. `add` says exactly when a word is truncated or has no keys.
- **Traces.** A word has a trace for each of its keys and for no others. It shows the first reading that has the key. Each step has the letters that were read, the rule that won, the reading that was chosen and what that added to the key. Together the steps spell the key, apart from its padding. A match's two traces show how the stored word and the query got its key.
- **Finding names.** A name search returns exactly the stored names whose words can be paired with the query's, once each and with the right item. Words with no keys are ignored, so a name finds itself as long as one of its words has a key. `add` always stores the item. It says `:no_keys` exactly when no word has a key, and `:truncated` exactly when some word is truncated. Results are truncated exactly when a word of the query or of a stored name is.
- **Pairings.** A match shows the pairing with the least total distance, and the earliest of those that tie. Each pair has its two words as written, the first of the stored word's keys that they share, and both words' traces for that key.
- **The order of names.** Matches come in the order given under "Full names". The best n are exactly the first n of them, and the total counts them all. No name that's left out is closer than one that's shown.
- **Removing.** In either kind of index, a removal takes out exactly the entries whose items pass the test, keeps the others in order, and reports how many it took out. The scheme stays as it is. If no item passes, or the test fails, nothing changes. All that's proved of searches still holds afterwards, so an item that was removed is never found, and every other is found by the same queries as before.

### Where the proofs stop
- **In your own project.** Your release only repeats the proofs that your own claims rest on, and `stet prove deps` repeats them all. Stet can't yet prove a claim of yours about the results of a name search, so make that a `tested claim`.
- **From text to letters.** The proofs start from a word's letters. How case, accents and punctuation are dropped to get those is only tested, and so is which text `Scheme.new` refuses because of that, which includes a final ς and a list whose characters would join. Capital letters come from Stet's `unicode` package, which is taken on trust.
- **From a name to words.** Where a name is divided is only tested.
- **Soundex.** That the built-in table gives the standard codes is only tested.
- **Panics.** The proofs cover every call that returns. That no call panics or runs forever is only tested. A few things are also checked on every call, and would panic if they were false, such as that a match shares a key with the query and has a trace for it.
- **Items.** Both indexes are proved with items of type Int. The code never looks at an item, except to hand it to a removal's test.
- **A removal's test.** Which entries are removed is proved for a test whose answer depends on the item alone. If your test keeps state or has effects, that's only tested.

## What's only tested
- Reducing text to its letters is tested by examples. Also, every character below U+20000 is read in either case, whole and in pieces, and a second time.
- Tests check what the failure from `Scheme.new` says, how a step is printed, and the options' defaults.
- A neighbor with a diacritic is either refused or never taken for another letter. That's tried with the marks of several scripts.
- A rule that's accepted reads what was written. That's tried on every character below U+20000, and on lists of the pieces of every letter that Unicode joins.
- The built-in table is compared with the National Archives' and Knuth's examples of Soundex, and with the textbook algorithm on random words, every word of three letters and every pattern of five kinds of letter up to six long.
- Every character is tried, to see whether it divides a name.
- Tests check that a removal asks about each entry once and in order, passes on its test's failure, and forgets the keys that no entry has any more.
- test/large.stet and test/large_names.stet run large inputs and time them. They check that a name search doesn't go through every name, and that a removal is quicker than building again.
- A program that adds the package can be released. test/release.sh releases the examples above, and programs whose items are texts and records. slow/release.sh releases programs with other items, and with claims of their own.

As a check on the claims themselves, keys, traces, comparisons and both kinds of search are also compared with a slow model, on random tables and options, as entries are removed and added. Its words have capitals, accents, punctuation, digits and Cyrillic, and its sounds take from one to four bytes. For names, it tries every pairing.
