# Reviews

## 2027-01-06, of commit bcd2f51

### Bugs
1. **A program that imports the package can't be released.**
   - Input: make a project with `stet new app tool`, and delete its sample's src/rules.stet, src/main.tests and test/run.sh. Run `stet add DIR sound/soundalike`, put README.md's first example in src/main.stet, and run `stet release`.
   - Right answer: a release. SPEC.md asks for "a package that other programs import", and these are README.md's own steps and example.
   - What happened: after 100 seconds, `release: FAILED: 2 claims aren't proved`, at the package's src/rules.stet:82 and 83, and nothing was built. A program that only calls `soundex().encode("Robert")` fails in the same way. README.md's `NameIndex` example also fails at src/name_index.stet:178. `stet prove` fails on all four of README.md's examples, and `--thorough` didn't help the first. `stet run` works, and prints what README.md shows.

I found no wrong key, match, order or count that SPEC.md, README.md or NOTES.md rules out, and no panic.

### For the owner to decide
Each of these was tried, and could hurt a user. All but the first follow from README.md or NOTES.md.
1. **Two letters in a neighbor's list can silently become a third.** Give ক a rule with `followed_by: [:one_of("\u{9bf}\u{9c7}\u{9be}")]`, meaning the Bengali vowel signs i, e and aa. It fires in কি and কো, and not in কে or কা, since Unicode takes e and then aa as o. In the order aa, i, e, the list works as meant. Should such a list be refused?
2. **A name can be hard to find although `add` says `:complete`.** With Soundex, "Иван Smith" is complete, but "Иван" doesn't find it. As a query it also finds "John Smith" at distance 0, with no warning. "Jᴏʜɴ", in small capitals, is complete with the key J000, so "John" misses it. Soundex skips some 500 rare Latin letters like those.
3. **Other scripts' punctuation doesn't divide a name.** "スミス" misses "ジョン・スミス", though that dot is the usual way to write a foreign name in Japanese. "علي" misses "حسن،علي", and "Mary" misses "Smith，Mary".
4. **One very long word in a query is slow.** With Soundex and 10,000 entries for "Christopher Smith", a search for "Christopher" followed by 100,000 x's took 24 seconds, even with `best: 1`. The time grows with that length. A server that passes on a stranger's query has to limit its size, and README.md doesn't advise that.
5. **Already decided in NOTES.md, and they behave as it says.** With `keep_accents` and a rule for ı, "YILMAZ" misses "Yılmaz". "ʿAli" misses "'Ali" if unknown letters are kept. One truncated entry makes every search say that it's truncated, until it's removed.

### What I tried
- README.md's four examples in a new project that adds the package, and the demo.
- 120,000 adds, removals and searches of both indexes, on 3,000 random tables and options, against a separate model in Python that tries every pairing. Short keys made many ties. There was no difference.
- Some 80 words in a dozen scripts, with and without accents, every Unicode letter alone, and rules and neighbors that name odd letters.
- Items that can't be copied or hold a NaN, a copy of an index, and a removal's test that keeps state or fails partway.
- A word of three million letters, 400,000 accents on one letter, a million readings, and names of up to 5,000 words. None took three seconds.
- Removing one, half and all of up to a million entries, with Soundex, with no rules and with rules that branch. Each was over four times as quick as building the whole index had been.

## 2027-01-06, a second review, of commit fa6fd41

### Bugs
The code hasn't changed since the review above. I didn't try its bug again.
1. **A rule for the Greek final ς is accepted, and then reads every σ.**
   - Input: `Scheme.new([Rule { letters: "ς", readings: [""] }], Options {})`, which is meant to let "Κώστας" match "Κώστα". Then `compare("Σάρα", "Άρα")`.
   - Right answer: an `InvalidRule`. README.md says that `Scheme.new` refuses a rule that "names text that no word holds once it's read". No word holds ς once it's read, just as none holds ß, and a rule for ß is refused. If the rule is accepted, it shouldn't silence the start or the middle of a word, where ς is never written.
   - What happened: the scheme was built, and the two words match, with no warning. "Σάρα" has the key ΑΡΑ, and "Κώστας" has ΚΩΤΑ, or ΚΏΤΑ with `keep_accents`. A rule for the ending "ος" fires inside "Κοσμάς", and `followed_by: [:one_of("ς")]` fits the σ of "Βασίλης". After a rule for σ, the rule for ς never fires. A rule for the long ſ takes over every s in the same way.

### For the owner to decide
Each of these was tried, and could hurt a user.
1. **Some accents count without `keep_accents`.** Library catalogs write "T︠S︡vetaeva" with U+FE20 and U+FE21. If unknown letters are kept, that doesn't match "Tsvetaeva", though the same tie written as U+0361 does. Soundex finds it, at distance 2. The tone mark U+1DC4 stays too, and so does the dot of ज़, which README.md calls an accent, so "जैद" misses "ज़ैद".
2. **A rule for a Korean letter doesn't fire in a Korean word.** A rule for "ㄱ" is refused, with a message that it's read as "ᄀ". A rule for "ᄀ" is accepted, but doesn't fire in "김", since a whole syllable is one letter. README.md doesn't say so.
3. **A large table is slow if its rules differ only in context.** With 100,000 rules for single letters, each with four neighbors, adding 20,000 words took 35 seconds. With 10,000 rules it took 0.9. README.md's two seconds for a million words and 130,000 rules needs rules whose letters differ.
4. **Padding can be taken for a sound.** With `:padded(4, '0')` and "th" read as "0", as in Metaphone, "Ruth" and "Ru" share the key RU00. "B1" and "B100" also share a key. Should a reading that holds the padding be refused?
5. **A rule put in front of Soundex's loses all its sounds at the start of a word.** With "ph" read as "1", "Philip" still misses "Filip". With "mc" read as "5-2", "McDonald" is M354 and misses "MacDonald", which is M235. That follows from `keep_first_letter`, but README.md's advice on extending Soundex doesn't warn of it.
6. **Removing nearly everything is slower than indexing the rest.** Removing 99% of a million words took 60 ms, and indexing the other 1% took 12. They break even between 90% and 95%. The ticket lets a removal look at every entry, so I don't count this as a bug.

### What I tried
- 5,790 real words from the system's locales, in capitals, lower case, title case, NFC and NFD, and as rules. All agreed, apart from the known Turkish ı. Among 400,000 random strings of letters, marks and symbols there was no panic. The differences that I looked at had an extra mark on İ or on a Greek iota subscript.
- The general, Hebrew, Arabic, Syriac and Thaana marks, each on a Latin letter, and names with initials, brackets and e-mail addresses.
- An index built as a constant and then copied and edited, an index of indexes, and items that are optional, empty or have a cleanup. Each cleanup ran once. The compiler refuses a removal while a search's results are still in use.
- Searches from several tasks, and 4,000 on several cores, which gave the same answers as on one.
- 300,000 turns of adding one name and removing another, removals from an index that had shrunk from a million entries to 100, and searches between adds.
- 600,000 accents out of order on one letter, and queries of 100,000 words, each well under a second. Pairing 1,000 words that sound alike with 1,000 took 1.5 seconds, and 2,000 with 2,000 took 18, which is about the cubic growth that README.md gives.
- A caller builds as a library for JavaScript, Wasm and Python. I didn't run those.
