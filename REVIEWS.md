# Reviews

## 2027-01-06, of commit bcd2f51

### Bugs
1. **A program that imports the package can't be released.**
   - Input: make a project with `stet new app tool`, and delete its sample's src/rules.stet, src/main.tests and test/run.sh. Run `stet add DIR sound/soundalike`, put README.md's first example in src/main.stet, and run `stet release`.
   - Right answer: a release. SPEC.md asks for "a package that other programs import", and these are README.md's own steps and example.
   - What happened: after 100 seconds, `release: FAILED: 2 claims aren't proved`, at the package's src/rules.stet:82 and 83, and nothing was built. A program that only calls `soundex().encode("Robert")` fails in the same way. README.md's `NameIndex` example also fails at src/name_index.stet:178. `stet prove` fails on all four of README.md's examples, and `--thorough` didn't help the first. `stet run` works, and prints what README.md shows.

I found no wrong key, match, order or count that SPEC.md, README.md or NOTES.md rules out, and no panic.

### For the owner to decide
Each of these was tried, and could hurt a user. All but the first follow from README.md or NOTES.md.
1. **Two letters in a neighbor's list can silently become a third.** Give ক a rule with `followed_by: [:one_of("\u{9bf}\u{9c7}\u{9be}")]`, meaning the Bengali vowel signs i, e and aa. It fires in কি and কো, and not in কে or কা, since Unicode takes e and then aa as o. In the order aa, i, e, the list works as meant. Should such a list be refused?
2. **A name can be hard to find although `add` says `:complete`.** With Soundex, "Иван Smith" is complete, but "Иван" doesn't find it. As a query it also finds "John Smith" at distance 0, with no warning. "Jᴏʜɴ", in small capitals, is complete with the key J000, so "John" misses it. Soundex skips some 500 rare Latin letters like those.
3. **Other scripts' punctuation doesn't divide a name.** "スミス" misses "ジョン・スミス", though that dot is the usual way to write a foreign name in Japanese. "علي" misses "حسن،علي", and "Mary" misses "Smith，Mary".
4. **One very long word in a query is slow.** With Soundex and 10,000 entries for "Christopher Smith", a search for "Christopher" followed by 100,000 x's took 24 seconds, even with `best: 1`. The time grows with that length. A server that passes on a stranger's query has to limit its size, and README.md doesn't advise that.
5. **Already decided in NOTES.md, and they behave as it says.** With `keep_accents` and a rule for ı, "YILMAZ" misses "Yılmaz". "ʿAli" misses "'Ali" if unknown letters are kept. One truncated entry makes every search say that it's truncated, until it's removed.

### What I tried
- README.md's four examples in a new project that adds the package, and the demo.
- 120,000 adds, removals and searches of both indexes, on 3,000 random tables and options, against a separate model in Python that tries every pairing. Short keys made many ties. There was no difference.
- Some 80 words in a dozen scripts, with and without accents, every Unicode letter alone, and rules and neighbors that name odd letters.
- Items that can't be copied or hold a NaN, a copy of an index, and a removal's test that keeps state or fails partway.
- A word of three million letters, 400,000 accents on one letter, a million readings, and names of up to 5,000 words. None took three seconds.
- Removing one, half and all of up to a million entries, with Soundex, with no rules and with rules that branch. Each was over four times as quick as building the whole index had been.
