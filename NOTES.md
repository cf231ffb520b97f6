# Notes

## Open questions about the spec
- Should a neighbor's list also refuse one character that Unicode always splits in two? There are 17 in Tibetan, such as U+0F43, and the accent U+0344. Today such a list is accepted, and stands for each of the two pieces, since the owner has decided that they're two letters. If rule 10 means the character as it was typed, they should be refused, as ज़ is.

## Rules that must always hold
1. Two words match exactly when they share a key, whichever of them is the query.
2. A word search finds every stored item whose word matches, once each, and nothing else.
3. At each place in a word, the longest rule that applies wins, and the earlier one wins a tie.
4. I get the key of every reading of my word, or else I'm told that there were more readings than the limit allows.
5. A trace shows the rules that really made the key.
6. The built-in Soundex gives the standard codes.
7. A name search finds every stored name whose words can be paired with the query's, once each, and nothing else.
8. The best n are exactly the first n of the full order, so no name left out is closer than one that's shown.
9. A removal takes out exactly the entries whose items pass the test, and reports their number.
10. A rule that's accepted reads the letters and neighbors that I wrote, in either case, and no others.
11. A program that uses the package as README.md shows can be released, whatever its items are.

## Other rules that a user would notice
### Decided by the owner
- A rule's context doesn't count toward its length. So a rule for "c before e" has to come before the rule for a plain "c". One that comes after it is legal, and never fires.
- The limit counts readings, and not different keys. So a word can be reported as truncated although the readings that were left out would only have repeated its keys. One such word in an index makes every search say that it's truncated, until it's removed.
- Soundex is American Soundex, as the US National Archives give it, in which Ashcraft is A261.
- A letter that no rule reads stands for itself, as a capital, unless the scheme skips such letters. So if "ch" reads as X and x has no rule, "much" matches "mux".
- I is the capital of i, and not of the Turkish ı. So with `keep_accents`, "Işık" and "IŞIK" are read differently, and with a rule for ı, a search for "YILMAZ" misses "Yılmaz".
- ʿ, ʾ, ʹ and ʻ are letters, though ʻ only counts with `keep_accents`. So in a scheme that keeps unknown letters, "ʿAli" doesn't match "'Ali" unless a rule silences the ʿ.
- A letter that Unicode only has as two characters, such as ẹ́ or ज़, is two letters. So a rule for ẹ also reads the start of ẹ́, unless there's a rule for ẹ́, and a neighbor ẹ also fits the start of it.
- A letter that the scheme skips counts toward a distance, as a digit and a silent letter do. So in Soundex, "Smith2" is 1 from "Smith".
- To win a tie, the pairing that the match shows has to keep the query's order. It's not enough that another with the same distance would keep it.

### Words
- A word with no letters, or whose letters are all skipped, has no keys, and matches nothing, not even itself. In Soundex that includes any word without a Latin letter. It also skips a few rare Latin ones, such as ȝ and the click ǃ.
- A reading that makes no sound gives the empty key, so two silent words match.
- Outside a name index, several words in one text are read as one, so "van Deusen" is "vandeusen", and `:edge` only means the ends of the whole text.
- When there are too many readings, those that are kept vary the start of the word first. The same word always keeps the same ones.
- If several readings give one key, the trace shows the first. If a match shares several keys, it shows the stored word's first.
- A key's padding belongs to no step of its trace.
- `keep_first_letter` keeps the first letter that isn't skipped, so the Soundex code of "3M" is M000.
- A letter that's skipped is still a neighbor, so in "2a" the a isn't at an edge.
- Adding the same word or item twice stores it twice.
- An accent on a space or a symbol is dropped with it. Whatever the options, so is any mark with no letter or digit before it in its word. That includes a letter that's read as a mark, such as the half-width voicing sign U+FF9E.
- ß is always read as ss, ᾳ as αι, and a ligature as its letters.
- Numerals such as Ⅷ and ², and circled letters, are dropped as symbols. So are the apostrophe ʼ and the Arabic tatweel.
- Without `keep_accents`, letters such as æ, ð, ø and þ are read as ae, d, o and th, and other scripts' digits as 0 to 9. With it, they're all told apart.

### Rules
- Besides ς and ſ, the small letters that a rule can't hold include the micro sign µ, Greek symbol forms such as ϑ, and the iota subscript and adscript. Two code points for one accented letter, such as ά with an oxia or a tonos, are the same letter.

### Full names
- A name or a query is divided at Unicode's white space and dash punctuation, and at the signs that README.md lists. Nothing else divides, so a soft hyphen, a minus sign and the half-width ideographic comma U+FF64 don't.
- Each word is encoded alone, with its own edges and its own limit on readings. So a mark just after a divider is dropped, though a pair still shows it in the word as written.
- A word with no keys is ignored, and isn't counted as left over. A silent word has the empty key, so it does count.
- Adding always stores the item. It reports no keys if the name has no words, truncated if any word is, and otherwise complete.
- A name matches when each word of the query can be paired with a different word of the name that it shares a key with, in any order. A query with no words finds nothing.
- A pair's distance is the fewest insertions, deletions and replacements of one letter, as the scheme reads letters. A match uses the pairing with the least total. Among equal ones, the query's first word takes the earliest stored word that it can, then the second, and so on.
- The least distance comes first. Ties go to the name with fewer words left over, then to one whose pairing keeps the query's order, then to the one added first.
- Results give the total number of matches, however few were asked for. They're truncated exactly when a word of the query or of any stored name is.
- A pair shows both words as written, and the first of the stored word's keys that they share.
- A search doesn't go through every stored name, and stays quick when many words of one name sound alike.

### Removing
- Either kind of index removes every entry whose item passes the caller's test, including one with no keys. If none passes, it reports 0 and nothing changes.
- The entries that are left close up and keep their order, so their positions can change. Whatever is added later goes at the end, even if it was removed before.
- Afterwards the index answers as if the removed entries had never been added. That includes totals, ties and whether results are truncated.
- The test is asked once about each entry, in order, before anything is removed. If it fails, the removal fails in the same way, and nothing changes.
- A removal may look at every entry, but takes less time than building the index again.
