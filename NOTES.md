# Notes

## Open questions about the spec
- **Does a rule's context count toward its length?** Taken as no. The longest rule is the one that reads the most letters, so a rule for "c before e" has to come before the rule for a plain "c". One that comes after it never fires, and isn't refused. That's easy to do by adding rules to the end of Soundex's.
- **Does the limit count readings, or different keys?** Taken as readings, which is the spec's word. So a word can be reported as truncated although the readings that were left out would only have repeated its keys. One such word in an index makes every search say that it's truncated.
- **Which Soundex?** Taken as American Soundex, as the US National Archives give it, in which Ashcraft is A261. Some databases let H and W separate consonants, and give A226.
- **What of a letter that no rule reads?** The spec is silent. It stands for itself, as a capital. So it sounds like any reading with that character: if "ch" reads as X and x has no rule, "much" matches "mux". A scheme can ask to skip such letters, and Soundex does.
- **Is I the capital of i, or of the Turkish ı?** Taken as i. With `keep_accents`, "Işık" and "IŞIK" are therefore read differently. It's the only letter whose case matters. With a rule for ı, a search for "YILMAZ" misses "Yılmaz".
- **Are ʿ, ʾ, ʹ and ʻ letters, or apostrophes?** Taken as letters, as Unicode has them, though ʻ only counts with `keep_accents`. So a rule can give them a sound, but in a scheme that keeps unknown letters, "ʿAli" doesn't match "'Ali" unless a rule silences the ʿ.
- **Is a letter that Unicode only has as two characters, such as ẹ́ or ज़, one letter?** Taken as two. So a rule for ẹ also reads the start of ẹ́, unless there's a rule for ẹ́, and a neighbor ẹ also fits the start of it.

## Rules that must always hold
1. Two words match exactly when they share a key, whichever of them is the query.
2. A search finds every stored item whose word matches, once each, and nothing else.
3. At each place in a word, the longest rule that applies wins, and the earlier one wins a tie.
4. I get the key of every reading of my word, or else I'm told that there were more readings than the limit allows.
5. A trace shows the rules that really made the key.
6. The built-in Soundex gives the standard codes.

## Other rules that a user would notice
- A word with no letters, or whose letters are all skipped, has no keys, and matches nothing, not even itself. In Soundex that includes any word without a Latin letter. It also skips a few rare Latin ones, such as ȝ and the click ǃ.
- A reading that makes no sound gives the empty key, so two silent words match.
- Several words in one text are read as one, so "van Deusen" is "vandeusen", and `:edge` only means the ends of the whole text.
- When there are too many readings, those that are kept vary the start of the word first. The same word always keeps the same ones.
- If several readings give one key, the trace shows the first. If a match shares several keys, it shows the stored word's first.
- A key's padding belongs to no step of its trace.
- `keep_first_letter` keeps the first letter that isn't skipped, so the Soundex code of "3M" is M000.
- A letter that's skipped is still a neighbor, so in "2a" the a isn't at an edge.
- Adding the same word or item twice stores it twice.
- An accent on a space or a symbol is dropped with it.
- ß is always read as ss, ᾳ as αι, and a ligature as its letters.
- Numerals such as Ⅷ and ², and circled letters, are dropped as symbols. So are the apostrophe ʼ and the Arabic tatweel.
- Without `keep_accents`, letters such as æ, ð, ø and þ are read as ae, d, o and th, and other scripts' digits as 0 to 9. With it, they're all told apart.
