# Notes

## Rules that must always hold
1. Two words match exactly when they share a key, whichever of them is the query.
2. A search finds every stored entry that matches, once each, and nothing else. In a name index, those are the names whose words can be paired with the query's.
3. At each place in a word, the longest rule that applies wins, and the earlier one wins a tie.
4. I get the key of every reading of my word, or else I'm told that there were more readings than the limit allows.
5. A trace shows the rules that really made the key.
6. The built-in Soundex gives the standard codes of the US National Archives, in which Ashcraft is A261.
7. The best n are exactly the first n of the full order, so no name left out is closer than one that's shown.
8. A removal takes out exactly the entries whose items pass the test, and reports their number. The index then answers as if they had never been added, which includes totals, ties and whether results are truncated.
9. A rule that's accepted reads the letters and neighbors that I wrote, in either case, and no others.
10. A program that uses the package as README.md shows can be released, whatever its items are.

## Other rules that a user would notice
### Decided by the owner
- The limit counts readings, and not different keys. So a word can be reported as truncated although the readings that were left out would only have repeated its keys.
- I is the capital of i, and not of the Turkish ı. So with `keep_accents`, "Işık" and "IŞIK" are read differently, and with a rule for ı, a search for "YILMAZ" misses "Yılmaz".
- ʿ, ʾ, ʹ and ʻ are letters, though ʻ only counts with `keep_accents`. So in a scheme that keeps unknown letters, "ʿAli" doesn't match "'Ali" unless a rule silences the ʿ.
- A letter that Unicode only has as two characters, such as ẹ́ or ज़, is two letters. So a rule for ẹ also reads the start of ẹ́, unless there's a rule for ẹ́, and a neighbor ẹ also fits the start of it.
- A letter that the scheme skips counts toward a distance, as a digit and a silent letter do. So in Soundex, "Smith2" is 1 from "Smith".
- To win a tie, the pairing that the match shows has to keep the query's order. It's not enough that another with the same distance would keep it.

### Letters
- A mark on a space or a symbol is dropped with it, whatever the options. A letter that's read as a mark, such as the half-width voicing sign U+FF9E, is dropped wherever a mark would be.
- ß is always read as ss, ᾳ as αι, and a ligature as its letters.
- Numerals such as Ⅷ and ², and circled letters, are dropped as symbols. So are the apostrophe ʼ and the Arabic tatweel.
- Without `keep_accents`, letters such as æ, ð, ø and þ are read as ae, d, o and th, and other scripts' digits as 0 to 9. With it, they're all told apart.
- Besides ς and ſ, the small letters that a rule can't hold include the micro sign µ, Greek symbol forms such as ϑ, and the iota subscript and adscript. Two code points for one accented letter, such as ά with an oxia or a tonos, are the same letter.

### Keys
- A letter that's skipped is still a neighbor, so in "2a" the a isn't at an edge. But `keep_first_letter` passes over it, so the Soundex code of "3M" is M000.
- Besides digits and other scripts, Soundex skips a few rare Latin letters, such as ȝ and the click ǃ.
- A reading that makes no sound gives the empty key. So two silent words match, and a silent word counts as one of a name's words.
- When there are too many readings, those that are kept vary the start of the word first. The same word always keeps the same ones.

### Indexes
- Adding the same word or item twice stores it twice.
- Each word of a name has its own edges and its own limit on readings. So a mark just after a divider is dropped, though a pair still shows it in the word as written. Outside a name index, `:edge` only means the ends of the whole text.
- The dashes that divide a name are Unicode's dash punctuation. A soft hyphen, a minus sign and the half-width ideographic comma U+FF64 don't divide it.
- A stored word with no keys isn't counted as left over.
