// Turns words into pronunciation keys, and finds stored words that sound like a query.

pub module

import ./src/catalog
import ./src/index
import ./src/name_index
import ./src/options
import ./src/pairing
import ./src/rules
import ./src/scheme
import ./src/soundex as american_soundex
import ./src/words

pub type Rule = rules.Rule
pub type Neighbor = rules.Neighbor
pub type InvalidRule = rules.InvalidRule
pub type Flaw = rules.Flaw
pub type Misspelling = rules.Misspelling

pub type Options = options.Options
pub type Positive = options.Positive
pub type UnknownLetters = options.UnknownLetters
pub type KeyLength = options.KeyLength

pub type Scheme = scheme.Scheme
pub type Encoding = scheme.Encoding
pub type Comparison = scheme.Comparison
pub type Step = scheme.Step
pub type FiredRule = scheme.FiredRule

pub type Index<Item: Owned> = index.Index<Item>
pub type Entry<Item: Owned> = index.Entry<Item>
pub type Coverage = catalog.Coverage
pub type Results<Item: Owned> = index.Results<Item>
pub type Match<Item: Owned> = index.Match<Item>

pub type NameIndex<Item: Owned> = name_index.NameIndex<Item>
pub type NameEntry<Item: Owned> = name_index.NameEntry<Item>
pub type NameResults<Item: Owned> = name_index.NameResults<Item>
pub type NameMatch<Item: Owned> = name_index.NameMatch<Item>
pub type Word = words.Word
pub type WordPair = pairing.WordPair

// Returns American Soundex, in which "Robert" and "Rupert" both have the key R163.
pub fn soundex() -> Scheme { american_soundex.build() }
