// Lets a test or a script be written once for both kinds of index.

import soundalike { Coverage, Index, NameIndex }

pub type AnyIndex = words(Index<Int>) | names(NameIndex<Int>)

pub fn AnyIndex.add(edit self, text: Str, item: Int) -> Coverage {
  match edit self {
    :words(index) => index.add(text, item)
    :names(index) => index.add(text, item)
  }
}

pub fn AnyIndex.remove_where(edit self, passes: fn(Int) -> Bool) -> Size {
  match edit self {
    :words(index) => index.remove_where(passes)
    :names(index) => index.remove_where(passes)
  }
}

// Returns the item of each entry, in order.
pub fn AnyIndex.items(self) -> List<Int> {
  match self {
    :words(index) => index.entries.map(entry => entry.item)
    :names(index) => index.entries.map(entry => entry.item)
  }
}

// Returns the position and the item of each match.
pub fn AnyIndex.answer(self, query: Str) -> List<(Size, Int)> {
  match self {
    :words(index) => index.search(query).matches.map(hit => (hit.position, copy hit.item))
    :names(index) => index.search(query).matches.map(hit => (hit.position, copy hit.item))
  }
}
