// Helps the scripts that check and time large inputs.

import ./any_index { AnyIndex }

pub fn check(is_right: Bool, what: Str, start: MonotonicTime) {
  if not is_right { panic("wrong answer: {what}") }
  Console.print("{what}: {Clock.monotonic() - start}")
}

// Fills an empty index. Each text's item is its position in `texts`.
pub fn index_without(
  take index: AnyIndex,
  texts: [Text],
  is_left_out: fn(Int) -> Bool,
) -> AnyIndex {
  for item, text in texts {
    if is_left_out(item) { continue }
    if index.add(text, item) != :complete { panic("each text has keys") }
  }

  index
}

pub fn removals(name: Str, empty: AnyIndex, texts: [Text]) {
  removal("{name}, removing one", empty, texts, item => item == 7)
  removal("{name}, removing half", empty, texts, item => item % 2 == 0)
}

// A removal has to be quicker than building an index of just the rest, and to answer as that does.
fn removal(what: Str, empty: AnyIndex, texts: [Text], passes: fn(Int) -> Bool) {
  var index = index_without(empty, texts, _ => false), start = Clock.monotonic()
  rebuilt = index_without(empty, texts, passes)
  to_rebuild = Clock.monotonic() - start
  leaving = texts.size - rebuilt.items().size

  start = Clock.monotonic()
  is_right = index.remove_where(passes) == leaving and Clock.monotonic() - start < to_rebuild
  check(is_right, "{what} of {texts.size}, where building again took {to_rebuild}", start)
  if texts[..100].any(text => index.answer(text) != rebuilt.answer(text)) {
    panic("wrong answer after {what}")
  }
}
