test "a removal renumbers the positions, and forgets a key that has none left" {
  var entries: List<Text> = ["a", "b", "c"], positions_by_key: PositionsByKey = Map()
  file_under(edit positions_by_key, ["A", "X"], 0)
  file_under(edit positions_by_key, ["B"], 1)
  file_under(edit positions_by_key, ["X"], 2)

  remove_marked(edit entries, edit positions_by_key, [true, false, false])
  expect entries == ["b", "c"]
  expect positions_by_key.map((key, positions) => "{key} {positions}") == ["X [1]", "B [0]"]
}
