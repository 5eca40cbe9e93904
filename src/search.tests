fn moves(first: Str, second: Str, is_committed: Bool = true) -> List<Move> {
  var keys = words.Keys.new()
  first_words = words.split(first, edit keys)
  second_words = words.split(second, edit keys)
  cheapest_path(first_words, second_words, is_committed, _ => false).map(stride => stride.move)
}

test "words are paired, joined, added and skipped" {
  expect moves("cod 12 kg", "cod 13 kg") == [:pair, :pair, :pair]
  expect moves("cod 12 kg bycatch", "cod 12kg by catch") == [:pair, :join_first(2), :join_second(2)]
  expect moves("big cod 12 kg", "cod 12 whole kg") == [:skip(1), :pair, :pair, :add, :pair]
}

test "a line is skipped or added whole" {
  expect moves("a b\nc d\ne f", "a b\ne f") == [:pair, :pair, :skip(2), :pair, :pair]
  expect moves("a b\ne f", "a b\nc d\ne f") == [:pair, :pair, :add_line, :pair, :pair]
}

test "the path stops where the second typing does" {
  expect moves("a b\nc d\n\ne f", "a b") == [:pair, :pair]
  expect moves("a b c d e f g h i", "a b c d") == [:pair, :pair, :pair, :pair]
  expect moves("a b c d", "w x y z") == [:add_line]
  expect moves("", "a") == [:add_line] and moves("a", "") == []
}

test "a word that's missing from the end of a line counts once the paragraph is committed" {
  expect moves("cod 12 kg", "cod 12", is_committed: false) == [:pair, :pair]
  expect moves("cod 12 kg", "cod 12") == [:pair, :pair, :skip(1)]
}
