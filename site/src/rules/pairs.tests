import ./typing

test "pairs are found inside words, and not across spaces" {
  expect all_in("he is a kid").map(it => it.letters()) == ["he", "is", "ki", "id"]
  expect all_in("").is_empty()
}

test "a pair's movement follows from its fingers and rows" {
  movements = ["th", "as", "mi", "ce", "ll"].map(letters => typing.pair(letters).movement())
  expect movements == [:other_hand, :same_hand, :row_jump, :same_finger, :same_key]
}
