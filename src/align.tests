test "a paragraph that moves is followed" {
  expect pair_up(["a", "b", "c"], ["lead", "c", "a", "b"]) == [none, 2, 0, 1]
  expect pair_up(["a", "a"], ["a", "a", "a"]) == [0, 1, none]
}

test "a reworded paragraph goes with the closest one" {
  before: List<Text> = [
    "Two people were hurt.",
    "Two people were hurt, police said.",
    "Roads are shut.",
  ]
  expect pair_up(before, ["A new lead.", "Six people were hurt, Police said"]) == [none, 1]
}

test "paragraphs with nothing in common aren't paired, however many are left on each side" {
  expect pair_up(["a", "b"], ["a", "x"]) == [0, none]
  expect pair_up(["a", "b"], ["a", "x", "y"]) == [0, none, none]
}

test "half the words in common is enough, and fewer isn't" {
  expect pair_up(["a b c d", "e f g h i"], ["a b w x", "e f x y z"]) == [0, none]
}

test "no paragraph is continued twice" (before: List<Text>, after: List<Text>) {
  pairs = pair_up(before, after)
  used = pairs.filter_map(pair => pair)
  expect pairs.size == after.size and Set.of(used).size == used.size
}
