import ./helpers { add, withdraw }

test "pieces are put in order of number, and a repeat is dropped" {
  expect in_order([add(10, ["c"]), add(2, ["b"]), add(1, ["a"]), add(2, ["b"])])
    == [add(1, ["a"]), add(2, ["b"]), add(10, ["c"])]
}

test "different pieces with one number are kept, in the same order however they came" {
  expected = [add(2, ["a"]), add(2, ["b"]), withdraw(2, :story)]
  expect in_order(expected) == expected
  expect in_order(expected.reversed()) == expected
}
