import ./helpers { add }

fn texts(pieces: [Piece]) -> List<Text> {
  Story.assemble(pieces).current().map(wording => wording.text)
}

fn missing(pieces: [Piece]) -> Text { gaps.describe(Story.assemble(pieces).missing) }

test "additions are read in order of number, and a repeat counts once" {
  pieces = [add(3, ["d"]), add(1, ["a"]), add(2, ["b", "c"]), add(1, ["a"])]
  expect texts(pieces) == ["a", "b", "c", "d"]
  expect Story.assemble(pieces).is_complete()
}

test "a story with a gap is incomplete, and names the numbers" {
  pieces = [add(2, ["b"]), add(6, ["f"])]
  expect texts(pieces) == ["b", "f"]
  expect missing(pieces) == "1, 3-5"
  expect not Story.assemble(pieces).is_complete()
}

test "a damaged piece is missing until it's sent again" {
  damaged = Piece { number: 2, action: :unreadable }
  expect missing([add(1, ["a"]), damaged]) == "2"
  expect Story.assemble([add(1, ["a"]), damaged, add(2, ["b"])]).is_complete()
}

test "neither of two different pieces with one number is used" {
  pieces = [add(1, ["a"]), add(2, ["b"]), add(2, ["c"])]
  story = Story.assemble(pieces)
  expect texts(pieces) == ["a"]
  expect story.disputed == [2] and not story.is_complete()
}
