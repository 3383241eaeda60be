import ./helpers { add, correct, replacement }

fn texts(pieces: [Piece]) -> List<Text> {
  Story.assemble(pieces).current().map(wording => wording.text)
}

fn missing(pieces: [Piece]) -> Text { gaps.describe(Story.assemble(pieces).missing) }

test "additions are read in order of number, and a repeat counts once" {
  pieces = [add(3, ["d"]), add(1, ["a"]), add(2, ["b", "c"]), add(1, ["a"])]
  expect texts(pieces) == ["a", "b", "c", "d"]
  expect Story.assemble(pieces).is_complete()
}

test "a story with a gap is incomplete, and names the numbers" {
  pieces = [add(2, ["b"]), add(6, ["f"])]
  expect texts(pieces) == ["b", "f"]
  expect missing(pieces) == "1, 3-5"
  expect not Story.assemble(pieces).is_complete()
}

test "a damaged piece is missing until it's sent again" {
  damaged = Piece { number: 2, action: :unreadable }
  expect missing([add(1, ["a"]), damaged]) == "2"
  expect Story.assemble([add(1, ["a"]), damaged, add(2, ["b"])]).is_complete()
}

test "neither of two different pieces with one number is used" {
  pieces = [add(1, ["a"]), add(2, ["b"]), add(2, ["c"])]
  story = Story.assemble(pieces)
  expect texts(pieces) == ["a"]
  expect story.disputed == [2] and not story.is_complete()
}

// Returns every wording of each paragraph, the oldest first.
fn histories(pieces: [Piece]) -> List<List<Text>> {
  Story.assemble(pieces).paragraphs.map(each => each.wordings().map(wording => wording.text))
}

test "a correction rewords one paragraph, which keeps its earlier wording" {
  expect histories([correct(2, 1, 2, "B"), add(1, ["a", "b", "c"])]) == [["a"], ["b", "B"], ["c"]]
}

test "the highest-numbered correction wins, whichever wording it names" {
  pieces = [add(1, ["a", "b"]), correct(4, 1, 2, "z"), correct(3, 2, 1, "y"), correct(2, 1, 2, "x")]
  expect histories(pieces) == [["a"], ["b", "x", "y", "z"]]
}

test "corrections to a missing piece stand in its place" {
  pieces = [
    add(1, ["a"]),
    add(3, ["d"]),
    correct(4, 2, 2, "C"),
    correct(5, 2, 1, "B"),
    correct(6, 2, 2, "CC"),
  ]
  expect histories(pieces) == [["a"], ["B"], ["C", "CC"], ["d"]]
  expect Story.assemble(pieces).strays.is_empty()
  expect histories(pieces + [add(2, ["b", "c"])]) == [["a"], ["b", "B"], ["c", "C", "CC"], ["d"]]
}

test "a correction to a paragraph that was never sent is shown, and reported" {
  pieces = [add(1, ["a"]), add(2, ["b"]), correct(3, 1, 9, "x")]
  expect texts(pieces) == ["a", "x", "b"]
  expect Story.assemble(pieces).strays == [3]
}

test "a replacement takes one piece's place, and its paragraphs keep their histories" {
  pieces = [
    add(1, ["first"]),
    add(2, ["two are hurt", "roads shut"]),
    add(3, ["last"]),
    replacement(4, 2, ["lead", "six are hurt", "more"]),
  ]
  expect texts(pieces) == ["first", "lead", "six are hurt", "more", "last"]
  expect histories(pieces)[2] == ["two are hurt", "six are hurt"]
  expect Story.assemble(pieces).paragraphs[4].status == :dropped(4)
}

test "a replacement that names no piece is for the whole story so far" {
  pieces = [add(1, ["a"]), add(2, ["b"]), replacement(3, none, ["b", "x", "y"]), add(4, ["c"])]
  expect texts(pieces) == ["b", "x", "y", "c"]
}

test "replacing a piece again also replaces what the first replacement added" {
  pieces = [add(1, ["a"]), replacement(2, 1, ["a", "b"]), replacement(3, each(1, 2), ["c"])]
  expect texts(pieces) == ["c"]
}

test "replacing a correction leaves the other paragraphs alone" {
  pieces = [add(1, ["a", "b", "c"]), correct(2, 1, 2, "B"), replacement(3, 2, ["x", "y"])]
  expect texts(pieces) == ["a", "x", "y", "c"]
}

test "a correction finds its paragraph after a replacement has moved it" {
  expect texts([add(1, ["a", "b"]), replacement(2, 1, ["lead", "a", "b"]), correct(3, 1, 1, "A")])
    == ["lead", "A", "b"]
}

test "a correction doesn't bring back a paragraph that was dropped" {
  expect texts([add(1, ["a", "b"]), replacement(2, 1, ["a"]), correct(3, 1, 2, "B")]) == ["a"]
}

test "a replacement for a missing piece stands in its place" {
  expect texts([add(1, ["a"]), add(3, ["c"]), replacement(4, 2, ["B"])]) == ["a", "B", "c"]
}
