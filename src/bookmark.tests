import ./helpers { Move, Small, add, correct, replacement, withdraw, withdraw_paragraph }
import ./piece { Piece }

// Returns a line for each change and each addition that `later` brings to what was printed.
fn since(printed: [Piece], later: [Piece]) -> List<Text> {
  mark = Bookmark.new(Story.assemble(printed), printed.size)
  now = Story.assemble(printed + later)
  changes = mark.changes(now).map(change => {
    text = mark.paragraphs[change.index].text
    match change.fate {
      :revised(wording) => "{text} is now {wording.text}"
      :restored => "{text} restored"
      :ended(status) => "{text} {status}"
      :moved => "{text} moved"
      :gone => "{text} gone"
    }
  })

  changes + mark.additions(now).map(wording => "{wording.text} added")
}

test "corrected, withdrawn and new paragraphs are told apart" {
  later = [withdraw_paragraph(2, 1, 3), correct(3, 1, 1, "A"), add(4, ["d"])]
  expect since([add(1, ["a", "b", "c"])], later) == ["a is now A", "c withdrawn(2)", "d added"]
}

test "a replacement lists only the paragraphs that it changed" {
  printed = [add(1, ["same", "two are hurt", "cut"])]
  expect since(printed, [replacement(2, 1, ["x", "y", "six are hurt", "same"])])
    == ["two are hurt is now six are hurt", "cut dropped(2)", "x added", "y added"]
}

test "a correction that arrives late is listed, though its number is lower" {
  expect since([add(1, ["a"]), add(3, ["b"])], [correct(2, 1, 1, "A")]) == ["a is now A"]
}

test "a printed correction is followed once the piece that it corrects arrives" {
  printed = [correct(2, 1, 2, "B")]
  expect since(printed, [add(1, ["a", "b"])]) == ["a added"]
  expect since(printed, [add(1, ["a", "b"]), correct(3, 1, 2, "BB")]) == ["B is now BB", "a added"]
}

test "what was never printed isn't a change" {
  expect since([add(1, ["a"])], [add(2, ["b"]), withdraw(3, :piece(2))]).is_empty()
}

test "what has been put back is a change if it had both a correction and another wording" {
  away = each(correct(2, 1, 1, "A"), replacement(2, none, ["A"]))
  back = each(correct(3, 1, 1, "a"), replacement(3, none, ["a"]))
  was_corrected = [away, back].any(each => each.action is :correct(_, _))
  expect since([add(1, ["a"])], [away, back]) == if was_corrected { ["a restored"] } else { [] }
}

test "so it is if it's sent again after its correction was dropped or withdrawn" {
  ended = each(replacement(3, none, ["b"]), withdraw(3, :piece(2)))
  later = [correct(2, 1, 1, "A"), ended, each(add(4, ["a"]), replacement(4, none, ["a", "b"]))]
  expect since([add(1, ["a", "b"])], later) == ["a restored"]
}

test "what was dropped and restored isn't a change, if it never read differently" {
  dropped = [replacement(3, none, ["b"]), replacement(4, none, ["a", "b"])]
  expect since([add(1, ["a", "b"])], dropped).is_empty()
  expect since([add(1, ["a", "b"])], [correct(2, 1, 1, "a")] + dropped).is_empty()
}

test "a twin doesn't hide a correction" {
  expect since([add(1, ["a", "a"])], [correct(2, 1, 2, "A")]) == ["a is now A"]
}

test "a printed piece that has become disputed is listed" {
  expect since([add(1, ["a"])], [add(1, ["b"])]) == ["a gone"]
}

test "nothing has changed since the current version" (moves: List<(Small, Move)>) {
  expect since(helpers.pieces_from(moves), []).is_empty()
}
