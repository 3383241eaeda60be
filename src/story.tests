import ./helpers { Move, Small, add, correct, replacement, texts, withdraw, withdraw_paragraph }
import ./piece { Target }

fn missing(pieces: [Piece]) -> Text { gaps.describe(Story.assemble(pieces).missing) }

fn after_drop(pieces: [Piece]) -> List<Number> { Story.assemble(pieces).after_drop }

test "additions are read in order of number, and a repeat counts once" {
  pieces = [add(3, ["d"]), add(1, ["a"]), add(2, ["b", "c"]), add(1, ["a"])]
  expect texts(pieces) == ["a", "b", "c", "d"]
  expect Story.assemble(pieces).is_complete()
}

test "a story with a gap is incomplete, and names the numbers" {
  pieces = [add(2, ["b"]), add(6, ["f"])]
  expect texts(pieces) == ["b", "f"]
  expect missing(pieces) == "1, 3-5"
  expect not Story.assemble(pieces).is_complete()
}

test "a damaged piece is missing until it's sent again" {
  damaged = Piece { number: 2, action: :unreadable }
  expect missing([add(1, ["a"]), damaged]) == "2"
  expect Story.assemble([add(1, ["a"]), damaged, add(2, ["b"])]).is_complete()
}

test "neither of two different pieces with one number is used" {
  pieces = [add(1, ["a"]), add(2, ["b"]), add(2, ["c"])]
  story = Story.assemble(pieces)
  expect texts(pieces) == ["a"]
  expect story.disputed == [2] and not story.is_complete()
}

// Returns every wording of each paragraph, the oldest first.
fn histories(pieces: [Piece]) -> List<List<Text>> {
  Story.assemble(pieces).paragraphs.map(each => each.wordings().map(wording => wording.text))
}

test "a correction rewords one paragraph, which keeps its earlier wording" {
  expect histories([correct(2, 1, 2, "B"), add(1, ["a", "b", "c"])]) == [["a"], ["b", "B"], ["c"]]
}

test "the highest-numbered correction wins, whichever wording it names" {
  pieces = [add(1, ["a", "b"]), correct(4, 1, 2, "z"), correct(3, 2, 1, "y"), correct(2, 1, 2, "x")]
  expect histories(pieces) == [["a"], ["b", "x", "y", "z"]]
}

test "corrections to a missing piece stand in its place" {
  pieces = [
    add(1, ["a"]),
    add(3, ["d"]),
    correct(4, 2, 2, "C"),
    correct(5, 2, 1, "B"),
    correct(6, 2, 2, "CC"),
  ]
  expect histories(pieces) == [["a"], ["B"], ["C", "CC"], ["d"]]
  expect Story.assemble(pieces).strays.is_empty()
  expect histories(pieces + [add(2, ["b", "c"])]) == [["a"], ["b", "B"], ["c", "C", "CC"], ["d"]]
}

test "a correction to a paragraph that was never sent is shown, and reported" {
  pieces = [add(1, ["a"]), add(2, ["b"]), correct(3, 1, 9, "x")]
  expect texts(pieces) == ["a", "x", "b"]
  expect Story.assemble(pieces).strays == [3]
}

test "a replacement takes one piece's place, and its paragraphs keep their histories" {
  pieces = [
    add(1, ["first"]),
    add(2, ["two are hurt", "roads shut"]),
    add(3, ["last"]),
    replacement(4, 2, ["lead", "six are hurt", "more"]),
  ]
  expect texts(pieces) == ["first", "lead", "six are hurt", "more", "last"]
  expect histories(pieces)[2] == ["two are hurt", "six are hurt"]
  expect Story.assemble(pieces).paragraphs[4].status == :dropped(4)
}

test "a replacement that names no piece is for the whole story so far" {
  pieces = [add(1, ["a"]), add(2, ["b"]), replacement(3, none, ["b", "x", "y"]), add(4, ["c"])]
  expect texts(pieces) == ["b", "x", "y", "c"]
}

test "replacing a piece again also replaces what the first replacement added" {
  pieces = [add(1, ["a"]), replacement(2, 1, ["a", "b"]), replacement(3, each(1, 2), ["c"])]
  expect texts(pieces) == ["c"]
}

test "replacing a correction leaves the other paragraphs alone" {
  pieces = [add(1, ["a", "b", "c"]), correct(2, 1, 2, "B"), replacement(3, 2, ["x", "y"])]
  expect texts(pieces) == ["a", "x", "y", "c"]
}

test "a correction finds its paragraph after a replacement has moved it" {
  expect texts([add(1, ["a", "b"]), replacement(2, 1, ["lead", "a", "b"]), correct(3, 1, 1, "A")])
    == ["lead", "A", "b"]
}

test "a correction doesn't bring back a paragraph that was dropped" {
  expect texts([add(1, ["a", "b"]), replacement(2, 1, ["a"]), correct(3, 1, 2, "B")]) == ["a"]
}

test "a replacement for a missing piece stands in its place" {
  expect texts([add(1, ["a"]), add(3, ["c"]), replacement(4, 2, ["B"])]) == ["a", "B", "c"]
}

test "a withdrawal takes out a paragraph, a piece or the story so far" {
  sent = [add(1, ["a"]), add(2, ["b", "c"])]
  expect texts([withdraw_paragraph(3, 2, 1)] + sent) == ["a", "c"]
  expect texts([withdraw(3, :piece(2))] + sent) == ["a"]
  expect texts([withdraw(3, :story), add(4, ["d"])] + sent) == ["d"]
  expect Story.assemble([withdraw(3, :piece(1))] + sent).paragraphs[0].status == :withdrawn(3)
}

test "withdrawing a piece takes out its corrections and replacements, even while it's missing" {
  later = [correct(2, 1, 1, "A"), replacement(3, 1, ["x", "y"]), withdraw(4, :piece(1))]
  expect texts(later).is_empty()
  expect texts(later + [add(1, ["a"])]).is_empty()
}

test "withdrawing a correction doesn't bring back the old wording, unless that's sent again" {
  pieces = [add(1, ["a", "b"]), correct(2, 1, 1, "A"), withdraw(3, :piece(2))]
  expect texts(pieces) == ["b"]
  expect texts(pieces + [add(4, ["a", "A"])]) == ["b", "a"]
}

test "a correction after a withdrawn one stands, unless it's withdrawn or held text" {
  notice = each(withdraw(3, :piece(2)), withdraw_paragraph(3, 2, 1))
  sent = [add(1, ["a", "Six."]), correct(2, 1, 2, "Sixty."), notice]
  expect texts(sent[..] + [correct(4, 2, 1, "Six.")]) == ["a", "Six."]

  repeated = sent[..] + [correct(4, 1, 2, each("Sixty.", "Sixty. Roads shut."))]
  expect texts(repeated) == ["a"]
  expect texts(repeated + [correct(5, 1, 2, "Seven.")]) == ["a", "Seven."]
}

test "a replacement that leaves out a paragraph while it's withdrawn keeps it out, with CHECK" {
  pieces = [
    add(1, ["a", "Six."]),
    correct(2, 1, 2, "Sixty."),
    withdraw(3, :piece(2)),
    replacement(4, none, ["a", "Six."]),
    correct(5, 1, 2, "Seven."),
  ]
  expect texts(pieces) == ["a", "Six."] and after_drop(pieces) == [5]
}

test "a correction doesn't bring back a withdrawn paragraph, even while that's missing" {
  later = [withdraw(2, each(Target.story, :piece(1))), correct(3, 1, 1, "A")]
  expect texts(later).is_empty()
  expect texts(later + [add(1, ["a"])]).is_empty()
}

test "a replacement for a withdrawn piece stands, apart from what it repeats" {
  pieces = [
    add(1, ["a"]),
    correct(2, 1, 1, "A"),
    withdraw(3, :piece(1)),
    replacement(4, 1, ["a", "A", "new"]),
  ]
  expect texts(pieces) == ["new"]
}

test "a withdrawal follows its paragraph through a rewording" {
  pieces = [
    add(1, ["roads shut", "two are hurt"]),
    replacement(2, none, ["lead", "six are hurt", "roads shut"]),
    withdraw_paragraph(3, 1, 2),
  ]
  expect texts(pieces) == ["lead", "roads shut"]
}

test "a lone paragraph is continued by a lone replacement, whatever its words" {
  flash = "Quake hits Ansel."
  rewrite = "A strong tremor shook the port on Friday."
  sent = [add(1, [flash]), replacement(2, each(none, 1), [rewrite])]
  expect histories(sent) == [[flash, rewrite]]
  withdrawn = sent[..] + [withdraw_paragraph(3, 1, 1)]
  expect texts(withdrawn).is_empty() and after_drop(withdrawn).is_empty()
}

test "a paragraph is lone if no other in its piece or story stands" {
  expect histories([add(1, ["a"]), add(2, ["b"]), replacement(3, 2, ["x"])]) == [["a"], ["b", "x"]]
  expect histories([add(1, ["a", "b"]), replacement(2, 1, ["x"])]) == [["x"], ["a"], ["b"]]

  one_left = [add(1, ["a", "b"]), each(withdraw_paragraph(2, 1, 1), replacement(2, 1, ["b"]))]
  expect texts(one_left + [replacement(3, none, ["x"]), correct(4, 1, 2, "y")]) == ["y"]
}

test "a repeat of withdrawn text doesn't count as standing" {
  withdrawn = [add(1, ["a"]), withdraw(2, :piece(1))]
  rewrite = replacement(4, none, ["x"])
  expect histories(withdrawn + [add(3, ["a", "b"]), rewrite])[0] == ["b", "x"]
  expect texts(withdrawn + [add(3, ["a"]), rewrite, withdraw_paragraph(5, 3, 1)]) == ["x"]
}

test "paragraphs that are left over in equal numbers are dropped and new" {
  sent = [
    add(1, ["Roads are shut.", "Two people were hurt."]),
    replacement(2, none, ["Six people were hurt.", "Schools close early."]),
  ]
  expect histories(sent) == [
    ["Two people were hurt.", "Six people were hurt."],
    ["Schools close early."],
    ["Roads are shut."],
  ]
  expect Story.assemble(sent).paragraphs[2].status == :dropped(2)
  withdrawn = sent[..] + [withdraw_paragraph(3, 1, 2)]
  expect texts(withdrawn) == ["Schools close early."] and after_drop(withdrawn).is_empty()
}

test "withdrawing a piece leaves a heavy rewrite that came with the whole story" {
  rewritten: List<Text> = ["Police now hold a guard.", "Ferries are suspended."]
  sent = [
    add(1, ["Watchman arrested."]),
    add(2, ["Ferries are suspended."]),
    replacement(3, none, rewritten),
  ]
  flash_withdrawn = sent[..] + [withdraw(4, :piece(1))]
  expect texts(flash_withdrawn) == rewritten and after_drop(flash_withdrawn) == [4]
  all_withdrawn = sent[..] + [withdraw(4, :story)]
  expect texts(all_withdrawn).is_empty() and after_drop(all_withdrawn).is_empty()
}

test "a dropped paragraph is reported each time that it's named, even once it's withdrawn" {
  dropped = [add(1, ["a", "b"]), replacement(2, none, ["a", "x"])]
  notices = [correct(3, 1, 2, "B"), withdraw_paragraph(4, 3, 1), correct(5, 1, 2, "BB")]
  expect after_drop(dropped[..] + notices + [withdraw(6, :piece(1))]) == [3, 4, 5, 6]
}

test "nothing is reported if the paragraph stood when it was named, or is only replaced" {
  first = add(1, ["a", "b"])
  notice = each(correct(2, 1, 2, "B"), withdraw_paragraph(2, 1, 2))
  expect after_drop([first, replacement(3, none, ["a", "x"]), notice]).is_empty()

  later = each(correct(3, 1, 1, "A"), withdraw(3, :piece(2)), replacement(3, 1, ["y"]))
  expect after_drop([first, replacement(2, none, ["a", "x"]), later]).is_empty()
}

test "a withdrawal that covers a dropped paragraph without naming it is reported" {
  sent = [add(1, ["a"]), replacement(2, 1, ["a", "b"]), replacement(3, none, ["a", "x"])]
  pieces = sent[..] + [each(withdraw(4, :piece(1)), withdraw_paragraph(4, 1, 9))]
  expect texts(pieces) == ["x"] and after_drop(pieces) == [4]
}

test "a disputed number that names a dropped paragraph is reported once" {
  dropped = [add(1, ["a", "b"]), replacement(2, none, ["a", "x"])]
  rival = each(add(3, ["c"]), withdraw_paragraph(3, 1, 2))
  expect after_drop(dropped + [correct(3, 1, 2, "B"), rival]) == [3]
}

test "a disputed withdrawal is obeyed" {
  expect texts([add(1, ["a", "b"]), withdraw_paragraph(2, 1, 1), add(2, ["c"])]) == ["b"]
}

test "a disputed piece's text stays withdrawn when it's repeated" {
  expect texts([add(1, ["a"]), add(1, ["b"]), withdraw(2, :piece(1)), add(3, ["a", "c"])]) == ["c"]
}

test "a withdrawal whose paragraph can't be found takes out whatever it may mean" {
  beyond_the_end = [add(1, ["a"]), add(2, ["b", "c"]), withdraw_paragraph(3, 2, 9)]
  expect texts(beyond_the_end) == ["a"] and Story.assemble(beyond_the_end).strays == [3]
  expect texts([replacement(2, 1, ["x", "y"]), withdraw_paragraph(3, 1, 2)]).is_empty()
  expect texts([correct(2, 1, 1, "A"), withdraw_paragraph(3, 1, 2)]) == ["A"]
}

test "a withdrawal can't be withdrawn" {
  pieces = [add(1, ["a"]), withdraw(2, :piece(1)), withdraw(3, :piece(2))]
  expect texts(pieces).is_empty() and Story.assemble(pieces).strays == [3]
}

test "every undisputed wording is in exactly one history" (moves: List<(Small, Move)>) {
  pieces = helpers.pieces_from(moves)
  story = Story.assemble(pieces)
  sent = piece.in_order(pieces).filter(each => not story.disputed.has(each.number))
  expect histories(pieces).flat_map(history => history).sorted()
    == sent.flat_map(each => each.action.texts()).sorted()
}

// Unlike the model in editor.tests, this has disputed pieces and repeated text.
test "naming a dropped paragraph is reported, and costs only what repeats withdrawn text" (
  moves: List<Move>,
  rival: (Small, Move)?,
) {
  var numbered = List<(Small, Move)>()
  for index, move in moves.first_items(8) { numbered.push((index + 1, move)) }
  if rival is some(found) { numbered.push(found) }
  sent = helpers.pieces_from(numbered)
  before = texts(sent)
  for dropped in Story.assemble(sent).paragraphs.filter(each => each.status is :dropped(_)) {
    wordings = dropped.wordings()
    for index, wording in wordings {
      (named, position) = (wording.address.piece, wording.address.paragraph)
      corrected = sent + [correct(9, named, position, "new")]
      expect texts(corrected) == before and after_drop(corrected).has(9)

      withdrawn = sent + [withdraw_paragraph(9, named, position)]
      unrepeated = before.filter(text => wordings[index..].all(each => each.text != text))
      expect texts(withdrawn) == unrepeated and after_drop(withdrawn).has(9)
      expect after_drop(sent + [withdraw(9, :piece(named))]).has(9)
    }
  }
}
