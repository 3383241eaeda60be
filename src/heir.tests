import ./fix_layout
import ./helpers {
  add, correct, port_shut, replacement, six_died, vale, withdraw, withdraw_paragraph,
}
import ./piece { Piece }
import ./printing { fixes_after }

// Returns the lines of the fix to the last printed paragraph, apart from the printed text.
fn shown(printed: List<Text>, later: [Piece]) -> List<Text> {
  fixes = fixes_after(printed, later)
  owed = fixes.first_where(each => each.change.index == printed.size - 1) else return []
  dispatch = helpers.dispatch_of([add(1, printed)] + later)
  fix_layout.label_lines(owed, dispatch) + fix_layout.text_lines(owed, dispatch)[1..]
}

const pair: List<Text> = [port_shut, vale]
const join = replacement(2, none, ["{port_shut} {vale}"])

test "a notice counts if it names the join or a later piece, and not an earlier one" {
  expect shown(pair, [join, correct(3, 2, 1, "New.")]) == ["CORRECTED by piece 3", "now New."]
  expect shown(pair, [join, correct(3, 1, 1, "New.")]) == ["DROPPED by piece 2"]

  reworded = replacement(3, none, ["{port_shut} Police held John Vale."])
  notice = each(withdraw_paragraph(4, 3, 1), withdraw(4, :piece(2)), withdraw_paragraph(4, 2, 9))
  expect shown(pair, [join, reworded, notice]) == ["WITHDRAWN by piece 4"]
  expect shown(pair, [join, withdraw_paragraph(3, 1, 1), withdraw_paragraph(4, 2, 1)])
    == ["WITHDRAWN by piece 4"]
}

test "once a join is split again, only a notice for the printed words counts" {
  apart = [join, replacement(3, none, pair)]
  expect shown(pair, apart + [each(correct(4, 3, 1, "New."), withdraw_paragraph(4, 3, 1))]) == []
  expect shown(pair, apart + [correct(4, 3, 2, "New.")]) == ["CORRECTED by piece 4", "now New."]
  expect shown(pair, apart + [correct(4, 2, 1, "New.")]).has("CORRECTED by piece 4")
}

test "words that are repeated, while the printed paragraph still has them, aren't followed" {
  repeated = replacement(2, none, pair + [each(vale, "{vale} {six_died}")])
  expect shown(pair, [repeated, correct(3, 2, 3, "New.")]).is_empty()
}

const restored: List<Piece> = [replacement(2, none, [port_shut]), replacement(3, none, pair)]

test "an heir that's corrected back is still a fix, unless it never read differently" {
  expect shown(pair, restored + [correct(4, 3, 2, vale)]).is_empty()
  expect shown(pair, restored + [correct(4, 3, 2, "New."), correct(5, 4, 1, vale)])[..3]
    == ["CORRECTED by piece 4", "CORRECTED by piece 5", "The printed wording is back."]
}

test "a twin doesn't hide a correction to an heir" {
  expect shown(pair, restored + [correct(4, 3, 2, "New."), add(5, [vale])])
    == ["CORRECTED by piece 4", "now New."]
}

test "a withdrawn join is still a fix once the printed text is sent again" {
  expect shown(pair, [join, withdraw(3, :piece(2)), replacement(4, none, [vale])])
    == ["WITHDRAWN by piece 3", "The printed wording is back.", "now {vale}"]
}

test "an heir is no longer withdrawn once its mistaken correction is put right" {
  mistaken = restored + [correct(4, 3, 2, "Wrong."), withdraw(5, :piece(4))]
  expect shown(pair, mistaken) == ["CORRECTED by piece 4", "WITHDRAWN by piece 5"]
  expect shown(pair, mistaken + [correct(6, 3, 2, "Right.")])
    == ["CORRECTED by piece 4", "CORRECTED by piece 6", "now Right."]
}

test "a corrected heir that's dropped or held shows what it became, under any label" {
  corrected = restored + [correct(4, 3, 2, "Police came. He fled.")]
  expect shown(pair, corrected + [replacement(5, none, [port_shut])])
    == ["CORRECTED by piece 4", "DROPPED by piece 2", "became Police came. He fled."]
  expect shown(pair, corrected + [add(5, ["He fled."]), withdraw(6, :piece(5))]).last_items(2)
    == ["HELD: has text WITHDRAWN by piece 6", "became Police came. He fled."]
}

const whole: List<Text> = ["{port_shut} {six_died} {vale}"]
const split = replacement(2, none, [port_shut, six_died, vale])

test "a corrected part is shown among the others" {
  expect shown(whole, [split, correct(3, 2, 2, "Nobody died.")]) == [
    "CORRECTED by piece 3",
    "REWORDED by piece 2",
    "now {port_shut}",
    "now Nobody died.",
    "now {vale}",
  ]
}

test "a tick outlasts a replacement that carries a corrected part, but not one that changes it" {
  ticked = [split, correct(3, 2, 2, "Two people died.")]
  toll = each("Two people died.", "Ten people died.")
  later = ticked[..] + [replacement(4, none, [port_shut, toll, vale])]
  expect fixes_after(whole, later, ticked_after: 2)[0].is_open() == (toll != "Two people died.")
}

test "each part's withdrawal opens the fix again" {
  later = [split, withdraw_paragraph(3, 2, 2), withdraw_paragraph(4, 2, 3)]
  expect fixes_after(whole, later, ticked_after: 2)[0].progress == :changed_again
  expect shown(whole, later)[..2] == ["WITHDRAWN by piece 3", "WITHDRAWN by piece 4"]
}

test "the words of a correction are followed too, since the desk may have run it" {
  later = [
    correct(2, 1, 1, "{port_shut} {six_died}"),
    replacement(3, none, [port_shut, six_died]),
    correct(4, 3, 2, "Nobody died."),
  ]
  expect fixes_after(["{port_shut} Two people died."], later, ticked_after: 2)[0].progress
    == :changed_again
}
