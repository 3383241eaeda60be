import ./helpers { add, arrest, correct, fire, replacement, withdraw, withdraw_paragraph }
import ./piece { Piece }
import ./printing { fixes_after }

// Returns the fix that these pieces bring to a printed arrest.
fn arrest_fix(later: [Piece], ticked_after: Size = 0) -> Fix {
  [owed] = fixes_after([fire, arrest], later, ticked_after) else panic("there isn't just one fix")
  owed
}

const questioned = "Police questioned John Vale at the scene."

test "a paragraph that was only reworded, dropped or disputed isn't urgent" {
  expect not arrest_fix([replacement(2, none, [fire, questioned])]).is_urgent()
  expect not arrest_fix([replacement(2, none, [fire])]).is_urgent()
  expect not arrest_fix([add(1, ["Rain fell."]), add(2, [fire])]).is_urgent()
}

test "a corrected paragraph is urgent, even once it has been reworded or dropped" {
  correction = correct(2, 1, 2, "Police met John Vale at the scene.")
  texts: List<Text> = each([fire], [fire, questioned])
  expect arrest_fix([correction]).gravity() == :corrected
  expect arrest_fix([correction, replacement(3, none, texts)]).gravity() == :corrected
}

test "a WITHDRAWN or HELD label is gravest, wherever the fix has it" {
  twin_withdrawn = [add(3, [arrest]), withdraw(4, :piece(3))]
  held = [add(2, ["He fled."]), correct(3, 1, 2, "Police came. He fled."), withdraw(4, :piece(2))]
  expect arrest_fix([withdraw_paragraph(2, 1, 2)]).gravity() == :withheld
  expect arrest_fix([replacement(2, none, [fire])] + twin_withdrawn).gravity() == :withheld
  expect arrest_fix([correct(2, 1, 2, questioned)] + twin_withdrawn).gravity() == :withheld
  expect arrest_fix(held).gravity() == :withheld
  expect arrest_fix(held + [replacement(5, none, [fire])]).gravity() == :withheld
}

fn progress_after(ticked: [Piece], later: [Piece]) -> Progress {
  arrest_fix(ticked + later, ticked_after: ticked.size).progress
}

test "a further correction opens a fix, even if it's late or leaves the wording as it was" {
  further = each(correct(2, 1, 2, "Police met John Vale."), correct(4, 1, 2, questioned))
  expect progress_after([correct(3, 1, 2, questioned)], [further]) == :changed_again
}

test "a replacement opens a fix if it rewords or drops it, but not if it carries it along" {
  ticked = [each(correct(2, 1, 2, questioned), replacement(2, none, [fire, questioned]))]
  reworded = replacement(3, none, [fire, "Police met John Vale at the scene."])
  expect progress_after(ticked, [replacement(3, none, [fire, questioned])]) == :done
  expect progress_after(ticked, [replacement(3, none, [fire])]) == :changed_again
  expect progress_after(ticked, [reworded]) == :changed_again
  expect progress_after(ticked, [reworded, replacement(4, none, [fire, questioned])]) == :done
}

test "a new label opens a fix, on the printed wording or on what it became" {
  dropped = [correct(2, 1, 2, "Police came. He fled."), replacement(3, none, [fire])]
  later = [add(4, [each(arrest, "He fled.")]), withdraw(5, :piece(4))]
  expect progress_after(dropped, [add(4, ["Rain fell."]), withdraw(5, :piece(4))]) == :done
  expect progress_after(dropped, later) == :changed_again
}

test "a fix stays done if it turns out that an earlier piece dropped it" {
  expect progress_after([replacement(3, none, [fire])], [replacement(2, none, [fire])]) == :done
}
