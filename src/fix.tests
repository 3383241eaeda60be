import ./bookmark { Bookmark }
import ./helpers { add, arrest, correct, fire, replacement, withdraw, withdraw_paragraph }
import ./piece { Piece }

// Returns the fix that these pieces bring to a printed arrest.
fn fix_after(later: [Piece]) -> Fix {
  flash = add(1, [fire, arrest])
  story = Story.assemble([flash] + later)
  [change] = Bookmark.new(Story.assemble([flash]), 1).changes(story)
    else panic("there isn't just one change")
  Fix.new("MAIN", change, arrest, story)
}

const questioned = "Police questioned John Vale at the scene."

test "a paragraph that was only reworded, dropped or disputed isn't urgent" {
  expect not fix_after([replacement(2, none, [fire, questioned])]).is_urgent()
  expect not fix_after([replacement(2, none, [fire])]).is_urgent()
  expect not fix_after([add(1, ["Rain fell."]), add(2, [fire])]).is_urgent()
}

test "a corrected paragraph is urgent, even once it has been reworded or dropped" {
  correction = correct(2, 1, 2, "Police met John Vale at the scene.")
  texts: List<Text> = each([fire], [fire, questioned])
  expect fix_after([correction]).gravity() == :corrected
  expect fix_after([correction, replacement(3, none, texts)]).gravity() == :corrected
}

test "a WITHDRAWN or HELD label is gravest, wherever the fix has it" {
  twin_withdrawn = [add(3, [arrest]), withdraw(4, :piece(3))]
  held = [add(2, ["He fled."]), correct(3, 1, 2, "Police came. He fled."), withdraw(4, :piece(2))]
  expect fix_after([withdraw_paragraph(2, 1, 2)]).gravity() == :withheld
  expect fix_after([replacement(2, none, [fire])] + twin_withdrawn).gravity() == :withheld
  expect fix_after([correct(2, 1, 2, questioned)] + twin_withdrawn).gravity() == :withheld
  expect fix_after(held).gravity() == :withheld
  expect fix_after(held + [replacement(5, none, [fire])]).gravity() == :withheld
}
