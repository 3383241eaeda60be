import ./bookmark { Bookmark }
import ./helpers { add, arrest, correct, fire, replacement, withdraw, withdraw_paragraph }
import ./piece { Piece }

// Returns the fix that these pieces bring to a printed arrest.
fn fix_after(later: [Piece], tick: Gist? = none) -> Fix {
  flash = add(1, [fire, arrest])
  story = Story.assemble([flash] + later)
  var entry = Entry { mark: Bookmark.new(Story.assemble([flash]), 1) }
  if tick is some(seen) { entry.ticks[1] = seen }
  [change] = entry.mark.changes(story) else panic("there isn't just one change")
  Fix.new("MAIN", entry, change, story)
}

const questioned = "Police questioned John Vale at the scene."

test "a paragraph that was only reworded, dropped or disputed isn't urgent" {
  expect not fix_after([replacement(2, none, [fire, questioned])]).is_urgent()
  expect not fix_after([replacement(2, none, [fire])]).is_urgent()
  expect not fix_after([add(1, ["Rain fell."]), add(2, [fire])]).is_urgent()
}

test "a corrected paragraph is urgent, even once it has been reworded or dropped" {
  correction = correct(2, 1, 2, "Police met John Vale at the scene.")
  texts: List<Text> = each([fire], [fire, questioned])
  expect fix_after([correction]).gravity() == :corrected
  expect fix_after([correction, replacement(3, none, texts)]).gravity() == :corrected
}

test "a WITHDRAWN or HELD label is gravest, wherever the fix has it" {
  twin_withdrawn = [add(3, [arrest]), withdraw(4, :piece(3))]
  held = [add(2, ["He fled."]), correct(3, 1, 2, "Police came. He fled."), withdraw(4, :piece(2))]
  expect fix_after([withdraw_paragraph(2, 1, 2)]).gravity() == :withheld
  expect fix_after([replacement(2, none, [fire])] + twin_withdrawn).gravity() == :withheld
  expect fix_after([correct(2, 1, 2, questioned)] + twin_withdrawn).gravity() == :withheld
  expect fix_after(held).gravity() == :withheld
  expect fix_after(held + [replacement(5, none, [fire])]).gravity() == :withheld
}

fn progress_after(ticked: [Piece], later: [Piece]) -> Progress {
  fix_after(ticked + later, Gist.new(fix_after(ticked))).progress
}

test "a further correction opens a fix, even if it's late or leaves the wording as it was" {
  further = each(correct(2, 1, 2, "Police met John Vale."), correct(4, 1, 2, questioned))
  expect progress_after([correct(3, 1, 2, questioned)], [further]) == :changed_again
}

test "a replacement opens a fix if it rewords or drops it, but not if it carries it along" {
  ticked = [each(correct(2, 1, 2, questioned), replacement(2, none, [fire, questioned]))]
  reworded = replacement(3, none, [fire, "Police met John Vale at the scene."])
  expect progress_after(ticked, [replacement(3, none, [fire, questioned])]) == :done
  expect progress_after(ticked, [replacement(3, none, [fire])]) == :changed_again
  expect progress_after(ticked, [reworded]) == :changed_again
  expect progress_after(ticked, [reworded, replacement(4, none, [fire, questioned])]) == :done
}

test "a new label opens a fix, on the printed wording or on what it became" {
  dropped = [correct(2, 1, 2, "Police came. He fled."), replacement(3, none, [fire])]
  later = [add(4, [each(arrest, "He fled.")]), withdraw(5, :piece(4))]
  expect progress_after(dropped, [add(4, ["Rain fell."]), withdraw(5, :piece(4))]) == :done
  expect progress_after(dropped, later) == :changed_again
}

test "a fix stays done if it turns out that an earlier piece dropped it" {
  expect progress_after([replacement(3, none, [fire])], [replacement(2, none, [fire])]) == :done
}
