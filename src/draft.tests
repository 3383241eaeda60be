// Dropped paragraphs and mistaken corrections, as an editor meets them. story.tests has the rules.
import ./desks { Desk, desk_with, down, escape, left, screen_after }
import ./helpers {
  add, arrest, correct, demo_feed, fire, replacement, withdraw, withdraw_paragraph,
}

const lead = "The central bank held its main rate at 3.25 percent on Friday, and signalled no cut before summer."
const crown = "The crown rose half a percent after the decision."
const board = "The board voted seven to two, with the minority favouring a cut."

const remark_withdrawn =
  `{"story":"CENTRAL-BANK","number":4,"kind":"withdraw","piece":2,"paragraph":2}`

const remark_corrected = `{"story":"CENTRAL-BANK","number":4,"kind":"correct","piece":2,"paragraph":2,"text":"The deputy governor said that inflation was easing."}`

test "a new paragraph isn't shown as a rewording of one that was dropped" {
  var desk = Desk.new()
  screen = desk.press("bank\r")
  expect desk.open_text() == [lead, crown, board]
  expect screen.contains(crown) and not screen.contains("{crown} [reworded]")
  expect screen.count("[Dropped") == 1 and not screen.contains("CHECK")
  expect screen.cut_text(board).1 is some(below) and below.contains("[Dropped by piece 3")
  wordings = desk.press("{down}\r")
  expect wordings.contains(crown) and not wordings.contains("EARLIER")
}

test "a printed paragraph that was dropped isn't to be fixed with a new one" {
  screen = screen_after("bank\r{left}b")
  expect screen.contains("Paragraph 1  REWORDED by piece 3")
  expect screen.contains("now The central bank held")
  expect screen.contains("Paragraph 3  DROPPED by piece 3") and screen.contains("new {crown}")
}

const bank_check =
  "CHECK: piece 4 corrects or withdraws dropped text. A rewrite of it may still stand."

test "withdrawing a dropped paragraph leaves the new one, and says CHECK" {
  var desk = Desk.new(concat([demo_feed, remark_withdrawn]))
  expect desk.press("crown").contains("1 of 4 stories")
  expect desk.press("\r").contains(bank_check)
  expect desk.open_text() == [lead, crown, board]
  expect desk.press("{left}{left}b").contains("Paragraph 3  WITHDRAWN by piece 4")
}

test "correcting a dropped paragraph leaves the new one, and says CHECK" {
  var desk = Desk.new(concat([demo_feed, remark_corrected]))
  expect desk.press("deputy").contains("No story matches.")
  expect desk.press("{escape}crown\r").contains(bank_check)
  expect desk.open_text() == [lead, crown, board]
}

test "a printed rewrite of withdrawn text says CHECK in the list and among its changes" {
  custody = "A local man is in custody."
  printed = [add(1, [fire, arrest]), replacement(2, none, [fire, custody])]
  var desk = desk_with(printed)
  _ = desk.press("\rb")
  changes = desk.receive([withdraw_paragraph(3, 1, 2)])
  expect desk.open_text() == [fire, custody]
  expect changes.contains("there may be more") and not changes.contains("All of it still stands")
  expect desk.row().contains("CHECK") and not desk.has_green_star()

  _ = desk.receive([add(5, ["The quay is shut."])])
  expect desk.row().contains("CHECK  INCOMPLETE: missing piece 4")
}

test "a new correction stands after a mistaken one was withdrawn" {
  (sixty, seven) = ("Sixty were hurt.", "Seven were hurt.")
  flash = add(1, [fire, "Six were hurt."])
  mistaken = [flash, correct(2, 1, 2, sixty)]
  var desk = desk_with([flash])
  _ = desk.press("\rb")
  changes = desk.receive(mistaken[1..] + [withdraw(3, :piece(2)), correct(4, 1, 2, seven)])
  expect desk.open_text() == [fire, seven]
  expect changes.contains("Paragraph 2  CORRECTED") and changes.contains("now {seven}")
  expect desk.press("{escape}{down}\r").contains("CURRENT  Correction, piece 4")
  expect not desk.finds("sixty")

  desk = desk_with(
    mistaken[..] + each(
      [withdraw(3, :piece(2)), correct(4, 1, 2, sixty)],
      [withdraw_paragraph(3, 1, 2), correct(4, 1, 2, seven)],
    )
  )
  _ = desk.press("\r")
  expect desk.open_text() == [fire]
}
