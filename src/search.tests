import ./helpers { add, correct, withdraw_paragraph }

fn fire() -> Story {
  Story.assemble([
    add(1, ["Two hurt in café fire.", "A watchman was arrested."]),
    add(2, ["Ferries to the outer islands are suspended while the fire burns."]),
    correct(3, 1, 1, "Five hurt in café fire."),
    withdraw_paragraph(4, 1, 2),
  ])
}

fn finds(typed: Str) -> Bool { Query.new(typed).matches(Searchable.new("HARBOUR", fire())) }

fn shown(typed: Str, story: Story) -> Text {
  excerpt = Query.new(typed).excerpt(story) else return "nothing"
  excerpt.paragraph[excerpt.start..]
}

test "every word has to be in the name or the text, in any case and with any accents" {
  expect finds("") and finds(" harb  CAFE ferr ")
  expect not finds("ferries trains")
}

test "withdrawn and corrected wordings aren't found, or shown" {
  expect not finds("watchman") and not finds("two")
  expect shown("watchman", fire()) == "Five hurt in café fire."
}

test "an excerpt is from the best paragraph, and starts shortly before the match" {
  expect shown("fire", fire()) == "Five hurt in café fire."
  expect shown("fire burns", fire()) == "are suspended while the fire burns."
  expect shown("fire", Story.assemble([])) == "nothing"
}

test "an excerpt of a text without spaces starts at the match" {
  expect shown("火災", Story.assemble([add(1, ["港".repeat(20) + "火災です"])])) == "火災です"
}

test "an excerpt never starts inside a character" (text: Text, typed: Text) {
  expect (text + typed).ends_with(shown(typed, Story.assemble([add(1, [text + typed])])))
}

test "a word doesn't run from one paragraph into the next, and a line break divides a search" {
  expect not finds("fire.ferries") and not finds("harbourfive") and finds("ferries\nfive")
}
