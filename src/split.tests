import ./desks { Desk, desk_with }
import ./helpers {
  Word, add, correct, feed_of, fire, port_shut, replacement, texts, withdraw, withdraw_paragraph,
}
import ./story { Story }

// Each paragraph is a list of sentences, which are true where a replacement breaks it before them.
type Breaks = List<Bool> where 1 <= it.size <= 6
type Layout = List<Breaks> where 1 <= it.size <= 4

// Returns a paragraph's parts, from its sentences and whether it's broken before each.
fn parts_of(sentences: [(Text, Bool)]) -> List<Text> {
  var parts = List<Text>()
  for (sentence, is_break) in sentences {
    if parts.is_empty() or is_break {
      parts.push(sentence)
    } else {
      parts[parts.size - 1] += " {sentence}"
    }
  }

  parts
}

// Returns the parts of each paragraph. No two sentences have a word in common.
fn unlike_paragraphs(layout: Layout) -> List<List<Text>> {
  List.filled_by(layout.size, paragraph => parts_of(List.filled_by(layout[paragraph].size, at => {
    ("Topic{paragraph}x{at} detail{paragraph}x{at}.", layout[paragraph][at])
  })))
}

test "a withdrawal takes out all the parts that its paragraph was split into, and no others" (
  layout: Layout,
  pick: u8,
  is_for_story: Bool,
) {
  parts = unlike_paragraphs(layout)
  sent = [
    add(1, parts.map(each => each.join(" "))),
    replacement(2, if is_for_story { none } else { 1 }, parts.flat_map(each => each)),
  ]
  named = Int(pick) % parts.size
  expect texts(sent[..] + [withdraw_paragraph(3, 1, named + 1)])
    == (parts[..named] + parts[named + 1..]).flat_map(each => each)
  expect texts(sent[..] + [withdraw(3, :piece(1))]).is_empty()

  // Once it's split, each part can be withdrawn alone.
  all_parts = parts.flat_map(each => each)
  alone = Int(pick) % all_parts.size
  expect texts(sent[..] + [withdraw_paragraph(3, 2, alone + 1)])
    == all_parts[..alone] + all_parts[alone + 1..]
}

test "a correction says CHECK if its paragraph had been split in any way, and only then" (
  layout: Layout,
  pick: u8,
  is_for_story: Bool,
) {
  parts = unlike_paragraphs(layout)
  all_parts = parts.flat_map(each => each)
  first = add(1, parts.map(each => each.join(" ")))
  split = replacement(3, if is_for_story { none } else { 1 }, all_parts)
  named = Int(pick) % parts.size
  checks = Story.assemble([first, split, correct(4, 1, named + 1, "New.")]).warnings()
  expect checks.any(
    check => check.starts_with("CHECK: piece 4 ") and check.contains("part may still stand")
  ) == (parts[named].size > 1)

  // There's no doubt if it came before the split, or names one part.
  clear =
    each(correct(2, 1, named + 1, "New."), correct(4, 3, Int(pick) % all_parts.size + 1, "New."))
  expect not Story.assemble([first, split, clear]).says_check()
}

// A sentence that's in no other paragraph, though it may be very like another. The replacement of
// this round is the first to break the paragraph before it.
data Clause { likeness: Word, is_long: Bool, round: Round }

type Round = Int where 1 <= it <= 4
type Clauses = List<Clause> where 1 <= it.size <= 4
type Splitting = List<Clauses> where 1 <= it.size <= 3

// Returns a paragraph in the parts that it has after this many replacements.
fn alike_paragraph(round: Int, paragraph: Size, clauses: [Clause]) -> List<Text> {
  parts_of(List.filled_by(clauses.size, at => {
    clause = clauses[at]
    padding = if clause.is_long { " in the old harbour town" } else { "" }
    ("Item{paragraph}x{at} was {clause.likeness.name}{padding}.", clause.round <= round)
  }))
}

// `cut` has the paragraphs that the replacements leave out, which a part may be taken to continue.
test "a notice reaches every part, however many replacements made it and whatever it resembles" (
  named: Clauses,
  cut: Splitting?,
  is_corrected_first: Bool,
  is_for_story: Bool,
) {
  whole = alike_paragraph(0, 0, named)[0]
  others = cut else []
  flash = [if is_corrected_first { "Wrong." } else { whole }]
    + List.filled_by(others.size, index => alike_paragraph(0, index + 1, others[index])[0])
  var sent: List<Piece> = [add(1, flash), add(2, ["Roads are shut."])]
  if is_corrected_first { sent.push(correct(3, 1, 1, whole)) }
  for round in 1..=3 {
    parts = alike_paragraph(round, 0, named)
    sent.push(
      if is_for_story {
        replacement(3 + round, none, parts + ["Roads are shut."])
      } else {
        replacement(3 + round, 1, parts)
      }
    )
  }

  withdrawal = each(withdraw_paragraph(7, 1, 1), withdraw(7, :piece(1)))
  expect texts(sent + [withdrawal]) == ["Roads are shut."]

  // The story says CHECK if any of the old sentences outlasts the correction.
  corrected = sent + [correct(7, 1, 1, "New.")]
  if texts(corrected).any(text => text.starts_with("Item")) {
    expect Story.assemble(corrected).says_check()
  }

  if alike_paragraph(3, 0, named).size == 1 { expect not Story.assemble(corrected).says_check() }
}

test "a paragraph that repeats withdrawn text loses its parts if it's withdrawn itself" {
  (first, second) = ("Two people died in the fire.", "Roads are shut.")
  whole = "{first} {second}"
  split = [
    add(1, [whole]),
    withdraw(2, :piece(1)),
    add(3, [whole]),
    replacement(4, 3, [first, second]),
  ]
  expect texts(split + [withdraw_paragraph(5, 3, 1)]).is_empty()
  expect texts(split + [withdraw_paragraph(5, 4, 1)]) == [second]
  expect texts(split + [withdraw_paragraph(5, 1, 1)]) == [first, second]
}

test "each correction to a split paragraph is reported once, even if it's disputed" {
  whole = "Two died. Roads are shut. Ferries are off."
  sent = [
    add(1, [whole]),
    replacement(2, 1, [whole]),
    replacement(3, 1, ["Two died.", "Roads are shut.", "Ferries are off."]),
    correct(4, 2, 1, "One died."),
    correct(5, 1, 1, "None died."),
    correct(5, 1, 1, "Six died."),
    correct(6, 3, 2, "Roads are open."),
  ]
  expect Story.assemble(sent).after_split == [4, 5]
}

test "a sentence of a withdrawn paragraph stands if it wasn't split from it" {
  (sound, both) = ("Roads are shut.", "Roads are shut. A watchman has been arrested.")

  // The wire sends it again afterward.
  again = each(add(3, [sound]), replacement(3, 1, [sound]))
  expect texts([add(1, [both]), withdraw(2, :piece(1)), again]) == [sound]

  // It was a paragraph already.
  first = each(add(1, [sound]), replacement(1, none, [sound]))
  carried = replacement(3, none, [sound, both])
  expect texts([first, add(2, [both]), carried, withdraw(4, :piece(2))]) == [sound]

  // It's what is left of another paragraph, and the withdrawn one was never broken up.
  shorter = each(replacement(3, 1, [sound]), replacement(3, none, [sound, both]))
  other = [add(1, ["{sound} Go home."]), add(2, [both]), shorter]
  expect texts(other + [withdraw(4, :piece(2))]) == [sound]
  expect not Story.assemble(other + [correct(4, 2, 1, "New.")]).says_check()

  // A heading only has some of its words.
  headed = replacement(2, none, ["Roads", both])
  expect texts([add(1, [both]), headed, withdraw_paragraph(3, 1, 1)]) == ["Roads"]
}

test "withdrawn text can't be found after a replacement has split its paragraph" {
  var desk = Desk.new(feed_of("FIRE", [
    add(1, ["Two died. A watchman has been arrested.", "Roads are shut."]),
    replacement(2, none, ["Two died.", "A watchman has been arrested.", "Roads are shut."]),
    withdraw_paragraph(3, 1, 1),
  ]))
  list = desk.press("")
  expect list.contains("Roads are shut.") and not list.contains("Two died.")
  expect desk.press("died").contains("No story matches.")
}

test "correcting a paragraph that was split says CHECK, unless it names one part" {
  (six, two) = ("Six were hurt.", "Two were hurt.")
  split = [add(1, ["{fire} {six}"]), replacement(2, none, [fire, six])]
  var desk = desk_with(split + [correct(3, 1, 1, "{fire} {two}")])
  story = desk.press("\r")
  expect desk.open_text() == ["{fire} {two}", six]
  expect story.contains("CHECK: piece 3") and story.contains("part may still stand")
  expect desk.row().contains("CHECK")

  desk = desk_with(split + [correct(3, 2, 2, two)])
  expect not desk.row().contains("CHECK") and not desk.press("\r").contains("CHECK")
  expect desk.open_text() == [fire, two]
}

const watchman = "Police have arrested the night watchman."

test "no part of a withdrawn paragraph stands after two replacements have split it" {
  var desk = desk_with([
    add(1, ["{port_shut} {watchman} He is 54."]),
    replacement(2, none, [port_shut, "{watchman} He is 54."]),
    replacement(3, none, [port_shut, watchman, "He is 54."]),
    each(withdraw_paragraph(4, 1, 1), withdraw(4, :piece(1))),
  ])
  _ = desk.press("\r")
  expect desk.open_text().is_empty() and desk.plain_copy().paragraphs.is_empty()
  expect not desk.finds("arrested")
}

test "a split part is withdrawn or checked, though it resembles another paragraph" {
  shut = "Fire shut the port on Friday."
  split = [
    add(1, ["{shut} {watchman}", "Police have searched the night watchman's hut."]),
    replacement(2, none, [shut, watchman]),
  ]
  var desk = desk_with(split + [withdraw_paragraph(3, 1, 1)])
  _ = desk.press("\r")
  expect desk.open_text().is_empty()

  desk = desk_with(split + [correct(3, 1, 1, "{shut} Nobody has been arrested.")])
  expect desk.press("\r").contains("CHECK: piece 3")
  expect desk.plain_copy().heading.any(line => line.starts_with("CHECK: piece 3"))
  expect desk.row().contains("CHECK")
}

test "correcting a split paragraph by an address from before its last correction says CHECK" {
  var desk = desk_with([
    add(1, ["{port_shut} Two people died."]),
    correct(2, 1, 1, "{port_shut} Six people died."),
    replacement(3, none, [port_shut, "Six people died."]),
    correct(4, 1, 1, "{port_shut} Nobody died."),
  ])
  expect desk.press("\r").contains("CHECK: piece 4")
}
