import ./desks { desk_with, escape }
import ./helpers { add, arrest, correct, fire, replacement, texts, withdraw, withdraw_paragraph }
import ./piece { Piece }

// Some of these have another's words, but none has another as a sentence.
table Sentence | text: Str {
  plain        | "Vale was held."
  longer       | "Ann Vale was held."
  denial       | `We wrongly said "Vale was held."`
  quoted_first | `"Vale was held." was our mistake.`
  question     | "“Is it out?”"
  count        | "5 were hurt!"
  decimal      | "On average 2.5 were hurt!"
  lower_case   | "eBay shut…"
  inner_last   | `"He told me, 'Go home.' "`
  inner_first  | `" 'Not yet,' he told me."`
  inner_curly  | "“She asked, ‘Why?’ ”"
  resumed      | `"... and so it burned," he said.`
  french       | "« Le port est fermé. »"
  french_inner | "Il a crié « Au feu ! »."
  german       | "»Es brennt.«"
  urdu         | "آگ لگ گئی۔"
  bullet       | "- Ferries are off."
  aside        | "Cole - a docker - fled."
  hyphenated   | "Mary-Ann Vale was held."
}

type Passage = List<Sentence> where 1 <= it.size <= 4

fn text_of(passage: [Sentence]) -> Text { passage.map(each => each.text).join(" ") }

// What the wire may do to a text, which leaves its sentences as they were.
data Dress { dateline: Dateline?, hidden: (Invisible, u8)? }

table Dateline | text: Str {
  hyphen       | "PORT ANSEL (Wire) - "
  en_dash      | "Ansel – Port Desk – "
  em_dash      | "PORT ANSEL, Fla. — "
}

table Invisible  | text: Str {
  space          | "\u{200b}"
  no_break_space | "\u{feff}"
  word_joiner    | "\u{2060}"
  soft_hyphen    | "\u{ad}"
}

fn Dress.on(self, text: Str) -> Text { (@dateline?.text else "") + hiding(@hidden, text) }

fn hiding(hidden: (Invisible, u8)?, text: Str) -> Text {
  (invisible, pick) = hidden else return text
  head = text.first_bytes(Int(pick) % (text.size + 1))
  head + invisible.text + text[head.size..]
}

type Carrier = addition | correction | replacement

// Returns a piece that sends this text, if need be as a new wording of piece 2.
fn Carrier.piece(self, number: Number, text: Str) -> Piece {
  match self {
    :addition => add(number, [text])
    :correction => correct(number, 2, 1, text)
    :replacement => replacement(number, 2, [text])
  }
}

test "a paragraph is current unless it has all of a withdrawn text as sentences" (
  withdrawn: Passage,
  around: (Passage?, Passage?),
  middle: Passage?,
  carrier: Carrier,
  is_sent_first: Bool,
  dress: Dress,
  hidden_first: (Invisible, u8)?,
) {
  passage = (around.0 else []) + (middle else withdrawn) + (around.1 else [])
  text = dress.on(text_of(passage))
  (sent_at, withdrawn_at) = if is_sent_first { (3, 4) } else { (4, 3) }
  pieces = [
    add(1, [hiding(hidden_first, text_of(withdrawn))]),
    add(2, ["More follows."]),
    carrier.piece(sent_at, text),
    withdraw(withdrawn_at, :piece(1)),
  ]

  var has_withdrawn = false
  for start in 0..passage.size {
    if passage[start..].first_items(withdrawn.size) == withdrawn { has_withdrawn = true }
  }

  expect texts(pieces).has(text) == not has_withdrawn

  // Its other sentences aren't withdrawn with it.
  rest = passage.filter(each => not withdrawn.has(each))
  if not rest.is_empty() {
    mended = each(correct(5, sent_at, 1, text_of(rest)), replacement(5, sent_at, [text_of(rest)]))
    expect texts(pieces + [mended]).has(text_of(rest))
  }
}

test "a withdrawn sentence is found between any two others" {
  (withdrawn, other) = (each(Sentence.all), each(Sentence.all))
  again = text_of([other, withdrawn, each(Sentence.lower_case, other)])
  expect texts([add(1, [withdrawn.text]), withdraw(2, :piece(1)), add(3, [again])]).is_empty()
}

test "a withdrawal takes out the parts of a split, however its sentences are written" (
  parts: (Passage, Passage),
  dress: Dress,
) {
  (first, second) = (text_of(parts.0), text_of(parts.1))
  split = [add(1, [dress.on("{first} {second}")]), replacement(2, none, [first, second])]
  expect texts(split + [withdraw_paragraph(3, 1, 1)]).is_empty()
}

test "withdrawn text that's sent again in a longer paragraph is held, until that's corrected" {
  var desk = desk_with([add(1, [fire, arrest])])
  _ = desk.press("\rb")
  changes = desk.receive([withdraw_paragraph(2, 1, 2), replacement(3, none, ["{fire} {arrest}"])])
  expect desk.open_text().is_empty()
  expect changes.contains("Paragraph 1  HELD: has text WITHDRAWN by piece 2")
  expect changes.contains("Paragraph 2  WITHDRAWN by piece 2")
  story = desk.press(escape)
  expect story.contains("[Held: has text withdrawn by piece 2]") and not story.contains("paint")
  expect not desk.finds("vale") and not desk.finds("paint")

  _ = desk.receive([correct(4, 3, 1, fire)])
  corrected = desk.press("{escape}\rc")
  expect desk.open_text() == [fire]
  expect corrected.contains("Paragraph 2") and not corrected.contains("HELD")
  expect corrected.contains("Paragraph 1  CORRECTED by piece 4\n The printed wording is back.")
}

test "a longer paragraph is held if it was sent before the withdrawal, in any order of arrival" {
  var pieces: List<Piece> = [add(1, [fire, arrest])]
  pieces.insert(each(0..2), replacement(2, none, ["{fire} {arrest}"]))
  pieces.insert(each(0..3), withdraw_paragraph(3, 1, 2))
  var desk = desk_with(pieces)
  expect desk.press("\r").contains("[Held: has text withdrawn by piece 3]")
  expect desk.open_text().is_empty() and not desk.finds("vale")
}

test "a paragraph is held for whole sentences, and not for a quotation inside one" {
  denial = `We wrongly said "Police arrested John Vale at the scene." Nobody was arrested.`
  var desk = desk_with([
    add(1, [fire, arrest]),
    withdraw_paragraph(2, 1, 2),
    add(3, ["Crews stayed all night. {arrest} The quay is shut.", denial]),
  ])
  expect desk.press("\r").count("[Held: has text withdrawn by piece 2]") == 1
  expect desk.open_text() == [fire, denial]
}
