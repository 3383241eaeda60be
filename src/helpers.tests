// Short ways to write pieces in tests.
import json
import ./feed { Dispatch, Feed }
import ./piece { Action, Address, Number, Piece, Target }
import ./story { Story }

pub fn add(number: Number, texts: List<Text>) -> Piece { Piece { number, action: :add(texts) } }

pub fn replacement(number: Number, named: Number?, texts: List<Text>) -> Piece {
  Piece { number, action: :replace(named, texts) }
}

pub fn correct(number: Number, named: Number, paragraph: Number, text: Str) -> Piece {
  Piece { number, action: :correct(Address { piece: named, paragraph }, text) }
}

pub fn withdraw(number: Number, target: Target) -> Piece {
  Piece { number, action: :withdraw(target) }
}

pub fn withdraw_paragraph(number: Number, named: Number, paragraph: Number) -> Piece {
  withdraw(number, :paragraph(Address { piece: named, paragraph }))
}

pub const fire = "The fire began in a paint store on the quay."
pub const six_hurt = "Six were hurt."
pub const arrest = "Police arrested John Vale at the scene."
pub const port_shut = "Fire shut the port on Friday, the harbour authority said."
pub const vale = "Police arrested John Vale."
pub const six_died = "Six people died."
pub const roads_shut = "Roads are shut."

// Generated pieces draw on a few numbers and words, so that they often collide.
pub type Small = Int where 1 <= it <= 8
pub type Position = Int where 1 <= it <= 3
pub type Word = ash | birch | cedar | elm | fir | oak

pub type Move =
  | add(Word, Word?)
  | replace(Small?, Word, Word?)
  | correct(Small, Position, Word)
  | withdraw_story
  | withdraw_piece(Small)
  | withdraw_paragraph(Small, Position)
  | unreadable

// Leaves out a move that names a later piece, which a feed's reader refuses.
pub fn pieces_from(moves: [(Small, Move)]) -> List<Piece> {
  moves.filter_map(((number, move)) => {
    action = move.action()
    if (action.named_piece() else 0) < number { Piece { number, action } } else { none }
  })
}

fn Move.action(self) -> Action {
  match self {
    :add(first, second) => :add(spell(first, second))
    :replace(named, first, second) => :replace(named, spell(first, second))
    :correct(named, paragraph, word) => :correct(Address { piece: named, paragraph }, word.name)
    :withdraw_story => :withdraw(:story)
    :withdraw_piece(named) => :withdraw(:piece(named))
    :withdraw_paragraph(named, paragraph) =>
      :withdraw(:paragraph(Address { piece: named, paragraph }))
    :unreadable => :unreadable
  }
}

fn spell(first: Word, second: Word?) -> List<Text> {
  if second is some(word) { [first.name, word.name] } else { [first.name] }
}

// How a piece reaches the desk. A `rival` takes the number of the piece before it.
pub type Delivery = on_time | late | lost | rival

pub type Traffic = List<(Move, Delivery?)> where it.size <= 10

// Returns a story's pieces in the order that they arrive. Each names one that was sent before it,
// so they act on each other far more often than those of `pieces_from` do.
pub fn arrivals(traffic: Traffic) -> List<Piece> {
  var arrived = List<Piece>(), delayed = List<Piece>(), number = 1
  arrived.push(add(1, ["ash", "birch"]))
  for (move, delivery) in traffic {
    if delivery != :rival or number == 1 { number += 1 }
    sent = Piece { number, action: move.naming_below(number).action() }
    match delivery else :on_time {
      :on_time | :rival => arrived.push(sent)
      :late => delayed.push(sent)
      :lost => {}
    }
  }

  arrived + delayed
}

fn Move.naming_below(self, number: Int) -> Move {
  match self {
    :replace(some(named), first, second) => :replace(below(named, number), first, second)
    :correct(named, paragraph, word) => :correct(below(named, number), paragraph, word)
    :withdraw_piece(named) => :withdraw_piece(below(named, number))
    :withdraw_paragraph(named, paragraph) => :withdraw_paragraph(below(named, number), paragraph)
    :add(_, _) | :replace(none, _, _) | :withdraw_story | :unreadable => self
  }
}

fn below(named: Small, number: Int) -> Small { (named - 1) % (number - 1) + 1 }

// Returns the lines that the wire would send for these pieces.
pub fn feed_of(name: Str, pieces: [Piece]) -> Text {
  pieces
    .map(each => `{"story":"` + name + `","number":` + "{each.number},{fields_of(each.action)}}\n")
    .join("")
}

fn fields_of(action: Action) -> Text {
  match action {
    :add(texts) => `"kind":"add","paragraphs":` + json.encode(texts)
    :replace(none, texts) => `"kind":"replace","paragraphs":` + json.encode(texts)
    :replace(some(named), texts) =>
      `"kind":"replace","piece":` + "{named}" + `,"paragraphs":` + json.encode(texts)
    :correct(address, text) =>
      `"kind":"correct",` + place_of(address) + `,"text":` + json.encode(text)
    :withdraw(:story) => `"kind":"withdraw"`
    :withdraw(:piece(named)) => `"kind":"withdraw","piece":` + "{named}"
    :withdraw(:paragraph(address)) => `"kind":"withdraw",` + place_of(address)
    :unreadable => `"kind":"static"`
  }
}

fn place_of(address: Address) -> Text {
  "\"piece\":{address.piece},\"paragraph\":{address.paragraph}"
}

// Returns the story QUAY, as it's read from a feed of these pieces.
pub fn dispatch_of(pieces: [Piece]) -> Dispatch { Feed.read(feed_of("QUAY", pieces)).dispatches[0] }

pub const demo_feed: [u8] = embed "../demo/day.jsonl"

// Returns the texts that withdrawals name, going by the pieces alone.
pub fn named_texts(pieces: [Piece]) -> List<Text> {
  var named = List<Text>()
  for sent in pieces {
    for index, text in sent.action.texts() {
      is_named = pieces.any(notice => match notice.action {
        :withdraw(:story) => sent.number < notice.number
        :withdraw(:piece(number)) => number == sent.number
        :withdraw(:paragraph(at)) => at.piece == sent.number and at.paragraph == index + 1
        else => false
      })

      if is_named { named.push(text) }
    }
  }

  named
}

// Gives two of the words a second sentence, which is another of them.
pub fn with_joins(pieces: [Piece]) -> List<Piece> {
  lines = feed_of("TREES", pieces).replace("cedar", "cedar. ash").replace("elm", "elm. birch")
  Feed.read(lines).dispatches[0].pieces
}

// Returns the text of the story that these pieces make, as it stands.
pub fn texts(pieces: [Piece]) -> List<Text> {
  Story.assemble(pieces).current().map(wording => wording.text)
}

// Returns the numbers in the phrase that follows `before`, such as "2, 5-7".
pub fn numbers_after(before: Str, screen: Str) -> List<Int> {
  (_, some(rest)) = screen.cut_text(before) else return []
  var numbers = List<Int>()
  for part in rest[..rest.skip(0, ascii_set("0123456789-, "))].split(',') {
    ends = part.trim().split('-').filter_map(digits => digits.to_int())
    for number in ends[0]..=ends[ends.size - 1] { numbers.push(number) }
  }

  numbers
}
