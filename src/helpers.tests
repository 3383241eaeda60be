// Short ways to write pieces in tests.
import ./piece { Action, Address, Number, Piece, Target }

pub fn add(number: Number, texts: List<Text>) -> Piece { Piece { number, action: :add(texts) } }

pub fn replacement(number: Number, named: Number?, texts: List<Text>) -> Piece {
  Piece { number, action: :replace(named, texts) }
}

pub fn correct(number: Number, named: Number, paragraph: Number, text: Str) -> Piece {
  Piece { number, action: :correct(Address { piece: named, paragraph }, text) }
}

pub fn withdraw(number: Number, target: Target) -> Piece {
  Piece { number, action: :withdraw(target) }
}

pub fn withdraw_paragraph(number: Number, named: Number, paragraph: Number) -> Piece {
  withdraw(number, :paragraph(Address { piece: named, paragraph }))
}

// Generated pieces draw on a few numbers and words, so that they often collide.
pub type Small = Int where 1 <= it <= 8
pub type Position = Int where 1 <= it <= 3
pub type Word = ash | birch | cedar | elm | fir | oak

pub type Move =
  | add(Word, Word?)
  | replace(Small?, Word, Word?)
  | correct(Small, Position, Word)
  | withdraw_story
  | withdraw_piece(Small)
  | withdraw_paragraph(Small, Position)
  | unreadable

// Leaves out a move that names a later piece, which a feed's reader refuses.
pub fn pieces_from(moves: [(Small, Move)]) -> List<Piece> {
  moves.filter_map(((number, move)) => {
    action = move.action()
    if (action.named_piece() else 0) < number { Piece { number, action } } else { none }
  })
}

fn Move.action(self) -> Action {
  match self {
    :add(first, second) => :add(spell(first, second))
    :replace(named, first, second) => :replace(named, spell(first, second))
    :correct(named, paragraph, word) => :correct(Address { piece: named, paragraph }, word.name)
    :withdraw_story => :withdraw(:story)
    :withdraw_piece(named) => :withdraw(:piece(named))
    :withdraw_paragraph(named, paragraph) =>
      :withdraw(:paragraph(Address { piece: named, paragraph }))
    :unreadable => :unreadable
  }
}

fn spell(first: Word, second: Word?) -> List<Text> {
  if second is some(word) { [first.name, word.name] } else { [first.name] }
}

pub const demo_feed: [u8] = embed "../demo/day.jsonl"
