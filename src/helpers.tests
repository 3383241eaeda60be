// Short ways to write pieces in tests.
import ./piece { Address, Number, Piece, Target }

pub fn add(number: Number, texts: List<Text>) -> Piece { Piece { number, action: :add(texts) } }

pub fn replacement(number: Number, named: Number?, texts: List<Text>) -> Piece {
  Piece { number, action: :replace(named, texts) }
}

pub fn correct(number: Number, named: Number, paragraph: Number, text: Str) -> Piece {
  Piece { number, action: :correct(Address { piece: named, paragraph }, text) }
}

pub fn withdraw(number: Number, target: Target) -> Piece {
  Piece { number, action: :withdraw(target) }
}

pub fn withdraw_paragraph(number: Number, named: Number, paragraph: Number) -> Piece {
  withdraw(number, :paragraph(Address { piece: named, paragraph }))
}
