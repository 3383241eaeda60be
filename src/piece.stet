// A piece is one numbered message about a story. This module says what a piece can do, and puts
// pieces in an order that doesn't depend on when they arrived.

// A story's pieces are numbered from 1, and so are a piece's paragraphs.
pub type Number = Int where 1 <= it

// Where a wording was sent. A correction's text is paragraph 1 of that correction.
pub data Address { piece: Number, paragraph: Number }

Address is Ordered

// What a withdrawal names. `story` is everything with a lower number than the withdrawal.
pub type Target = story | piece(Number) | paragraph(Address)

pub type Action =
  // A flash or an addition.
  | add(List<Text>)
  // New paragraphs for one piece, or with none, for the whole story so far.
  | replace(Number?, List<Text>)
  | correct(Address, Text)
  | withdraw(Target)
  // A damaged line, which shows only that a piece with this number was sent.
  | unreadable

pub data Piece { number: Number, action: Action } where (action.named_piece() else 0) < number

pub data Withdrawal { number: Number, target: Target }

pub fn Withdrawal.names(self, address: Address) -> Bool {
  match @target {
    :story => address.piece < @number
    :piece(named) => address.piece == named
    :paragraph(named) => address == named
  }
}

pub fn Piece.withdrawal(self) -> Withdrawal? {
  if @action is :withdraw(target) { Withdrawal { number: @number, target } } else { none }
}

// True if these are all the withdrawals among the pieces, and no others.
pub spec fn are_withdrawals_of(withdrawals: [Withdrawal], pieces: [Piece]) -> Bool {
  (every each in withdrawals {
    any sent in pieces { sent.withdrawal() == each }
  })
    and every sent in pieces {
      if sent.withdrawal() is some(each) { withdrawals.has(each) }
    }
}

pub fn withdrawals_of(pieces: [Piece]) -> List<Withdrawal> {
  claim are_withdrawals_of(result, pieces)

  pieces.filter_map(each => each.withdrawal())
}

// Returns the earlier piece that this acts on.
pub fn Action.named_piece(self) -> Number? {
  match self {
    :replace(named, _) => named
    :withdraw(:piece(named)) => named
    :correct(address, _) | :withdraw(:paragraph(address)) => address.piece
    :add(_) | :withdraw(:story) | :unreadable => none
  }
}

// Returns the paragraphs that this carries.
pub fn Action.texts(self) -> List<Text> {
  match self {
    :add(texts) | :replace(_, texts) => texts
    :correct(_, text) => [text]
    :withdraw(_) | :unreadable => []
  }
}

// Different actions have different keys.
fn Action.sort_key(self) -> (Int, Int, Int, List<Text>) {
  match self {
    :add(texts) => (0, 0, 0, texts)
    :replace(named, texts) => (1, named else 0, 0, texts)
    :correct(address, text) => (2, address.piece, address.paragraph, [text])
    :withdraw(:story) => (3, 0, 0, [])
    :withdraw(:piece(named)) => (3, named, 0, [])
    :withdraw(:paragraph(address)) => (3, address.piece, address.paragraph, [])
    :unreadable => (4, 0, 0, [])
  }
}

pub fn Piece.is_before(self, other: Piece) -> Bool {
  if @number != other.number { return @number < other.number }
  @action.sort_key() < other.action.sort_key()
}

// Returns the pieces in order of number, without repeats. Different pieces that have one number are
// all kept, in an order that depends only on what they say.
pub fn in_order(arrived: [Piece]) -> List<Piece> {
  claim result.strictly_sorted((a, b) => a.is_before(b))
  claim is_in_order(result)
  claim have_same_pieces(result, arrived)

  var pieces = copy arrived

  // No two different pieces tie, so nothing of their arrival order survives the sort.
  prove every a in pieces {
    every b in pieces {
      every c in pieces {
        (not a.is_before(c) or a.is_before(b) or b.is_before(c))
          and not (a.is_before(b) and b.is_before(a))
      }
    }
  } by {
    order_is_total(a, b, c)  // This follows from `sort_key`.
  }

  prove is_strict_weak_order(pieces, (a, b) => a.is_before(b))
  pieces.sort_with((a, b) => a.is_before(b))
  pieces.dedup()
  pieces
}

// True if the numbers never fall, and no piece is repeated.
pub spec fn is_in_order(pieces: [Piece]) -> Bool {
  every j in 0..pieces.size {
    every i in 0..j {
      pieces[i].number <= pieces[j].number and pieces[i] != pieces[j]
    }
  }
}

// True if the lists differ only in their order and their repeats.
pub spec fn have_same_pieces(a: [Piece], b: [Piece]) -> Bool {
  (every piece in a { b.has(piece) }) and every piece in b { a.has(piece) }
}

pub proof fn order_ignores_arrival(a: [Piece], b: [Piece]) {
  require have_same_pieces(a, b)
  claim identical(in_order(a), in_order(b))

  same_members_sorted(in_order(a), in_order(b), (x, y) => x.is_before(y))
}

proof fn order_is_total(a: Piece, b: Piece, c: Piece) {
  claim a.is_before(b) or b.is_before(a) or a == b
  claim not (a.is_before(b) and b.is_before(a))
  claim not a.is_before(c) or a.is_before(b) or b.is_before(c)
}
