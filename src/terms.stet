// The terms that the claims on a story use. They say what the wire has sent, and know nothing of
// how a story is assembled.
import ./paragraph { Paragraph, Wording }
import ./piece { Address, Number, Piece }

// True if a withdrawal names a place where this text was sent.
pub spec fn is_withdrawn(pieces: [Piece], text: Text) -> Bool {
  any sent in pieces {
    any index in 0..sent.action.texts().size {
      sent.action.texts()[index] == text
        and any notice in pieces { withdraws(notice, sent.number, index + 1) }
    }
  }
}

pub spec fn withdraws(notice: Piece, number: Int, paragraph_number: Int) -> Bool {
  match notice.action {
    :withdraw(:story) => number < notice.number
    :withdraw(:piece(named)) => named == number
    :withdraw(:paragraph(named)) => named.piece == number and named.paragraph == paragraph_number
    else => false
  }
}

// True if the wire has got as far as this number, and no readable piece has it.
pub spec fn is_missing(pieces: [Piece], number: Int) -> Bool {
  number >= 1
    and (any each in pieces { each.number >= number })
    and not any each in pieces { each.number == number and each.action is not :unreadable }
}

// True if two different readable pieces have this number.
pub spec fn is_disputed(pieces: [Piece], number: Int) -> Bool {
  any one in pieces {
    one.number == number and one.action is not :unreadable and any other in pieces {
      other.number == number and other.action is not :unreadable and other != one
    }
  }
}

// True if this piece has arrived, and is neither damaged nor disputed.
pub spec fn is_used(pieces: [Piece], sent: Piece) -> Bool {
  pieces.has(sent) and sent.action is not :unreadable and not is_disputed(pieces, sent.number)
}

// True if the piece has a paragraph at this address.
pub spec fn has_place(sent: Piece, address: Address) -> Bool {
  address.piece == sent.number and match sent.action {
    :add(texts) | :replace(_, texts) => address.paragraph <= texts.size
    :correct(_, _) => address.paragraph == 1
    :withdraw(_) | :unreadable => false
  }
}

// True if the piece has this very wording.
pub spec fn carries(sent: Piece, wording: Wording) -> Bool {
  index = wording.address.paragraph - 1
  has_place(sent, wording.address) and match sent.action {
    :add(texts) => wording.origin is :addition and texts.get(index) == wording.text
    :replace(_, texts) => wording.origin is :replacement and texts.get(index) == wording.text
    :correct(_, text) => wording.origin is :correction and text == wording.text
    :withdraw(_) | :unreadable => false
  }
}

pub spec fn is_sent(pieces: [Piece], address: Address) -> Bool {
  any sent in pieces { is_used(pieces, sent) and has_place(sent, address) }
}

pub spec fn was_sent(pieces: [Piece], wording: Wording) -> Bool {
  any sent in pieces { is_used(pieces, sent) and carries(sent, wording) }
}

// True if the paragraphs have every wording that was sent, in order, and no other.
pub spec fn hold_what_was_sent(paragraphs: [Paragraph], pieces: [Piece]) -> Bool {
  (every address: Address {
    if is_sent(pieces, address) {
      any each in paragraphs { each.has_address(address) }
    }
  })
    and every each in paragraphs {
      each.is_in_order() and every wording in each.history() { was_sent(pieces, wording) }
    }
}

pub spec fn acts_on(sent: Piece, number: Int) -> Bool {
  match sent.action {
    :replace(some(named), _) | :withdraw(:piece(named)) => named == number
    :correct(named, _) | :withdraw(:paragraph(named)) => named.piece == number
    :add(_) | :replace(none, _) | :withdraw(:story) | :unreadable => false
  }
}

// True if the piece with this number is `root`, or acts on it at any remove.
pub spec fn follows(pieces: [Piece], number: Int, root: Int) -> Bool {
  decreases max(number, 0)
  claim if result { root <= number }

  number == root or any named in 1..number {
    is_linked(pieces, number, named) and follows(pieces, named, root)
  }
}

pub spec fn is_linked(pieces: [Piece], number: Int, named: Int) -> Bool {
  any sent in pieces {
    is_used(pieces, sent) and sent.number == number and acts_on(sent, named)
  }
}

// True if the notice is about the paragraph that was sent at this address.
pub spec fn reaches(pieces: [Piece], notice: Piece, address: Address) -> Bool {
  address.piece < notice.number and match notice.action {
    :replace(none, _) | :withdraw(:story) => true
    :replace(some(named), _) | :withdraw(:piece(named)) => follows(pieces, address.piece, named)
    :correct(named, _) | :withdraw(:paragraph(named)) => address == named
    :add(_) | :unreadable => false
  }
}

// True if the notice has had its effect on the paragraph, or doesn't reach it. `withdrawn` has the
// texts that are never to be current.
pub spec fn obeys(
  paragraph: Paragraph,
  notice: Piece,
  pieces: [Piece],
  withdrawn: Map<Text, Number>,
) -> Bool {
  every reached in paragraph.history() {
    if reaches(pieces, notice, reached.address) {
      match notice.action {
        :correct(_, _) => not is_used(pieces, notice) or paragraph.has_wording_from(notice.number)
        :replace(_, _) => not is_used(pieces, notice)
          or paragraph.has_wording_from(notice.number)
          or paragraph.status is not :current
        :withdraw(_) => paragraph.status is :withdrawn(_) and every later in paragraph.history() {
          if reached.address.piece <= later.address.piece < notice.number {
            withdrawn.has(later.text)
          }
        }
        :add(_) | :unreadable => true
      }
    }
  }
}
