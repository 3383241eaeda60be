// The terms that the claims on a story use. They say what the wire has sent, and know nothing of
// how a story is assembled.
import ./paragraph { Paragraph, Wording }
import ./piece { Address, Piece }

// True if a withdrawal names a place where this text was sent.
pub spec fn is_withdrawn(pieces: [Piece], text: Text) -> Bool {
  any sent in pieces {
    any index in 0..sent.action.texts().size {
      sent.action.texts()[index] == text
        and any notice in pieces { withdraws(notice, sent.number, index + 1) }
    }
  }
}

pub spec fn withdraws(notice: Piece, number: Int, paragraph_number: Int) -> Bool {
  match notice.action {
    :withdraw(:story) => number < notice.number
    :withdraw(:piece(named)) => named == number
    :withdraw(:paragraph(named)) => named.piece == number and named.paragraph == paragraph_number
    else => false
  }
}

// True if the wire has got as far as this number, and no readable piece has it.
pub spec fn is_missing(pieces: [Piece], number: Int) -> Bool {
  number >= 1
    and (any each in pieces { each.number >= number })
    and not any each in pieces { each.number == number and each.action is not :unreadable }
}

// True if two different readable pieces have this number.
pub spec fn is_disputed(pieces: [Piece], number: Int) -> Bool {
  any one in pieces {
    one.number == number and one.action is not :unreadable and any other in pieces {
      other.number == number and other.action is not :unreadable and other != one
    }
  }
}

// True if this piece has arrived, and is neither damaged nor disputed.
pub spec fn is_used(pieces: [Piece], sent: Piece) -> Bool {
  pieces.has(sent) and sent.action is not :unreadable and not is_disputed(pieces, sent.number)
}

// True if the piece has a paragraph at this address.
pub spec fn has_place(sent: Piece, address: Address) -> Bool {
  address.piece == sent.number and match sent.action {
    :add(texts) | :replace(_, texts) => address.paragraph <= texts.size
    :correct(_, _) => address.paragraph == 1
    :withdraw(_) | :unreadable => false
  }
}

// True if the piece has this very wording.
pub spec fn carries(sent: Piece, wording: Wording) -> Bool {
  index = wording.address.paragraph - 1
  has_place(sent, wording.address) and match sent.action {
    :add(texts) => wording.origin is :addition and texts.get(index) == wording.text
    :replace(_, texts) => wording.origin is :replacement and texts.get(index) == wording.text
    :correct(_, text) => wording.origin is :correction and text == wording.text
    :withdraw(_) | :unreadable => false
  }
}

pub spec fn is_sent(pieces: [Piece], address: Address) -> Bool {
  any sent in pieces { is_used(pieces, sent) and has_place(sent, address) }
}

pub spec fn was_sent(pieces: [Piece], wording: Wording) -> Bool {
  any sent in pieces { is_used(pieces, sent) and carries(sent, wording) }
}

// True if the paragraphs have every wording that was sent, in order, and no other.
pub spec fn hold_what_was_sent(paragraphs: [Paragraph], pieces: [Piece]) -> Bool {
  (every address: Address {
    if is_sent(pieces, address) {
      any each in paragraphs { each.has_address(address) }
    }
  })
    and every each in paragraphs {
      each.is_in_order() and every wording in each.history() { was_sent(pieces, wording) }
    }
}
