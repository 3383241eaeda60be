// The terms that the claims on a story use. They say what the wire has sent, and know nothing of
// how a story is assembled.
import ./piece { Piece }

// True if a withdrawal names a place where this text was sent.
pub spec fn is_withdrawn(pieces: [Piece], text: Text) -> Bool {
  any sent in pieces {
    any index in 0..sent.action.texts().size {
      sent.action.texts()[index] == text
        and any notice in pieces { withdraws(notice, sent.number, index + 1) }
    }
  }
}

pub spec fn withdraws(notice: Piece, number: Int, paragraph_number: Int) -> Bool {
  match notice.action {
    :withdraw(:story) => number < notice.number
    :withdraw(:piece(named)) => named == number
    :withdraw(:paragraph(named)) => named.piece == number and named.paragraph == paragraph_number
    else => false
  }
}

// True if the wire has got as far as this number, and no readable piece has it.
pub spec fn is_missing(pieces: [Piece], number: Int) -> Bool {
  number >= 1
    and (any each in pieces { each.number >= number })
    and not any each in pieces { each.number == number and each.action is not :unreadable }
}

// True if two different readable pieces have this number.
pub spec fn is_disputed(pieces: [Piece], number: Int) -> Bool {
  any one in pieces {
    one.number == number and one.action is not :unreadable and any other in pieces {
      other.number == number and other.action is not :unreadable and other != one
    }
  }
}
