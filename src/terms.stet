// The terms that the claims on a story use. They say what the wire has sent and what that calls
// for, and know nothing of how a story is assembled. A notice is a correction, a replacement or a
// withdrawal.
import ./paragraph { Paragraph, Wording }
import ./piece { Address, Number, Piece, Target }
import ./sentence { has_sentences, has_substring }

// True if a withdrawal names a place where this text was sent.
pub spec fn is_withdrawn(pieces: [Piece], text: Text) -> Bool {
  any sent in pieces {
    any index in 0..sent.action.texts().size {
      sent.action.texts()[index] == text
        and any notice in pieces { withdraws(notice, sent.number, index + 1) }
    }
  }
}

pub spec fn withdraws(notice: Piece, number: Int, paragraph_number: Int) -> Bool {
  match notice.action {
    :withdraw(:story) => number < notice.number
    :withdraw(:piece(named)) => named == number
    :withdraw(:paragraph(named)) => named.piece == number and named.paragraph == paragraph_number
    else => false
  }
}

// True if one or more of the text's sentences are the whole of a withdrawn text.
pub spec fn has_withdrawn_sentences(text: Str, withdrawn: Map<Text, Number>) -> Bool {
  any whole, _ in withdrawn { has_sentences(text, whole) }
}

// The same, for a text that the piece with this number withdrew.
pub spec fn is_held_by(number: Int, text: Str, withdrawn: Map<Text, Number>) -> Bool {
  any whole, by in withdrawn { by == number and has_sentences(text, whole) }
}

// True if the wire has got as far as this number, and no readable piece has it.
pub spec fn is_missing(pieces: [Piece], number: Int) -> Bool {
  number >= 1
    and (any each in pieces { each.number >= number })
    and not any each in pieces { each.number == number and each.action is not :unreadable }
}

// True if two different readable pieces have this number.
pub spec fn is_disputed(pieces: [Piece], number: Int) -> Bool {
  any one in pieces {
    one.number == number and one.action is not :unreadable and any other in pieces {
      other.number == number and other.action is not :unreadable and other != one
    }
  }
}

// True if this piece has arrived, and is neither damaged nor disputed.
pub spec fn is_used(pieces: [Piece], sent: Piece) -> Bool {
  pieces.has(sent) and sent.action is not :unreadable and not is_disputed(pieces, sent.number)
}

// True if the piece has a paragraph at this address.
pub spec fn has_place(sent: Piece, address: Address) -> Bool {
  address.piece == sent.number and match sent.action {
    :add(texts) | :replace(_, texts) => address.paragraph <= texts.size
    :correct(_, _) => address.paragraph == 1
    :withdraw(_) | :unreadable => false
  }
}

// True if the piece has this very wording.
pub spec fn carries(sent: Piece, wording: Wording) -> Bool {
  index = wording.address.paragraph - 1
  has_place(sent, wording.address) and match sent.action {
    :add(texts) => wording.origin is :addition and texts.get(index) == wording.text
    :replace(_, texts) => wording.origin is :replacement and texts.get(index) == wording.text
    :correct(_, text) => wording.origin is :correction and text == wording.text
    :withdraw(_) | :unreadable => false
  }
}

// True if a piece that's used has a paragraph here.
pub spec fn is_sent(pieces: [Piece], address: Address) -> Bool {
  any sent in pieces { is_used(pieces, sent) and has_place(sent, address) }
}

// True if a piece that's used has this very wording.
pub spec fn was_sent(pieces: [Piece], wording: Wording) -> Bool {
  any sent in pieces { is_used(pieces, sent) and carries(sent, wording) }
}

// True if the paragraphs have every wording that was sent, in order, and no other.
pub spec fn hold_what_was_sent(paragraphs: [Paragraph], pieces: [Piece]) -> Bool {
  (every address: Address {
    if is_sent(pieces, address) {
      any each in paragraphs { each.has_address(address) }
    }
  })
    and every each in paragraphs {
      each.is_in_order() and every wording in each.history() { was_sent(pieces, wording) }
    }
}

// True if the piece names the one with this number, or a paragraph of it.
pub spec fn acts_on(sent: Piece, number: Int) -> Bool {
  match sent.action {
    :replace(some(named), _) | :withdraw(:piece(named)) => named == number
    :correct(named, _) | :withdraw(:paragraph(named)) => named.piece == number
    :add(_) | :replace(none, _) | :withdraw(:story) | :unreadable => false
  }
}

// True if the piece with this number is `root`, or acts on it at any remove.
pub spec fn follows(pieces: [Piece], number: Int, root: Int) -> Bool {
  decreases max(number, 0)
  claim if result { root <= number }

  number == root or any named in 1..number {
    is_linked(pieces, number, named) and follows(pieces, named, root)
  }
}

pub spec fn is_linked(pieces: [Piece], number: Int, named: Int) -> Bool {
  any sent in pieces {
    is_used(pieces, sent) and sent.number == number and acts_on(sent, named)
  }
}

// True if the notice is about the paragraph that was sent at this address.
pub spec fn reaches(pieces: [Piece], notice: Piece, address: Address) -> Bool {
  address.piece < notice.number and match notice.action {
    :replace(none, _) | :withdraw(:story) => true
    :replace(some(named), _) | :withdraw(:piece(named)) => follows(pieces, address.piece, named)
    :correct(named, _) | :withdraw(:paragraph(named)) => address == named
    :add(_) | :unreadable => false
  }
}

// True if the notice has had its effect on the paragraph, or doesn't reach it. `withdrawn` has the
// texts that are never to be current.
pub spec fn obeys(
  paragraph: Paragraph,
  notice: Piece,
  pieces: [Piece],
  withdrawn: Map<Text, Number>,
) -> Bool {
  every reached in paragraph.history() {
    if reaches(pieces, notice, reached.address) {
      match notice.action {
        :correct(_, _) => not is_used(pieces, notice) or paragraph.has_wording_from(notice.number)
        :replace(_, _) => not is_used(pieces, notice)
          or paragraph.has_wording_from(notice.number)
          or paragraph.status is not :current
        :withdraw(target) => (paragraph.status is :withdrawn(_)
            or is_corrected_anew(paragraph, target, notice.number))
          and every later in paragraph.history() {
            if reached.address.piece <= later.address.piece < notice.number {
              withdrawn.has(later.text)
            }
          }
        :add(_) | :unreadable => true
      }
    }
  }
}

// True if the withdrawal with this number named one of the paragraph's corrections, and the wire
// has since sent another.
pub spec fn is_corrected_anew(paragraph: Paragraph, target: Target, number: Int) -> Bool {
  paragraph.has_correction_from(first_piece_of(target)) and any wording in paragraph.history() {
    wording.origin is :correction and wording.address.piece >= number
  }
}

// If the paragraph that a notice names never arrived, it may mean whatever follows that piece.
pub spec fn may_reach(pieces: [Piece], notice: Piece, address: Address) -> Bool {
  reaches(pieces, notice, address) or match notice.action {
    :correct(named, _) | :withdraw(:paragraph(named)) => address.piece < notice.number
      and not is_sent(pieces, named)
      and follows(pieces, address.piece, named.piece)
    else => false
  }
}

// True if the notice may be about any of the paragraph's wordings.
pub spec fn touches(pieces: [Piece], notice: Piece, paragraph: Paragraph) -> Bool {
  any wording in paragraph.history() { may_reach(pieces, notice, wording.address) }
}

// True if each wording after the first is from a piece that touches the paragraph.
pub spec fn wordings_have_cause(paragraph: Paragraph, pieces: [Piece]) -> Bool {
  every wording in paragraph.history()[1..] {
    is_touched_by(wording.address.piece, paragraph, pieces)
  }
}

pub spec fn is_touched_by(number: Int, paragraph: Paragraph, pieces: [Piece]) -> Bool {
  any notice in pieces {
    is_used(pieces, notice) and notice.number == number and touches(pieces, notice, paragraph)
  }
}

// True if the paragraph is current, or else the piece that its status names has ended it.
pub spec fn status_has_cause(paragraph: Paragraph, pieces: [Piece]) -> Bool {
  match paragraph.status {
    :current => true
    :held(_) => false
    :dropped(number) =>
      is_only_corrected_from(number, paragraph) and is_replaced_by(number, paragraph, pieces)
    :withdrawn(number) => is_only_corrected_from(number, paragraph) and any notice in pieces {
      notice.number == number
        and notice.action is :withdraw(_)
        and (touches(pieces, notice, paragraph) or stands_in(paragraph, notice, pieces))
    }
  }
}

// True if only corrections have reworded the paragraph from this number on.
pub spec fn is_only_corrected_from(number: Int, paragraph: Paragraph) -> Bool {
  every wording in paragraph.history() {
    wording.address.piece < number or wording.origin is :correction
  }
}

pub spec fn is_replaced_by(number: Int, paragraph: Paragraph, pieces: [Piece]) -> Bool {
  any notice in pieces {
    is_used(pieces, notice)
      and notice.number == number
      and notice.action is :replace(_, _)
      and touches(pieces, notice, paragraph)
  }
}

// True if the paragraph is a correction of one that never arrived, and that the notice withdraws.
pub spec fn stands_in(paragraph: Paragraph, notice: Piece, pieces: [Piece]) -> Bool {
  any sent in pieces {
    is_used(pieces, sent)
      and paragraph.has_wording_from(sent.number)
      and sent.action is :correct(named, _)
      and not is_sent(pieces, named)
      and withdraws(notice, named.piece, named.paragraph)
  }
}

// True if the piece with this number withdraws a place where the text was sent.
pub spec fn is_named_by(number: Int, text: Text, pieces: [Piece]) -> Bool {
  any sent in pieces {
    any index in 0..sent.action.texts().size {
      sent.action.texts()[index] == text and any notice in pieces {
        notice.number == number and withdraws(notice, sent.number, index + 1)
      }
    }
  }
}

// True if the piece with this number withdraws the paragraph, which had this text at some point
// from the piece that it names until then.
pub spec fn is_taken_out_by(
  number: Int,
  text: Text,
  paragraph: Paragraph,
  pieces: [Piece],
) -> Bool {
  any notice in pieces {
    notice.number == number
      and notice.action is :withdraw(target)
      and touches(pieces, notice, paragraph)
      and any wording in paragraph.history() {
        wording.text == text and first_piece_of(target) <= wording.address.piece < number
      }
  }
}

// True if a replacement changed the paragraph to this text, or began it so, and that's part of a
// longer one that the piece with this number went on to withdraw.
pub spec fn is_split_off(
  number: Int,
  text: Text,
  paragraph: Paragraph,
  withdrawn: Map<Text, Number>,
  pieces: [Piece],
) -> Bool {
  (any split in 1..number { paragraph.is_replaced_with(text, split) })
    and any whole, by in withdrawn {
      (by == number or is_named_by(number, whole, pieces))
        and whole != text
        and has_substring(whole, text)
    }
}

pub spec fn first_piece_of(target: Target) -> Int {
  match target {
    :story => 1
    :piece(named) => named
    :paragraph(named) => named.piece
  }
}

// True if nothing has been reworded, dropped, withdrawn or held but by a piece that's about it.
pub spec fn changes_have_cause(
  paragraphs: [Paragraph],
  withdrawn: Map<Text, Number>,
  pieces: [Piece],
) -> Bool {
  (every each in paragraphs {
    wordings_have_cause(each, pieces)
      and (status_has_cause(each, pieces)
        or (each.status is :withdrawn(number) and withdrawn.get(each.latest.text) == number)
        or (each.status is :held(number) and is_held_by(number, each.latest.text, withdrawn)))
  })
    and every text, number in withdrawn {
      is_named_by(number, text, pieces)
        or (any each in paragraphs { is_taken_out_by(number, text, each, pieces) })
        or any each in paragraphs { is_split_off(number, text, each, withdrawn, pieces) }
    }
}

// True if any piece, even a disputed one, has the same text at another address.
pub spec fn is_sent_elsewhere(pieces: [Piece], wording: Wording) -> Bool {
  any sent in pieces {
    any index in 0..sent.action.texts().size {
      sent.action.texts()[index] == wording.text
        and (sent.number != wording.address.piece or index + 1 != wording.address.paragraph)
    }
  }
}
