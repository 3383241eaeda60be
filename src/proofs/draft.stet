// The terms that a draft's steps use to say what they've done so far.
part of draft

// True if nothing that the earlier draft had has been lost or undone.
pub spec fn Draft.builds_on(self, earlier: Draft) -> Bool {
  @sent == earlier.sent
    and @entries.size >= earlier.entries.size
    and every address, id in earlier.holders { @holders.get(address) == id }
}

// True if the pieces below this number have been applied, and no others.
spec fn Draft.is_ready_for(self, number: Int) -> Bool {
  @is_below(number) and @lists_all() and every address: Address {
    if is_sent(@sent, address) and address.piece < number { @holders.has(address) }
  }
}

pub spec fn Draft.is_below(self, number: Int) -> Bool {
  every address, _ in @holders { address.piece < number }
}

pub spec fn Draft.has_applied(self, piece: Piece) -> Bool {
  not is_used(@sent, piece) or every address: Address {
    if has_place(piece, address) { @holders.has(address) }
  }
}

pub spec fn Draft.has_applied_below(self, number: Int) -> Bool {
  every piece in @sent { piece.number >= number or @has_applied(piece) }
}

// True if every paragraph is in the reading order.
pub spec fn Draft.lists_all(self) -> Bool {
  every id in 0..@entries.size {
    any listed in @reading_order { listed == id }
  }
}

// True if it has nothing beyond this many paragraphs of this piece.
spec fn Draft.holds_only(self, number: Int, count: Int) -> Bool {
  every address, _ in @holders {
    address.piece < number or (address.piece == number and address.paragraph <= count)
  }
}

spec fn Draft.holds_first(self, number: Int, count: Int) -> Bool {
  every address: Address {
    if address.piece == number and address.paragraph <= count { @holders.has(address) }
  }
}

pub spec fn Draft.has_same_layout(self, earlier: Draft) -> Bool {
  @entries.size == earlier.entries.size
    and @reading_order == earlier.reading_order
    and identical(@holders, earlier.holders)
}

spec fn are_sent(pieces: [Piece], number: Int, origin: Origin, texts: [Text]) -> Bool {
  every wording: Wording {
    if wording.address.piece == number
        and wording.origin == origin
        and texts.get(wording.address.paragraph - 1) == wording.text {
      was_sent(pieces, wording)
    }
  }
}

pub spec fn Draft.is_finished(self) -> Bool {
  @lists_all() and every piece in @sent { @has_applied(piece) }
}

spec fn is_each_once(ids: [Id]) -> Bool {
  every j in 0..ids.size {
    every i in 0..j { ids[i] != ids[j] }
  }
}
