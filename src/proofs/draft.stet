// The terms that a draft's steps use to say what they've done so far, and lemmas about them.
part of draft

// True if nothing that the earlier draft had has been lost or undone.
pub spec fn Draft.builds_on(self, earlier: Draft) -> Bool {
  @sent == earlier.sent
    and @entries.size >= earlier.entries.size
    and (every id, entry in earlier.entries { grows_into(entry, @entries[id]) })
    and (every address, id in earlier.holders { @holders.get(address) == id })
    and (every text, _ in earlier.taken_out { @taken_out.has(text) })
    and every named, numbers in earlier.followers {
      every number in numbers { @has_follower(named, number) }
    }
}

spec fn grows_into(earlier: Entry, later: Entry) -> Bool {
  (before, after) = (earlier.paragraph, later.paragraph)
  (every wording in before.history() { after.history().has(wording) })
    and (not earlier.has_ended() or later.has_ended())
    and (before.status is not :withdrawn(_)
      or after.status is :withdrawn(_)
      or (earlier.awaits_correction and any wording in after.history() {
        wording.origin is :correction and not before.history().has(wording)
      }))
}

spec fn status_once_reworded(entry: Entry) -> Status {
  if entry.awaits_correction { :current } else { entry.paragraph.status }
}

spec fn Draft.has_follower(self, named: Number, number: Number) -> Bool {
  @followers.get(named) is some(numbers) and numbers.has(number)
}

// True if `followers` has the links of every piece up to the last that has a paragraph here.
spec fn Draft.has_all_followers(self) -> Bool {
  every address, _ in @holders { @has_followers_up_to(address.piece) }
}

spec fn Draft.has_followers_up_to(self, last: Int) -> Bool {
  every number: Number {
    every named: Number {
      if number <= last and terms.is_linked(@sent, number, named) { @has_follower(named, number) }
    }
  }
}

// True if one of its wordings is from the named piece or a follower of it. None names them all.
spec fn is_part_of(paragraph: Paragraph, named: Number?, pieces: [Piece]) -> Bool {
  root = named else return true
  any wording in paragraph.history() { terms.follows(pieces, wording.address.piece, root) }
}

spec fn Draft.has_taken_out(self, entry: Entry, since: Int) -> Bool {
  paragraph = entry.paragraph
  paragraph.status is :withdrawn(_)
    and (entry.has_ended() or paragraph.has_correction_from(since))
    and every wording in paragraph.history() {
      wording.address.piece < since or @taken_out.has(wording.text)
    }
}

// True if the pieces below this number have been applied, and no others.
pub spec fn Draft.is_ready_for(self, number: Int) -> Bool {
  @is_below(number)
    and @lists_all()
    and @holds_all_below(number)
    and @has_followers_up_to(number - 1)
}

spec fn Draft.holds_all_below(self, number: Int) -> Bool {
  every address: Address {
    if is_sent(@sent, address) and address.piece < number { @holders.has(address) }
  }
}

// True if it has no wording from this piece or a later one.
pub spec fn Draft.is_below(self, number: Int) -> Bool {
  every address, _ in @holders { address.piece < number }
}

// True if the piece has had its whole effect. Later steps keep this true.
pub spec fn Draft.has_applied(self, piece: Piece) -> Bool {
  opaque
  @holds_all_below(piece.number)
    and @obeys(piece)
    and (not is_used(@sent, piece) or @has_recorded(piece))
}

pub spec fn Draft.obeys(self, notice: Piece) -> Bool {
  every entry in @entries { entry.obeys(notice, @sent, @taken_out) }
}

spec fn Entry.obeys(self, notice: Piece, pieces: [Piece], taken_out: Map<Text, Number>) -> Bool {
  terms.obeys(@paragraph, notice, pieces, taken_out)
    and (@has_ended() or may_outlast(@paragraph, notice, pieces))
}

// True if the paragraph may be current, now or later, despite the notice.
spec fn may_outlast(paragraph: Paragraph, notice: Piece, pieces: [Piece]) -> Bool {
  every reached in paragraph.history() {
    if terms.reaches(pieces, notice, reached.address) {
      match notice.action {
        :replace(_, _) => not is_used(pieces, notice) or paragraph.has_wording_from(notice.number)
        :withdraw(target) => paragraph.has_correction_from(terms.first_piece_of(target))
        :add(_) | :correct(_, _) | :unreadable => true
      }
    }
  }
}

spec fn Draft.has_recorded(self, piece: Piece) -> Bool {
  (every address: Address {
    if has_place(piece, address) { @holders.has(address) }
  })
    and every named: Number {
      if terms.acts_on(piece, named) { @has_follower(named, piece.number) }
    }
}

// True if every paragraph is in the reading order.
pub spec fn Draft.lists_all(self) -> Bool {
  every id in 0..@entries.size {
    any listed in @reading_order { listed == id }
  }
}

// True if it has nothing beyond this many paragraphs of this piece.
spec fn Draft.holds_only(self, number: Int, count: Int) -> Bool {
  every address, _ in @holders {
    address.piece < number or (address.piece == number and address.paragraph <= count)
  }
}

spec fn Draft.holds_first(self, number: Int, count: Int) -> Bool {
  every address: Address {
    if address.piece == number and address.paragraph <= count { @holders.has(address) }
  }
}

pub spec fn Draft.has_same_layout(self, earlier: Draft) -> Bool {
  @entries.size == earlier.entries.size
    and @reading_order == earlier.reading_order
    and identical(@holders, earlier.holders)
}

spec fn are_sent(pieces: [Piece], number: Int, origin: Origin, texts: [Text]) -> Bool {
  every wording: Wording {
    if wording.address.piece == number
        and wording.origin == origin
        and texts.get(wording.address.paragraph - 1) == wording.text {
      was_sent(pieces, wording)
    }
  }
}

pub spec fn Draft.is_finished(self) -> Bool {
  @lists_all() and every piece in @sent { piece.action is :unreadable or @has_applied(piece) }
}

spec fn is_each_once(ids: [Id]) -> Bool {
  every j in 0..ids.size {
    every i in 0..j { ids[i] != ids[j] }
  }
}

pub proof fn ready_after_all_below(draft: Draft, number: Number) {
  require draft.is_below(number), draft.lists_all()
  require every piece in draft.sent {
    piece.number >= number or piece.action is :unreadable or draft.has_applied(piece)
  }

  claim draft.is_ready_for(number)
}

// A draft that has all the wordings below a number gains no more of them.
proof fn gains_only_later_wordings(earlier: Draft, later: Draft, number: Number) {
  require later.builds_on(earlier), earlier.holds_all_below(number)
  claim every id, entry in later.entries {
    every wording in entry.paragraph.history() {
      wording.address.piece >= number
        or (id < earlier.entries.size and earlier.entries[id].paragraph.history().has(wording))
    }
  }

  prove every id, entry in later.entries {
    every wording in entry.paragraph.history() {
      if wording.address.piece < number {
        is_sent(later.sent, wording.address) and earlier.holders.get(wording.address) == id
      }
    }
  }
}

pub proof fn stays_applied(earlier: Draft, later: Draft, piece: Piece) {
  require later.builds_on(earlier), earlier.has_applied(piece)
  claim later.has_applied(piece)

  stays_obeyed(earlier, later, piece)
}

pub proof fn stays_obeyed(earlier: Draft, later: Draft, notice: Piece) {
  require later.builds_on(earlier), earlier.holds_all_below(notice.number), earlier.obeys(notice)
  claim later.obeys(notice)

  gains_only_later_wordings(earlier, later, notice.number)
  prove every id, entry in earlier.entries {
    later.entries[id].obeys(notice, later.sent, later.taken_out)
  } by {
    entry_stays_obedient(
      entry,
      later.entries[id],
      notice,
      later.sent,
      earlier.taken_out,
      later.taken_out,
    )
  }
}

proof fn entry_stays_obedient(
  earlier: Entry,
  later: Entry,
  notice: Piece,
  pieces: [Piece],
  fewer: Map<Text, Number>,
  more: Map<Text, Number>,
) {
  require grows_into(earlier, later), earlier.obeys(notice, pieces, fewer)
  require every text, _ in fewer { more.has(text) }
  require every wording in later.paragraph.history() {
    wording.address.piece >= notice.number or earlier.paragraph.history().has(wording)
  }

  claim later.obeys(notice, pieces, more)
}

// A search that has come to an end has met every follower.
proof fn search_is_complete(draft: Draft, met: [Number], root: Number, number: Number) {
  require met.has(root), draft.has_followers_up_to(number)
  require every named in met {
    every next: Number {
      if draft.has_follower(named, next) { met.has(next) }
    }
  }

  decreases number
  claim if terms.follows(draft.sent, number, root) { met.has(number) }

  prove every named in 1..number {
    if terms.follows(draft.sent, named, root) { met.has(named) }
  } by {
    search_is_complete(draft, met, root, named)
  }
}

spec fn is_replaced(entry: Entry, number: Number) -> Bool {
  entry.has_ended() or entry.paragraph.has_wording_from(number)
}

spec fn is_correction(pieces: [Piece], number: Number, address: Address) -> Bool {
  any sent in pieces {
    is_used(pieces, sent)
      and sent.number == number
      and sent.action is :correct(named, _)
      and named == address
  }
}

spec fn is_replacement(pieces: [Piece], number: Number, named: Number?) -> Bool {
  any sent in pieces {
    is_used(pieces, sent)
      and sent.number == number
      and sent.action is :replace(earlier, _)
      and earlier == named
  }
}

pub spec fn is_withdrawal(pieces: [Piece], withdrawal: Withdrawal) -> Bool {
  any sent in pieces {
    sent.number == withdrawal.number
      and sent.action is :withdraw(target)
      and target == withdrawal.target
  }
}

// True if the piece with this number withdraws the paragraph, from its wording in `since` on.
spec fn may_take_out(pieces: [Piece], number: Number, since: Number, paragraph: Paragraph) -> Bool {
  any notice in pieces {
    notice.number == number
      and notice.action is :withdraw(target)
      and terms.first_piece_of(target) == since
      and terms.touches(pieces, notice, paragraph)
  }
}

// True if the paragraph stands, and the replacement with this number is about it.
spec fn Draft.may_replace(self, id: Id, number: Number) -> Bool {
  @is_covered_by(id, number) and @entries[id].paragraph.status is :current
}

spec fn Draft.is_covered_by(self, id: Id, number: Number) -> Bool {
  id < @entries.size
    and @entries[id].paragraph.latest.address.piece < number
    and terms.is_replaced_by(number, @entries[id].paragraph, @sent)
}

// True if a replacement's first wordings have gone to these paragraphs, and no other has changed.
spec fn Draft.has_given(self, ids: [Id], number: Number, continued: [Id?], earlier: Draft) -> Bool {
  @reading_order == earlier.reading_order
    and @holds_only(number, continued.size)
    and @holds_first(number, continued.size)
    and is_each_once(ids)
    and (every id in ids {
      id < @entries.size
        and @entries[id].paragraph.latest.address.piece == number
        and (continued.has(id) or id >= earlier.entries.size)
    })
    and every id, entry in @entries { ids.has(id) or earlier.entries.get(id) == entry }
}

// True if one paragraph has gained this address, and no other has changed.
spec fn Draft.has_added(self, address: Address, id: Id, earlier: Draft) -> Bool {
  @reading_order == earlier.reading_order
    and @holders.get(address) == id
    and (every other, _ in @holders { other == address or earlier.holders.has(other) })
    and every other, entry in @entries { other == id or earlier.entries.get(other) == entry }
}
