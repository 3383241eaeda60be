// Lemmas for the claims in story.stet.
part of story

// True if each group has all the pieces with one number, and the groups are in order.
spec fn are_groups(groups: [List<Piece>], pieces: [Piece]) -> Bool {
  (every group in groups {
    group.size > 0
      and (group.size == 1 or group[0] != group[1])
      and every each in group { pieces.has(each) and each.number == group[0].number }
  })
    and (every each in pieces {
      any group in groups { group.has(each) }
    })
    and every j in 0..groups.size {
      every i in 0..j { groups[i][0].number < groups[j][0].number }
    }
}

proof fn chunks_are_groups(pieces: [Piece]) {
  require piece.is_in_order(pieces)
  decreases pieces.size
  claim are_groups(pieces.chunks_by(each => each.number), pieces)

  if pieces.size > 0 {
    groups = pieces.chunks_by(each => each.number)
    end = groups[0].size
    rest = pieces[end..]
    prove groups == [pieces[..end]] + rest.chunks_by(each => each.number)
    prove every each in pieces[..end] { each.number == pieces[0].number }
    prove every each in rest { each.number > pieces[0].number }
    chunks_are_groups(rest)
  }
}

proof fn groups_show_disputes(groups: [List<Piece>], readable: [Piece], pieces: [Piece]) {
  require are_groups(groups, readable)
  require every each in readable { pieces.has(each) and each.action is not :unreadable }
  require every each in pieces { each.action is :unreadable or readable.has(each) }
  claim every group in groups { (group.size > 1) == is_disputed(pieces, group[0].number) }
  claim every number: Number {
    if is_disputed(pieces, number) {
      any group in groups { group[0].number == number }
    }
  }
}

proof fn terms_ignore_arrival(a: [Piece], b: [Piece]) {
  require piece.have_same_pieces(a, b)
  claim every sent: Piece { terms.is_used(a, sent) == terms.is_used(b, sent) }
  claim every notice: Piece {
    every address: Address {
      terms.reaches(a, notice, address) == terms.reaches(b, notice, address)
        and terms.may_reach(a, notice, address) == terms.may_reach(b, notice, address)
    }
  }

  prove every number: Int {
    every root: Int {
      terms.follows(a, number, root) == terms.follows(b, number, root)
    }
  } by {
    follows_ignores_arrival(a, b, number, root)
  }
}

proof fn follows_ignores_arrival(a: [Piece], b: [Piece], number: Int, root: Int) {
  require piece.have_same_pieces(a, b)
  decreases max(number, 0)
  claim terms.follows(a, number, root) == terms.follows(b, number, root)

  prove every named in 1..number {
    terms.is_linked(a, number, named) == terms.is_linked(b, number, named)
  }

  prove every named in 1..number {
    terms.follows(a, named, root) == terms.follows(b, named, root)
  } by {
    follows_ignores_arrival(a, b, named, root)
  }
}

proof fn causes_ignore_arrival(story: Story, a: [Piece], b: [Piece]) {
  require piece.have_same_pieces(a, b)
  require terms.changes_have_cause(story.paragraphs, story.withdrawn.texts, a)
  claim terms.changes_have_cause(story.paragraphs, story.withdrawn.texts, b)

  terms_ignore_arrival(a, b)
  prove every address: Address { terms.is_sent(a, address) == terms.is_sent(b, address) }
  prove every each in story.paragraphs {
    every notice in a {
      terms.touches(a, notice, each) == terms.touches(b, notice, each)
    }
  }
}

proof fn wording_stands(each: Paragraph, pieces: [Piece], wording: Wording) {
  require each.history().has(wording), each.is_in_order(), terms.wordings_have_cause(each, pieces)
  require every notice in pieces {
    notice.number <= wording.address.piece or not terms.touches(pieces, notice, each)
  }

  claim each.latest == wording
  claim if terms.status_has_cause(each, pieces) {
    each.status is :current or wording.origin is :correction
  }

  prove every notice in pieces {
    if notice.number > wording.address.piece { not terms.stands_in(each, notice, pieces) }
  } by {
    stand_in_is_touched(each, pieces, notice)
  }
}

proof fn stand_in_is_touched(each: Paragraph, pieces: [Piece], notice: Piece) {
  claim if terms.stands_in(each, notice, pieces)
      and every wording in each.history() { wording.address.piece < notice.number } {
    terms.touches(pieces, notice, each)
  }

  prove every sent in pieces {
    if terms.is_used(pieces, sent) and sent.action is :correct(named, _) {
      terms.is_linked(pieces, sent.number, named.piece)
        and terms.follows(pieces, named.piece, named.piece)
        and terms.follows(pieces, sent.number, named.piece)
    }
  }
}

// An addition starts its paragraph, and so the first notice to touch that paragraph is about it.
proof fn addition_is_alone(each: Paragraph, pieces: [Piece], wording: Wording) {
  require each.history().has(wording), each.is_in_order(), terms.wordings_have_cause(each, pieces)
  require terms.was_sent(pieces, wording), wording.origin is :addition
  require every notice in pieces { not terms.may_reach(pieces, notice, wording.address) }
  claim each.earlier.is_empty() and each.latest == wording
}

proof fn addition_stands(story: Story, pieces: [Piece], wording: Wording) {
  require terms.hold_what_was_sent(story.paragraphs, pieces)
  require terms.changes_have_cause(story.paragraphs, story.withdrawn.texts, pieces)
  require terms.was_sent(pieces, wording), wording.origin is :addition
  require every notice in pieces { not terms.may_reach(pieces, notice, wording.address) }
  claim story.has_current(wording)
    or (story.withdrawn.texts.has(wording.text) and terms.is_sent_elsewhere(pieces, wording))
    or story.has_held(wording)

  prove every each in story.paragraphs {
    if each.has_address(wording.address) { each.earlier.is_empty() and each.latest == wording }
  } by {
    addition_is_alone(each, pieces, wording)
  }

  prove every each in story.paragraphs {
    if each.has_address(wording.address) and each.status is :held(_) { story.has_held(wording) }
  }
}

// True if this status keeps withdrawn text out of the story, and is otherwise the paragraph's own.
spec fn is_safe_status(each: Paragraph, status: Status, withdrawn: Map<Text, Number>) -> Bool {
  text = each.latest.text
  match status {
    :current => each.status is :current
      and not withdrawn.has(text)
      and not has_withdrawn_sentences(text, withdrawn)
    :dropped(_) => each.status == status
    :withdrawn(number) => each.status == status or withdrawn.get(text) == number
    :held(number) => each.status == status
      or (each.status is :current and terms.is_held_by(number, text, withdrawn))
  }
}

// Withholding more text undoes no notice.
proof fn still_obeyed(
  before: [Paragraph],
  after: [Paragraph],
  pieces: [Piece],
  fewer: Map<Text, Number>,
  more: Map<Text, Number>,
) {
  require after.size == before.size
  require every index, each in before {
    after[index].history() == each.history()
      and (after[index].status == each.status
        or after[index].status is :withdrawn(_)
        or (each.status is :current and after[index].status is :held(_)))
  }

  require every text: Text {
    if fewer.has(text) { more.has(text) }
  }

  require every each in before {
    every notice in pieces { terms.obeys(each, notice, pieces, fewer) }
  }

  claim every each in after {
    every notice in pieces { terms.obeys(each, notice, pieces, more) }
  }
}

proof fn still_split_off(
  before: [Paragraph],
  after: [Paragraph],
  pieces: [Piece],
  fewer: Map<Text, Number>,
  more: Map<Text, Number>,
) {
  require after.size == before.size
  require every index, each in before { after[index].history() == each.history() }
  require every text, number in fewer { more.get(text) == number }
  claim every text, number in more {
    if any each in before { terms.is_split_off(number, text, each, fewer, pieces) } {
      any each in after { terms.is_split_off(number, text, each, more, pieces) }
    }
  }
}
