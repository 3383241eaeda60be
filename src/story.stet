// Assembles a story from whichever of its pieces have arrived.
part warnings, proofs/story

import ./draft { Draft }
import ./gaps { Gap }
import ./hold { Withdrawn }
import ./paragraph { Paragraph, Status, Wording }
import ./piece { Address, Number, Piece, Withdrawal }
import ./split
import ./terms { has_withdrawn_sentences, is_disputed, is_missing, is_withdrawn, withdraws }

pub type Story {
  // In reading order, including those that are no longer current.
  pub readonly paragraphs: List<Paragraph>,
  pub readonly missing: List<Gap>,
  // Numbers that arrived with different contents. There's no telling which is right.
  pub readonly disputed: List<Number>,
  // Pieces that name a paragraph which the earlier piece doesn't have.
  pub readonly strays: List<Number>,
  // Pieces that correct or withdraw a paragraph which a replacement had already dropped.
  pub readonly after_drop: List<Number>,
  // Pieces that correct a paragraph which a replacement had already split.
  pub readonly after_split: List<Number>,
  pub readonly withdrawn: Withdrawn,
  // The address that each correction names.
  pub readonly corrected: Map<Number, Address>,
  // In order of number.
  pub readonly withdrawals: List<Withdrawal>,
}
  // **No wording is in two paragraphs.**
  claim paragraph.are_distinct(@paragraphs)

pub fn Story.assemble(arrived: [Piece]) -> Story {
  // **Withdrawn text is never current,** alone or as whole sentences of a longer paragraph.
  claim every wording in result.current() { not result.withdrawn.texts.has(wording.text) }
  claim every wording in result.current() { not is_withdrawn(arrived, wording.text) }
  claim every wording in result.current() {
    not has_withdrawn_sentences(wording.text, result.withdrawn.texts)
  }

  claim every text: Text {
    if is_withdrawn(arrived, text) { result.withdrawn.texts.has(text) }
  }

  // **No wording is lost or invented,** and a paragraph's latest is its highest-numbered.
  claim terms.hold_what_was_sent(result.paragraphs, arrived)

  // **Every correction, replacement and withdrawal has its effect** on each paragraph that it
  // reaches.
  claim every each in result.paragraphs {
    every notice in arrived { terms.obeys(each, notice, arrived, result.withdrawn.texts) }
  }

  // **Nothing else changes a paragraph,** and no other text counts as withdrawn.
  claim terms.changes_have_cause(result.paragraphs, result.withdrawn.texts, arrived)

  // **The missing numbers are named,** and no others.
  claim every number: Int {
    gaps.cover(result.missing, number) == is_missing(arrived, number)
  }

  // **So are the disputed numbers.**
  claim every number: Int {
    (any each in result.disputed { each == number }) == is_disputed(arrived, number)
  }

  // **The story is complete if no number is missing or disputed,** and only then.
  claim result.is_complete() == every number: Int {
    not is_missing(arrived, number) and not is_disputed(arrived, number)
  }

  pieces = piece.in_order(arrived)
  story = from_ordered(pieces)
  proof terms_ignore_arrival(pieces, arrived)
  proof causes_ignore_arrival(story, pieces, arrived)
  prove story.missing.is_empty() or gaps.cover(story.missing, story.missing[0].first)
  story
}

// **The same pieces give the same story,** in any order and with any repeats.
pub proof fn arrival_is_ignored(a: [Piece], b: [Piece]) {
  require piece.have_same_pieces(a, b)
  claim if Story.assemble(a) returns first {
    if Story.assemble(b) returns second { identical(first, second) }
  }

  piece.order_ignores_arrival(a, b)
}

// **A paragraph that was added, and that no later piece is about, is current,** unless its text
// was also sent somewhere else, and is withdrawn, or it's held for having withdrawn sentences.
pub proof fn untouched_addition_is_current(arrived: [Piece], wording: Wording) {
  require terms.was_sent(arrived, wording), wording.origin is :addition
  require every notice in arrived { not terms.may_reach(arrived, notice, wording.address) }
  claim if Story.assemble(arrived) returns story {
    story.has_current(wording)
      or (story.withdrawn.texts.has(wording.text) and terms.is_sent_elsewhere(arrived, wording))
      or story.has_held(wording)
  }

  if Story.assemble(arrived) returns story { addition_stands(story, arrived, wording) }
}

// **Any wording stays its paragraph's latest until a later piece touches that paragraph.** An
// addition's or a replacement's is also current, unless it repeats withdrawn text or is held. A
// correction may be to a paragraph that had already gone.
pub proof fn untouched_wording_stands(arrived: [Piece], each: Paragraph, wording: Wording) {
  require each.history().has(wording)
  require every notice in arrived {
    notice.number <= wording.address.piece or not terms.touches(arrived, notice, each)
  }

  claim if Story.assemble(arrived) returns story and story.paragraphs.has(each) {
    each.latest == wording
      and (each.status is :current
        or story.withdrawn.texts.has(wording.text)
        or story.has_held(wording)
        or wording.origin is :correction)
  }

  if Story.assemble(arrived) returns story and story.paragraphs.has(each) {
    wording_stands(each, arrived, wording)
  }
}

// **A correction rewords the paragraph that it names, and no other.**
pub proof fn correction_lands(arrived: [Piece], notice: Piece, named: Address) {
  require terms.is_used(arrived, notice), terms.is_sent(arrived, named)
  require notice.action is :correct(address, _) and address == named
  claim if Story.assemble(arrived) returns story {
    every each in story.paragraphs {
      each.has_wording_from(notice.number) == each.has_address(named)
    }
  }

  if Story.assemble(arrived) returns story {
    prove every each in story.paragraphs {
      if each.has_address(named) { each.has_wording_from(notice.number) }
    }

    prove any each in story.paragraphs { each.has_address(named) }
    prove every each in story.paragraphs {
      every wording in each.history() {
        wording.address.piece != notice.number or wording.address.paragraph == 1
      }
    }
  }
}

pub spec fn Story.has_current(self, wording: Wording) -> Bool {
  any each in @paragraphs { each.status is :current and each.latest == wording }
}

pub spec fn Story.has_held(self, wording: Wording) -> Bool {
  has_withdrawn_sentences(wording.text, @withdrawn.texts)
    and any each in @paragraphs { each.status is :held(_) and each.latest == wording }
}

// Returns the text of the story as it stands.
pub fn Story.current(self) -> List<Wording> {
  claim every wording: Wording { result.has(wording) == @has_current(wording) }

  @paragraphs.filter(paragraph => paragraph.status is :current).map(paragraph => paragraph.latest)
}

pub fn Story.is_complete(self) -> Bool { @missing.is_empty() and @disputed.is_empty() }

fn from_ordered(pieces: [Piece]) -> Story {
  proved require piece.is_in_order(pieces)
  claim every number: Number { result.disputed.has(number) == is_disputed(pieces, number) }
  claim terms.hold_what_was_sent(result.paragraphs, pieces)
  claim every each in result.paragraphs {
    every notice in pieces { terms.obeys(each, notice, pieces, result.withdrawn.texts) }
  }

  claim every each in result.paragraphs {
    each.status is not :current or not result.withdrawn.texts.has(each.latest.text)
  }

  claim terms.changes_have_cause(result.paragraphs, result.withdrawn.texts, pieces)
  claim every gap in result.missing { gap.first <= gap.last }
  claim every each in result.paragraphs {
    each.status is not :current
      or not has_withdrawn_sentences(each.latest.text, result.withdrawn.texts)
  }

  claim every text: Text {
    if is_withdrawn(pieces, text) { result.withdrawn.texts.has(text) }
  }

  claim every number: Int {
    gaps.cover(result.missing, number) == is_missing(pieces, number)
  }

  (story, disputed, after_drop) = apply_all(pieces)
  paragraphs = story.in_reading_order()
  spec drafted = paragraphs
  spec taken_out = story.taken_out
  withdrawals = piece.withdrawals_of(pieces)
  named = with_named_texts(story.taken_out, withdrawals, pieces)
  spec unsplit = named
  withdrawn = Withdrawn.new(with_split_texts(named, paragraphs, withdrawals, proof_only(pieces)))
  after_split = split.late_corrections(paragraphs, pieces)
  shown = withhold(paragraphs, withdrawn)

  proof still_obeyed(drafted, shown, pieces, taken_out, withdrawn.texts)
  proof still_split_off(drafted, shown, pieces, unsplit, withdrawn.texts)
  Story {
    paragraphs: shown,
    missing: missing_from(pieces),
    disputed,
    strays: story.strays,
    after_drop,
    after_split,
    withdrawn,
    corrected: corrected_addresses(pieces),
    withdrawals,
  }
}

fn corrected_addresses(pieces: [Piece]) -> Map<Number, Address> {
  var corrected = Map<Number, Address>()
  for each in pieces {
    if each.action is :correct(named, _) { corrected[each.number] = named }
  }

  corrected
}

fn missing_from(pieces: [Piece]) -> List<Gap> {
  proved require pieces.sorted((a, b) => a.number < b.number)
  claim every number: Int { gaps.cover(result, number) == is_missing(pieces, number) }
  claim every gap in result { gap.first <= gap.last }

  present = pieces.filter(each => each.action is not :unreadable).map(each => each.number)
  gaps.find(present, pieces.last()?.number else 0)
}

// Returns the draft, the numbers that are disputed, and those that name a dropped paragraph.
fn apply_all(pieces: [Piece]) -> (Draft, List<Number>, List<Number>) {
  proved require piece.is_in_order(pieces)
  claim result.0.sent == pieces and result.0.is_finished()
  claim every number: Number { result.1.has(number) == is_disputed(pieces, number) }

  readable = pieces.filter(each => each.action is not :unreadable)
  groups = readable.chunks_by(each => each.number)
  proof chunks_are_groups(readable)
  proof groups_show_disputes(groups, readable, pieces)
  var story = Draft.new(proof_only(pieces)), disputed = List<Number>(), after_drop = List<Number>()
  for at, rivals in groups {
    invariant every number: Number {
      disputed.has(number)
        == any done in groups[..at] { done.size > 1 and done[0].number == number }
    }

    invariant story.sent == pieces and story.lists_all()
    invariant at == groups.size or story.is_below(groups[at][0].number)
    invariant every group in groups[..at] {
      every each in group { story.has_applied(each) }
    }

    spec before = story
    proof draft.ready_after_all_below(story, rivals[0].number)
    if rivals.any(each => story.names_dropped(each.action)) { after_drop.push(rivals[0].number) }
    if rivals is [only] {
      story.apply(only)
    } else {
      disputed.push(rivals[0].number)
      withdraw_all(edit story, rivals)
    }

    prove story.builds_on(before)
    prove every group in groups[..at] {
      every each in group { story.has_applied(each) }
    } by {
      draft.stays_applied(before, story, each)
    }

    prove every each in rivals { story.has_applied(each) }
  }

  (story, disputed, after_drop)
}

// A withdrawal is obeyed even if it's disputed, since that's the safer mistake.
fn withdraw_all(edit story: Draft, rivals: [Piece]) {
  proved require rivals.size > 0, story.is_ready_for(rivals[0].number)
  proved require every each in rivals { story.sent.has(each) and each.number == rivals[0].number }
  proved require is_disputed(story.sent, rivals[0].number)
  claim story.builds_on(old story) and story.has_same_layout(old story)
  claim every each in rivals { story.has_applied(each) }

  for at, rival in rivals {
    invariant story.builds_on(old story) and story.has_same_layout(old story)
    invariant story.is_ready_for(rivals[0].number)

    spec before = story
    if rival.withdrawal() is some(withdrawal) { story.withdraw(withdrawal) }
    prove every each in rivals[..at] { story.has_applied(each) } by {
      draft.stays_applied(before, story, each)
    }

    prove story.has_applied(rival)
  }
}

// Adds every text that a withdrawal names. This goes by the pieces alone, so it covers disputed
// pieces too, and doesn't rely on how paragraphs were matched up.
fn with_named_texts(
  take withdrawn: Map<Text, Number>,
  withdrawals: [Withdrawal],
  pieces: [Piece],
) -> Map<Text, Number> {
  proved require piece.are_withdrawals_of(withdrawals, pieces)
  claim every text: Text {
    if is_withdrawn(pieces, text) or (old withdrawn).has(text) { result.has(text) }
  }

  claim every text, number in result {
    (old withdrawn).get(text) == number or terms.is_named_by(number, text, pieces)
  }

  for at, sent in pieces {
    invariant every done in pieces[..at] { has_named_texts(withdrawn, done, pieces) }

    add_named_texts(edit withdrawn, sent, withdrawals)
  }

  withdrawn
}

spec fn has_named_texts(withdrawn: Map<Text, Number>, sent: Piece, pieces: [Piece]) -> Bool {
  every index in 0..sent.action.texts().size {
    if any notice in pieces { withdraws(notice, sent.number, index + 1) } {
      withdrawn.has(sent.action.texts()[index])
    }
  }
}

fn add_named_texts(edit withdrawn: Map<Text, Number>, sent: Piece, withdrawals: [Withdrawal]) {
  claim every text: Text {
    if (old withdrawn).has(text) { withdrawn.has(text) }
  }

  claim every index in 0..sent.action.texts().size {
    if any each in withdrawals {
      each.names(Address { piece: sent.number, paragraph: index + 1 })
    } {
      withdrawn.has(sent.action.texts()[index])
    }
  }

  claim every text, number in withdrawn {
    (old withdrawn).get(text) == number or any index in 0..sent.action.texts().size {
      sent.action.texts()[index] == text and any each in withdrawals {
        each.number == number and each.names(Address { piece: sent.number, paragraph: index + 1 })
      }
    }
  }

  for index, text in sent.action.texts() {
    address = Address { piece: sent.number, paragraph: index + 1 }
    if withdrawals.first_where(withdrawal => withdrawal.names(address)) is some(first) {
      _ = withdrawn.get_or_insert(text, first.number)
    }
  }
}

// Adds the texts that replacements had split from the withdrawn ones.
fn with_split_texts(
  take withdrawn: Map<Text, Number>,
  paragraphs: [Paragraph],
  withdrawals: [Withdrawal],
  pieces: ProofOnly<List<Piece>>,
) -> Map<Text, Number> {
  proved require terms.hold_what_was_sent(paragraphs, pieces)
  proved require piece.are_withdrawals_of(withdrawals, pieces)
  claim every text, number in old withdrawn { result.get(text) == number }
  claim every text, number in result {
    (old withdrawn).get(text) == number or any each in paragraphs {
      terms.is_split_off(number, text, each, old withdrawn, pieces)
    }
  }

  parts = split.withdrawn_parts(paragraphs, withdrawn, withdrawals, pieces)
  for text, number in parts { _ = withdrawn.get_or_insert(text, number) }
  withdrawn
}

fn withhold(take paragraphs: List<Paragraph>, withdrawn: Withdrawn) -> List<Paragraph> {
  claim result.size == old paragraphs.size
  claim every index, each in old paragraphs {
    result[index].history() == each.history()
      and is_safe_status(each, result[index].status, withdrawn.texts)
  }

  for edit each in paragraphs { each.status = safe_status(each, withdrawn) }
  paragraphs
}

// Withdrawn text stays withdrawn when another piece repeats it, as a careless replacement may. A
// paragraph that joins it to other text is held.
fn safe_status(each: Paragraph, withdrawn: Withdrawn) -> Status {
  claim is_safe_status(each, result, withdrawn.texts)

  if each.status is not :withdrawn(_) and withdrawn.texts.get(each.latest.text) is some(number) {
    :withdrawn(number)
  } else if each.status is :current and withdrawn.find_in(each.latest.text) is some(number) {
    :held(number)
  } else {
    each.status
  }
}
