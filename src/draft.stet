// A story while its pieces are being applied, which has to be in order of number.
part proofs/draft

import ./align
import ./paragraph { Origin, Paragraph, Status, Wording }
import ./piece { Action, Address, Number, Piece, Withdrawal }
import ./terms { has_place, is_sent, is_used, was_sent }

// A position in `Draft.entries`.
type Id = Size

// `place` is where the paragraph's part of the story was first sent. A paragraph
// `awaits_correction` while it's out only because corrections to it were withdrawn.
data Entry { paragraph: Paragraph, place: Address, awaits_correction: Bool = false }

// True if it will never be current again.
fn Entry.has_ended(self) -> Bool { @paragraph.status is not :current and not @awaits_correction }

pub type Draft {
  // In the order that they were made, so that their ids never change.
  entries: List<Entry> = [],
  reading_order: List<Id> = [],
  // A paragraph answers to the address of every wording that it has had.
  holders: Map<Address, Id> = Map(),
  // The paragraphs that each piece gave a wording.
  worded: Map<Number, List<Id>> = Map(),
  // The pieces that correct or replace each piece.
  followers: Map<Number, List<Number>> = Map(),
  applied: Set<Number> = Set(),
  withdrawals: List<Withdrawal> = [],
  // The texts that withdrawals have taken out, and the first piece that did so.
  pub readonly taken_out: Map<Text, Number> = Map(),
  pub readonly strays: List<Number> = [],
  // All the story's pieces, whether or not they've been applied yet.
  pub readonly sent: ProofOnly<List<Piece>>,
}
  // No paragraph is read twice.
  claim every id in @reading_order { id < @entries.size }
  claim is_each_once(@reading_order)
  claim every entry in @entries {
    not entry.awaits_correction or entry.paragraph.status is :withdrawn(_)
  }
  // Each wording was sent, and can be found by its address and by its piece.
  claim every entry in @entries { entry.paragraph.is_in_order() }
  claim every id, entry in @entries {
    every wording in entry.paragraph.history() {
      was_sent(@sent, wording)
        and @holders.get(wording.address) == id
        and @worded.get(wording.address.piece) is some(ids)
        and ids.has(id)
    }
  }
  // The tables have nothing else, apart from the addresses that corrections stand in for.
  claim every address, id in @holders {
    id < @entries.size
      and (@entries[id].paragraph.has_address(address)
        or (not is_sent(@sent, address)
          and is_part_of(@entries[id].paragraph, address.piece, @sent)))
  }
  claim every number, ids in @worded {
    every id in ids {
      id < @entries.size and @entries[id].paragraph.has_wording_from(number)
    }
  }
  claim every named, numbers in @followers {
    every number in numbers { terms.is_linked(@sent, number, named) }
  }
  claim every each in @withdrawals { is_withdrawal(@sent, each) }
  // Whatever has happened to a paragraph or a text, a piece called for it.
  claim every entry in @entries { terms.wordings_have_cause(entry.paragraph, @sent) }
  claim every entry in @entries { terms.status_has_cause(entry.paragraph, @sent) }
  claim every text, number in @taken_out {
    any entry in @entries { terms.is_taken_out_by(number, text, entry.paragraph, @sent) }
  }
  // No step undoes an earlier one.
  claim every method { @builds_on(old self) }

pub fn Draft.new(sent: ProofOnly<List<Piece>>) -> Draft { Draft { sent } }

pub fn Draft.apply(edit self, piece: Piece) {
  proved require is_used(@sent, piece), @is_ready_for(piece.number)
  claim @has_applied(piece) and @is_below(piece.number + 1) and @lists_all()

  match piece.action {
    :add(texts) => @add(piece.number, texts)
    :correct(address, text) => @correct(piece.number, address, text)
    :replace(named, texts) => @replace(piece.number, named, texts)
    :withdraw(target) => @withdraw(Withdrawal { number: piece.number, target })
    :unreadable => {}
  }

  proof gains_only_later_wordings(old self, self, piece.number)
  prove @obeys(piece)
  if piece.action.named_piece() is some(named) {
    @followers.get_or_insert(named, []).push(piece.number)
  }

  @applied.add(piece.number)
  prove @obeys(piece) and @has_recorded(piece)
}

pub fn Draft.in_reading_order(self) -> List<Paragraph> {
  proved require @is_finished()
  claim terms.hold_what_was_sent(result, @sent)
  claim paragraph.are_distinct(result)
  claim every each in result {
    terms.wordings_have_cause(each, @sent) and terms.status_has_cause(each, @sent)
  }

  claim every text, number in @taken_out {
    any each in result { terms.is_taken_out_by(number, text, each, @sent) }
  }

  claim every each in result {
    every notice in @sent { terms.obeys(each, notice, @sent, @taken_out) }
  }

  prove every piece in @sent {
    @obeys(piece) and (not is_used(@sent, piece) or @has_recorded(piece))
  }

  paragraphs = @reading_order.map(id => @entries[id].paragraph)
  prove every id in 0..@entries.size { paragraphs.has(@entries[id].paragraph) }
  prove every address: Address {
    if is_sent(@sent, address) { @holders.has(address) }
  }

  paragraphs
}

// True if this corrects or withdraws a paragraph that has been dropped, and so may miss a rewrite
// of it. Withdrawing the whole story misses nothing.
pub fn Draft.names_dropped(self, action: Action) -> Bool {
  match action {
    :correct(address, _) => @holders.get(address) is some(id) and @was_dropped(id)
    :withdraw(:paragraph(address)) => @paragraphs_that_may_be(address).any(id => @was_dropped(id))
    :withdraw(:piece(named)) => @paragraphs_of(named).any(id => @was_dropped(id))
    :withdraw(:story) | :add(_) | :replace(_, _) | :unreadable => false
  }
}

fn Draft.was_dropped(self, id: Id) -> Bool { @entries[id].paragraph.dropped_by is not none }

fn Draft.add(edit self, number: Number, texts: [Text]) {
  proved require are_sent(@sent, number, :addition, texts), @is_ready_for(number)
  claim @lists_all() and @holds_only(number, texts.size) and @holds_first(number, texts.size)

  for index, wording in wordings_of(number, :addition, texts) {
    invariant @builds_on(old self) and @lists_all()
    invariant @holds_only(number, index) and @holds_first(number, index)

    id = @start_paragraph(wording, wording.address)
    @reading_order.push(id)
  }
}

fn Draft.correct(edit self, number: Number, address: Address, text: Str) {
  proved require are_sent(@sent, number, :correction, [text]), @is_ready_for(number)
  proved require is_correction(@sent, number, address)
  claim @lists_all() and @holds_only(number, 1) and @holds_first(number, 1)

  // **A correction rewords the paragraph that it names.**
  claim if (old @holders).get(address) is some(id) {
    @entries[id].paragraph.latest.text == text and @entries[id].paragraph.has_wording_from(number)
  }

  // **A correction changes only the paragraph that it names,** and brings that one back just
  // if it awaits a correction.
  claim every id, entry in old @entries {
    id < @entries.size
      and if (old @holders).get(address) == id {
        @entries[id].paragraph.status == status_once_reworded(entry)
      } else {
        @entries[id] == entry
      }
  }

  wording = Wording { address: Address { piece: number, paragraph: 1 }, origin: :correction, text }
  if @holders.get(address) is some(id) { return @reword(id, wording) }

  // There's nothing to correct, so the correction stands in for the paragraph that it names.
  if @applied.has(address.piece) { @strays.push(number) }
  stand_in = @start_paragraph(wording, address)
  @holders[address] = stand_in
  @reading_order.insert(@position_for(address), stand_in)
  if @withdrawals.first_where(each => each.names(address)) is some(withdrawal) {
    @entries[stand_in].paragraph.status = :withdrawn(withdrawal.number)
  }
}

fn Draft.replace(edit self, number: Number, named: Number?, texts: [Text]) {
  proved require is_replacement(@sent, number, named)
  proved require are_sent(@sent, number, :replacement, texts), @is_ready_for(number)
  claim @lists_all() and @holds_only(number, texts.size) and @holds_first(number, texts.size)
  claim every id, entry in old @entries {
    if is_part_of(entry.paragraph, named, @sent) { is_replaced(@entries[id], number) }
  }

  scope = if named is some(earlier) { @paragraphs_of(earlier) } else { Set.of(@reading_order) }
  if scope.is_empty() and named is some(earlier) and @applied.has(earlier) { @strays.push(number) }

  // The new text goes where the old began, or if there's none, where it would have been.
  first = @reading_order.find_where(id => scope.has(id))
  place = if first is some(at) {
    @entries[@reading_order[at]].place
  } else {
    Address { piece: named else number, paragraph: 1 }
  }

  position = first else @position_for(place)

  passage = @rewrite(number, @reading_order.filter(id => scope.has(id)), texts, place)
  @reading_order.retain(id => not scope.has(id))
  rest = @reading_order.split_off(position)
  @reading_order.append(passage + rest)
}

// Gives a passage its new text. Returns its paragraphs in their new order, followed by those that
// are no longer part of it.
fn Draft.rewrite(
  edit self,
  number: Number,
  passage: [Id],
  texts: [Text],
  place: Address,
) -> List<Id> {
  proved require are_sent(@sent, number, :replacement, texts), @is_ready_for(number)
  proved require is_each_once(passage), every id in passage { id < @entries.size }
  proved require every id in passage { terms.is_replaced_by(number, @entries[id].paragraph, @sent) }
  claim @holds_only(number, texts.size) and @holds_first(number, texts.size)
  claim @reading_order == old @reading_order
  claim is_each_once(result)
  claim every id in result {
    id < @entries.size and (passage.has(id) or id >= old @entries.size)
  }

  claim every id in passage { result.has(id) and is_replaced(@entries[id], number) }

  claim every id in (old @entries.size)..@entries.size { result.has(id) }

  standing = passage.filter(id => @entries[id].paragraph.status is :current)
  prove every id in passage { @is_covered_by(id, number) }
  prove every id in standing { @may_replace(id, number) }
  rewritten = @give_wordings(number, @continued_by(standing, texts), texts, place)
  kept = Set.of(rewritten)
  prove every id in passage { kept.has(id) or @entries[id] == (old @entries)[id] }
  prove every id in rewritten { @entries[id].paragraph.has_wording_from(number) }
  left_out = passage.filter(id => not kept.has(id))
  prove is_each_once(left_out) and every id in left_out { @is_covered_by(id, number) }
  @drop(left_out.filter(id => not @entries[id].has_ended()), number)
  prove every id in rewritten { @entries[id].paragraph.has_wording_from(number) }
  prove every id in passage { kept.has(id) or @entries[id].has_ended() }
  rewritten + left_out
}

// Gives each of a replacement's texts to the paragraph that it continues, or else to a new one.
// Returns those paragraphs.
fn Draft.give_wordings(
  edit self,
  number: Number,
  continued: [Id?],
  texts: [Text],
  place: Address,
) -> List<Id> {
  proved require are_sent(@sent, number, :replacement, texts), @is_below(number)
  proved require continued.size == texts.size, align.has_no_repeat(continued)
  proved require every pair in continued {
    if pair is some(id) { @may_replace(id, number) }
  }

  claim @has_given(result, number, continued, old self)

  var rewritten = List<Id>()
  for index, wording in wordings_of(number, :replacement, texts) {
    invariant @builds_on(old self) and @has_given(rewritten, number, continued[..index], old self)

    if continued[index] is some(id) {
      prove not rewritten.has(id) and @entries[id] == (old @entries)[id]
      @reword(id, wording)
      rewritten.push(id)
    } else {
      rewritten.push(@start_paragraph(wording, place))
    }
  }

  rewritten
}

// A paragraph that awaited a correction stays withdrawn, and no longer awaits one.
fn Draft.drop(edit self, ids: [Id], number: Number) {
  proved require is_each_once(ids), every id in ids { @is_covered_by(id, number) }
  claim @has_same_layout(old self)
  claim every id in ids { @entries[id].has_ended() }

  for id in ids {
    edit entry = @entries[id]
    if entry.paragraph.status is :current { entry.paragraph.status = :dropped(number) }
    entry.paragraph.dropped_by = number
    entry.awaits_correction = false
  }
}

// Returns, for each of a replacement's texts, the paragraph that it continues.
fn Draft.continued_by(self, standing: [Id], texts: [Text]) -> List<Id?> {
  proved require is_each_once(standing)
  claim result.size == texts.size and align.has_no_repeat(result)
  claim every pair in result {
    if pair is some(id) { standing.has(id) }
  }

  // One paragraph for one is a rewrite, whatever its words. A repeat of withdrawn text doesn't
  // count, since the story withholds it.
  shown = standing.filter(id => not @taken_out.has(@entries[id].paragraph.latest.text))
  if texts.size == 1 and shown is [only] { return [only] }

  pairs = align.pair_up(standing.map(id => @entries[id].paragraph.latest.text), texts)
  pairs.map(pair => pair.map(at => standing[at]))
}

pub fn Draft.withdraw(edit self, withdrawal: Withdrawal) {
  proved require is_withdrawal(@sent, withdrawal), @is_ready_for(withdrawal.number)
  claim @has_same_layout(old self)

  // **A withdrawal takes out what it names.**
  claim every notice in @sent {
    if notice.withdrawal() == withdrawal { @obeys(notice) }
  }

  // **Withdrawing a paragraph takes out no other,** if the story has the one that's named.
  claim if withdrawal.target is :paragraph(address) and (old @holders).get(address) is some(named) {
    every id, entry in old @entries { id == named or @entries.get(id) == entry }
  }

  @withdrawals.push(withdrawal)
  match withdrawal.target {
    :story => @take_out(Set.of(@reading_order), since: 1, withdrawal.number)
    :piece(named) => {
      scope = @paragraphs_of(named)
      if scope.is_empty() and @applied.has(named) { @strays.push(withdrawal.number) }
      @take_out(scope, since: named, withdrawal.number)
    }
    :paragraph(address) => {
      if not @holders.has(address) and @applied.has(address.piece) {
        @strays.push(withdrawal.number)
      }

      @take_out(@paragraphs_that_may_be(address), since: address.piece, withdrawal.number)
    }
  }
}

// Withdraws these paragraphs. A wording from before `since` isn't what the wire objected to, so it
// may be sent again, as it would be after a mistaken correction.
fn Draft.take_out(edit self, ids: Set<Id>, since: Number, number: Number) {
  proved require @is_below(number)
  proved require every id in ids {
    id < @entries.size and may_take_out(@sent, number, since, @entries[id].paragraph)
  }

  claim @has_same_layout(old self)
  claim every id in ids { id < @entries.size and @has_taken_out(@entries[id], since) }

  claim every id, entry in old @entries { ids.has(id) or @entries[id] == entry }

  for id in ids {
    invariant @builds_on(old self) and @has_same_layout(old self)
    invariant every other, entry in old @entries {
      @entries[other].paragraph.history() == entry.paragraph.history()
    }

    invariant every done in ids {
      _rest.has(done) or (done < @entries.size and @has_taken_out(@entries[done], since))
    }

    edit entry = @entries[id]
    entry.awaits_correction = not entry.has_ended() and entry.paragraph.is_corrected_by(since)
    if entry.paragraph.status is not :withdrawn(_) { entry.paragraph.status = :withdrawn(number) }
    add_wordings(edit @taken_out, entry.paragraph, since, number)
  }
}

fn add_wordings(
  edit taken_out: Map<Text, Number>,
  paragraph: Paragraph,
  since: Number,
  number: Number,
) {
  claim every text, first in old taken_out { taken_out.get(text) == first }
  claim every text, first in taken_out {
    (old taken_out).get(text) == first
      or (first == number and any wording in paragraph.history() {
        wording.text == text and wording.address.piece >= since
      })
  }

  claim every wording in paragraph.history() {
    wording.address.piece < since or taken_out.has(wording.text)
  }

  for wording in paragraph.wordings() {
    if wording.address.piece >= since { _ = taken_out.get_or_insert(wording.text, number) }
  }
}

// If nothing has this address, any paragraph of that piece may be the one that's meant, apart from
// a correction that stands in for another paragraph of a missing piece.
fn Draft.paragraphs_that_may_be(self, address: Address) -> Set<Id> {
  if @holders.get(address) is some(id) { return Set.of([id]) }
  var ids = @paragraphs_of(address.piece)
  if not @applied.has(address.piece) {
    ids.retain(id => @entries[id].paragraph.wordings()[0].origin is not :correction)
  }

  ids
}

// Returns the paragraphs that this piece worded, and those of every piece that has corrected or
// replaced it, at any remove.
fn Draft.paragraphs_of(self, number: Number) -> Set<Id> {
  claim every id in result {
    id < @entries.size and is_part_of(@entries[id].paragraph, number, @sent)
  }

  claim if @has_all_followers() {
    every id, entry in @entries {
      if is_part_of(entry.paragraph, number, @sent) { result.has(id) }
    }
  }

  var found = Set<Id>(), waiting: List<Number> = [number]
  spec var met = List<Number>()
  while waiting.pop() is some(next) {
    invariant every other in waiting { terms.follows(@sent, other, number) }
    invariant met.has(number) or waiting.has(number)
    invariant every named in met {
      every other: Number {
        if @has_follower(named, other) { met.has(other) or waiting.has(other) }
      }
    }

    invariant every named in met {
      if @worded.get(named) is some(ids) {
        every id in ids { found.has(id) }
      }
    }

    spec met = met + [next]
    if @worded.get(next) is some(ids) { found.extend(ids) }
    if @followers.get(next) is some(numbers) { waiting.extend(numbers) }
  }

  proof if @has_all_followers() {
    prove every address, _ in @holders {
      if terms.follows(@sent, address.piece, number) { met.has(address.piece) }
    } by {
      search_is_complete(self, met, number, address.piece)
    }
  }

  found
}

// Returns where in the reading order the text that was sent at `place` belongs.
fn Draft.position_for(self, place: Address) -> Size {
  before = @reading_order.find_last_where(id => @entries[id].place <= place) else return 0
  before + 1
}

fn wordings_of(number: Number, origin: Origin, texts: [Text]) -> List<Wording> {
  List.filled_by(texts.size, index => {
    Wording { address: Address { piece: number, paragraph: index + 1 }, origin, text: texts[index] }
  })
}

// The caller puts the new paragraph in the reading order.
fn Draft.start_paragraph(edit self, wording: Wording, place: Address) -> Id {
  proved require was_sent(@sent, wording), not @holders.has(wording.address)
  claim result == old @entries.size and @entries.size == result + 1
  claim @entries[result].paragraph == Paragraph { latest: wording }
  claim @has_added(wording.address, result, old self)

  id = @entries.size
  @entries.push(Entry { paragraph: Paragraph { latest: wording }, place })
  @holders[wording.address] = id
  @worded.get_or_insert(wording.address.piece, []).push(id)
  id
}

fn Draft.reword(edit self, id: Id, wording: Wording) {
  proved require was_sent(@sent, wording), not @holders.has(wording.address)
  proved require id < @entries.size,
    @entries[id].paragraph.latest.address.piece < wording.address.piece
  proved require terms.is_touched_by(wording.address.piece, @entries[id].paragraph, @sent)
  proved require wording.origin is :correction or @entries[id].paragraph.status is :current
  claim @entries.size == old @entries.size and @entries[id].paragraph.latest == wording
  claim @entries[id].paragraph.status == status_once_reworded((old @entries)[id])
  claim @has_added(wording.address, id, old self)

  edit entry = @entries[id]
  entry.paragraph.reword(wording)
  if entry.awaits_correction {
    (entry.paragraph.status, entry.awaits_correction) = (:current, false)
  }

  @holders[wording.address] = id
  @worded.get_or_insert(wording.address.piece, []).push(id)
}
