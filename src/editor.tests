// A model of the editor at the wire's end, who knows which paragraph is which without comparing
// their words. The desk has to end with the same story.
import ./helpers { add, correct, replacement, withdraw, withdraw_paragraph }
import ./paragraph { Paragraph, Status }
import ./piece { Address, Number, Piece }
import ./story { Story }

// A rewrite sends the story or one piece again, and keeps any paragraph that it has no treatment
// for.
type Edit =
  | add
  | correct
  | rewrite_story(List<Treatment>)
  | rewrite_piece(List<Treatment>)
  | withdraw_paragraph
  | withdraw_piece
  | withdraw_story

// `swap` puts an unrelated paragraph in this one's place, and `precede` puts one before it.
type Treatment = keep | reword | cut | swap | precede

// The numbers choose a paragraph, and one of the places where it was sent.
type Step = (Edit, u8, u8)

// A paragraph as the wire's editor knows it. Its text is two words. A rewording keeps the first,
// and no other paragraph has either.
data Known {
  topic: Text,
  detail: Text,
  addresses: List<Address> = [],
  // The pieces that have worded it, and those that they correct or replace, at any remove.
  sources: List<Number> = [],
  corrections: List<Number> = [],
  // The piece that each withdrawal of it has named, or none for the whole story.
  withdrawn_through: List<Number?> = [],
  status: Status = :current,
  was_dropped: Bool = false,
  // True if a lost piece may have left the desk with a different view of it.
  is_in_doubt: Bool = false,
}

fn Known.new(number: Number, index: Size) -> Known {
  Known { topic: "topic{number}x{index}", detail: "detail{number}x{index}" }
}

fn Known.text(self) -> Text { "{@topic} {@detail}" }

// True if the wire has only taken back corrections to it, and so may yet send the right one.
fn Known.awaits_correction(self) -> Bool {
  @status is :withdrawn(_)
    and not @was_dropped
    and @withdrawn_through.all(named => named is some(number) and @corrections.has(number))
}

// The wire's own copy of a story, and the pieces that it has sent.
type Wire {
  // The numbers that won't reach the desk.
  lost: List<Number> = [],
  // In reading order, including those that no longer stand.
  paragraphs: List<Known> = [],
  pieces: List<Piece> = [],
  // For each piece with text, its own number and those that it corrects or replaces, at any remove.
  lineages: Map<Number, List<Number>> = Map(),
  after_drop: List<Number> = [],
}

fn Wire.take_step(edit self, step: Step) {
  (change, pick, choice) = step
  number = @pieces.size + 1
  if @paragraphs.is_empty() { return @add(number, Int(pick) % 3 + 1) }

  // The editor may name a paragraph by any piece that it has been in, even once it's gone.
  at = Int(pick) % @paragraphs.size
  addresses = @paragraphs[at].addresses
  named = addresses[Int(choice) % addresses.size]
  match change {
    :add => @add(number, Int(pick) % 3 + 1)
    :correct => @correct(number, at, named)
    :rewrite_story(treatments) => @rewrite(number, none, treatments)
    :rewrite_piece(treatments) => @rewrite(number, named.piece, treatments)
    :withdraw_paragraph => @send_withdrawal(
      withdraw_paragraph(number, named.piece, named.paragraph),
      each => each.addresses.has(named),
    )
    :withdraw_piece =>
      @send_withdrawal(withdraw(number, :piece(named.piece)), each => each.sources.has(named.piece))
    :withdraw_story => @send_withdrawal(withdraw(number, :story), _ => true)
  }
}

// Returns these paragraphs as they are once this piece has carried them.
fn Wire.carry(edit self, number: Number, named: Number?, take carried: List<Known>) -> List<Known> {
  var lineage: List<Number> = [number]
  if named is some(earlier) { lineage.extend(@lineages[earlier]) }
  @lineages[number] = lineage
  for index, edit each in carried {
    each.addresses.push(Address { piece: number, paragraph: index + 1 })
    each.sources.extend(lineage)
    if lineage.any(source => @lost.has(source)) { each.is_in_doubt = true }
  }

  carried
}

fn Wire.add(edit self, number: Number, count: Size) {
  added = @carry(number, none, List.filled_by(count, index => Known.new(number, index)))
  @pieces.push(add(number, added.map(each => each.text())))
  @paragraphs.extend(added)
}

fn Wire.correct(edit self, number: Number, at: Size, named: Address) {
  fresh = Known.new(number, 0)
  var corrected = Known { ..@paragraphs[at], topic: fresh.topic, detail: fresh.detail }
  if corrected.awaits_correction() { corrected.status = :current }
  corrected.corrections.push(number)
  if corrected.was_dropped { @after_drop.push(number) }
  @pieces.push(correct(number, named.piece, named.paragraph, fresh.text()))
  carried = @carry(number, named.piece, [corrected])
  @paragraphs[at] = carried[0]
}

fn Wire.send_withdrawal(edit self, notice: Piece, is_meant: fn(Known) -> Bool) {
  @pieces.push(notice)
  if notice.action is not :withdraw(:story)
      and @paragraphs.any(each => is_meant(each) and each.was_dropped) {
    @after_drop.push(notice.number)
  }

  for edit each in @paragraphs {
    if not is_meant(each) { continue }
    each.withdrawn_through.push(notice.action.named_piece())
    if each.status is not :withdrawn(_) { each.status = :withdrawn(notice.number) }
    if @lost.has(notice.number) { each.is_in_doubt = true }
  }
}

fn Known.is_part_of(self, named: Number?) -> Bool { @sources.has(named else return true) }

fn Wire.rewrite(edit self, number: Number, named: Number?, treatments: [Treatment]) {
  passage = @paragraphs.filter(each => each.is_part_of(named))
  standing = passage.filter(each => each.status is :current)
  var kept = List<Known>()
  for index, paragraph in standing {
    fresh = Known.new(number, index)
    treatment = treatments.get(index) else :keep
    if treatment is :swap | :precede { kept.push(fresh) }
    if treatment is :keep | :precede { kept.push(paragraph) }
    if treatment is :reword { kept.push(Known { ..paragraph, detail: fresh.detail }) }
  }

  // A replacement can't be empty, and one paragraph for one continues it.
  if kept.is_empty() { kept.push(Known.new(number, 0)) }
  if standing is [only] and kept.size == 1 {
    kept[0] = Known { ..only, topic: kept[0].topic, detail: kept[0].detail }
  }

  var left_out = passage.filter(each => kept.all(other => other.addresses != each.addresses))
  for edit each in left_out {
    if each.awaits_correction() { each.was_dropped = true }
    if each.status is :current { (each.status, each.was_dropped) = (:dropped(number), true) }
  }

  @pieces.push(replacement(number, named, kept.map(each => each.text())))
  var rewritten = @carry(number, named, kept) + left_out

  // A desk that has missed something may count one paragraph standing where the wire doesn't.
  may_miscount = kept.size == 1 and passage.any(each => each.is_in_doubt)
  if @lost.has(number) or may_miscount {
    for edit each in rewritten { each.is_in_doubt = true }
  }

  start = @paragraphs.find_where(each => each.is_part_of(named)) else panic("the piece had text")
  rest = @paragraphs.split_off(start).filter(each => not each.is_part_of(named))
  @paragraphs.append(rewritten + rest)
}

// What the two ends have to agree on.
data Summary { addresses: List<Address>, text: Text, status: Status }

fn Known.summary(self) -> Summary {
  Summary { addresses: @addresses, text: @text(), status: @status }
}

fn summary_of(paragraph: Paragraph) -> Summary {
  addresses = paragraph.wordings().map(wording => wording.address)
  Summary { addresses, text: paragraph.latest.text, status: paragraph.status }
}

fn check_desk(steps: [Step]) {
  var wire = Wire {}
  for step in steps { wire.take_step(step) }

  story = Story.assemble(wire.pieces.reversed())
  standing = wire.paragraphs.filter(each => each.status is :current)
  expect story.current().map(each => each.text) == standing.map(each => each.text())
  expect story.is_complete() and story.strays.is_empty() and story.after_drop == wire.after_drop

  // No paragraph has another's wordings, or has lost any of its own.
  expect story.paragraphs.map(each => summary_of(each))
    == wire.paragraphs.map(each => each.summary())
}

test "the desk ends with the story that the wire's editor has" (steps: List<Step>) {
  check_desk(steps)
}

// Generated steps seldom follow one another in this way.
test "the two ends agree, whatever comes between withdrawing a correction and sending another" (
  between: (Step?, Step?),
  after: List<Step>,
  choice: u8,
  names_paragraph: Bool,
) {
  withdrawal: Edit = if names_paragraph { :withdraw_paragraph } else { :withdraw_piece }
  mistake: List<Step> = [(:add, 1, 0), (:correct, 1, 0), (withdrawal, 1, 1)]
  again: Step = (:correct, 1, choice)
  check_desk(mistake + [between.0, between.1].filter_map(step => step) + [again] + after)
}

test "a lost piece is named, and costs only the paragraphs that it bears on" (
  steps: List<Step>,
  losses: (u8, u8?),
) {
  count = max(steps.size, 1)
  var wire = Wire { lost: [losses.0, losses.1 else losses.0].map(pick => Int(pick) % count + 1) }
  for step in steps { wire.take_step(step) }

  // A last addition shows that the earlier numbers were sent.
  wire.add(count + 1, 1)
  story = Story.assemble(wire.pieces.filter(each => not wire.lost.has(each.number)))
  expect not story.is_complete() and story.strays.is_empty()
  for number in 1..=count + 1 {
    expect story.missing.any(gap => gap.first <= number <= gap.last) == wire.lost.has(number)
  }

  at_desk = story.paragraphs.map(each => summary_of(each))
  for known in wire.paragraphs {
    if not known.is_in_doubt { expect at_desk.has(known.summary()) }
  }
}
