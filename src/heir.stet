// A replacement may carry printed words into another paragraph, by splitting the printed one,
// joining it to another or restoring it after a drop. This finds those heirs, and what the wire has
// since done to them.
import ./paragraph { Paragraph, Status, Wording }
import ./piece { Address, Number }
import ./placed { Index, Placed }
import ./sentence { bare_sentences, has_sentences, has_substring }
import ./story { Story }

// `wordings` has those from when it took the words, until any replacement split them off again,
// which counts as a drop. A correction or a withdrawal only counts if it names one of those.
pub data Heir {
  wordings: List<Wording>,
  status: Status,
  corrections: List<Wording>,
  withdrawn_by: Number?,
} where not wordings.is_empty()

pub fn Heir.text(self) -> Str { @wordings[@wordings.size - 1].text }

// The wordings that a story's replacements brought. `by_sentence` finds those that have a text, as
// a join does. `by_rarest` has each under its rarest sentence alone, to find those that a text has.
pub type Moves { by_sentence: Index, by_rarest: Map<Text, List<Placed>> }

pub fn Moves.new(story: Story) -> Moves {
  var replaced = List<Placed>()
  for position, each in story.paragraphs {
    for wording in each.replaced_wordings() { replaced.push(Placed.new(wording, position)) }
  }

  by_sentence = Index.new(replaced)
  by_rarest = replaced.group_by(each => by_sentence.rarest_sentence(each.wording.text))
  Moves { by_sentence, by_rarest }
}

// Returns the heirs of a wording that `holder` has had, in reading order, or none of them unless
// one has been corrected or withdrawn.
pub fn Moves.heirs_of(self, printed: Address, holder: Paragraph, story: Story) -> List<Heir> {
  if holder.latest.address == printed and holder.dropped_by is none { return [] }
  trail = @trail_from(printed, holder)
  heirs = trail.positions.keys().sorted().map(at => trail.heir_in(story.paragraphs[at], story))
  if heirs.all(each => each.corrections.is_empty() and each.withdrawn_by is none) { return [] }
  heirs
}

// A search for what some printed words were joined to, or for the parts of a text that has them.
// Single sentences aren't sought, since an abbreviation makes one that many paragraphs share.
type Search = joins(words: Text) | parts(words: Text, whole: Text)

// A wording that a search has found, and the printed words that it has. A part may have none.
data Found { placed: Placed, words: Text }

// Words that have moved may move again, so each search leads to others.
fn Moves.trail_from(self, printed: Address, holder: Paragraph) -> Trail {
  var trail = Trail {}, done = Set<Search>(), waiting = first_searches(printed, holder)
  while waiting.pop() is some(search) {
    if done.has(search) { continue }
    done.add(search)
    for found in @find(search, after: printed.piece) {
      trail.record(found, holder)
      waiting.append(next_searches(search, found))
    }
  }

  trail
}

// The desk may have run the paragraph's corrections too, so their words count as printed.
fn first_searches(printed: Address, holder: Paragraph) -> List<Search> {
  var searches = List<Search>()
  for wording in holder.wordings() {
    is_later = wording.address.piece > printed.piece
    if wording.address == printed or (is_later and wording.origin is :correction) {
      searches.extend([:joins(wording.text), :parts(wording.text, wording.text)])
    }
  }

  searches
}

fn next_searches(search: Search, found: Found) -> List<Search> {
  words = found.words
  if words.is_empty() { return [] }
  var searches: List<Search> = [:joins(words), :parts(words, found.placed.wording.text)]

  // The words that a part left behind may have been joined to another paragraph.
  if search is :parts(sought, _) {
    searches.extend(sentence.around(sought, words).map(rest => :joins(rest)))
  }

  searches
}

fn Moves.find(self, search: Search, after: Number) -> List<Found> {
  match search {
    :joins(words) => sent_after(after, @by_sentence.candidates_for(words))
      .filter(each => has_sentences(each.wording.text, words))
      .map(each => Found { placed: each, words })
    :parts(words, whole) => Set.of(bare_sentences(whole))
      .keys()
      .flat_map(bare => sent_after(after, @by_rarest.get(bare) else []))
      .filter(each => has_substring(whole, each.wording.text))
      .map(each => Found { placed: each, words: sentence.overlap(whole, words, each.wording.text) })
  }
}

fn sent_after(number: Number, group: [Placed]) -> List<Placed> {
  group.filter(each => each.wording.address.piece > number)
}

// Where the printed words went.
data Trail {
  // The wordings that brought some of them to another paragraph.
  arrivals: Set<Address> = Set(),
  // The positions of those paragraphs, which are the heirs.
  positions: Set<Size> = Set(),
  // The wordings that were split from a join, and have none of them.
  leftovers: Set<Address> = Set(),
}

fn Trail.record(edit self, found: Found, holder: Paragraph) {
  address = found.placed.wording.address
  if found.words.is_empty() {
    @leftovers.add(address)
  } else if not holder.still_has(found.words, after: address.piece) {
    @arrivals.add(address)
    @positions.add(found.placed.position)
  }
}

// Whether a paragraph has the printed words. The number is the piece that split them off again.
type Stage = not_yet | carrying | lost(Number)

// A paragraph that has the words goes on having them as it's reworded, unless it's a leftover.
fn Trail.stage_at(self, address: Address, before: Stage) -> Stage {
  if @arrivals.has(address) { return :carrying }
  if before is :carrying and @leftovers.has(address) { :lost(address.piece) } else { before }
}

fn Trail.heir_in(self, paragraph: Paragraph, story: Story) -> Heir {
  var wordings = List<Wording>(), corrections = List<Wording>(), addresses = Set<Address>()
  var stage: Stage = :not_yet
  for wording in paragraph.wordings() {
    // A correction that names a wording with the printed words is about them, even once they've
    // gone.
    if story.corrected.get(wording.address.piece) is some(named) and addresses.has(named) {
      corrections.push(wording)
      stage = :carrying
    } else {
      stage = @stage_at(wording.address, stage)
    }

    if stage is :carrying {
      wordings.push(wording)
      addresses.add(wording.address)
    }
  }

  status = if stage is :lost(number) { :dropped(number) } else { paragraph.status }
  Heir { wordings, status, corrections, withdrawn_by: withdrawal_of(paragraph, addresses, story) }
}

// Returns the first of the withdrawals that keep the paragraph out and name one of these addresses.
// Withdrawing the whole story takes out the printed paragraph itself.
fn withdrawal_of(paragraph: Paragraph, addresses: Set<Address>, story: Story) -> Number? {
  :withdrawn(first) = paragraph.status else return none
  story.withdrawals.first_where(
    notice => notice.number >= first and match notice.target {
      :story => false
      :piece(named) => addresses.any(each => each.piece == named)
      :paragraph(named) => addresses.has(named)
        or (story.strays.has(notice.number) and addresses.any(each => each.piece == named.piece))
    }
  )?.number
}
