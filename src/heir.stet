// A replacement may carry printed words into another paragraph, by splitting the printed one,
// joining it to another or restoring it after a drop. This finds those heirs, and what the wire has
// since done to them.
import ./paragraph { Paragraph, Status, Wording }
import ./piece { Address, Number }
import ./placed { Index, Placed }
import ./sentence { bare_sentences, has_sentences, has_substring }
import ./story { Story }

// `wordings` has those from when it took the words, until any replacement split them off again,
// which counts as a drop. A correction or a withdrawal only counts if it names one of those.
pub data Heir {
  wordings: List<Wording>,
  status: Status,
  corrections: List<Wording>,
  withdrawn_by: Number?,
} where not wordings.is_empty()

pub fn Heir.text(self) -> Str { @wordings[@wordings.size - 1].text }

// The wordings that a story's replacements brought. `by_sentence` finds those that have a text, as
// a join does. `by_rarest` has each under its rarest sentence alone, to find those that a text has.
pub type Moves { by_sentence: Index, by_rarest: Map<Text, List<Placed>> }

pub fn Moves.new(story: Story) -> Moves {
  var replaced = List<Placed>()
  for position, each in story.paragraphs {
    for wording in each.replaced_wordings() { replaced.push(Placed.new(wording, position)) }
  }

  by_sentence = Index.new(replaced)
  by_rarest = replaced.group_by(each => by_sentence.rarest_sentence(each.wording.text))
  Moves { by_sentence, by_rarest }
}

// Returns the heirs of a wording that `holder` has had, in reading order, or none of them unless
// one has been corrected or withdrawn.
pub fn Moves.heirs_of(self, printed: Address, holder: Paragraph, story: Story) -> List<Heir> {
  if holder.latest.address == printed and holder.dropped_by is none { return [] }
  trail = @trail_from(printed, holder)
  heirs = trail.positions.keys().sorted().map(at => trail.heir_in(story.paragraphs[at], story))
  if heirs.all(each => each.corrections.is_empty() and each.withdrawn_by is none) { return [] }
  heirs
}

// Where the printed words went.
data Trail {
  positions: Set<Size> = Set(),
  // The wordings that brought some of them to another paragraph.
  arrivals: Set<Address> = Set(),
  // The parts of a join that have none of them.
  others: Set<Address> = Set(),
}

// A search for what some printed words were joined to, or for the parts of a text that has them.
// Single sentences aren't sought, since an abbreviation makes one that many paragraphs share.
type Search = joins(words: Text) | parts(words: Text, whole: Text)

fn Moves.trail_from(self, printed: Address, holder: Paragraph) -> Trail {
  var trail = Trail {}, searches = Set<Search>(), waiting = List<Search>()

  // The desk may have run the paragraph's corrections too.
  for wording in holder.wordings() {
    is_later = wording.address.piece > printed.piece
    if wording.address == printed or (is_later and wording.origin is :correction) {
      waiting.extend([:joins(wording.text), :parts(wording.text, wording.text)])
    }
  }

  while waiting.pop() is some(search) {
    if searches.has(search) { continue }
    searches.add(search)
    for (found, words) in @find(search, printed.piece) {
      address = found.wording.address
      if words.is_empty() {
        trail.others.add(address)
        continue
      }

      if not holder.still_has(words, after: address.piece) {
        trail.arrivals.add(address)
        trail.positions.add(found.position)
      }

      waiting.extend([:joins(words), :parts(words, found.wording.text)])
      if search is :parts(sought, _) {
        waiting.extend(sentence.around(sought, words).map(rest => :joins(rest)))
      }
    }
  }

  trail
}

// Returns each wording that's found, with the printed words that it has.
fn Moves.find(self, search: Search, printed: Number) -> List<(Placed, Text)> {
  match search {
    :joins(words) => sent_after(printed, @by_sentence.candidates_for(words))
      .filter(each => has_sentences(each.wording.text, words))
      .map(each => (each, words))
    :parts(words, whole) => Set.of(bare_sentences(whole))
      .keys()
      .flat_map(bare => sent_after(printed, @by_rarest.get(bare) else []))
      .filter(each => has_substring(whole, each.wording.text))
      .map(each => (each, sentence.overlap(whole, words, each.wording.text)))
  }
}

fn sent_after(number: Number, group: [Placed]) -> List<Placed> {
  group.filter(each => each.wording.address.piece > number)
}

fn Trail.heir_in(self, paragraph: Paragraph, story: Story) -> Heir {
  var wordings = List<Wording>(), corrections = List<Wording>(), addresses = Set<Address>()
  var left_at: Number? = none
  for wording in paragraph.wordings() {
    is_named = story.corrected.get(wording.address.piece) is some(named) and addresses.has(named)
    if is_named { corrections.push(wording) }
    if is_named or @arrivals.has(wording.address) {
      left_at = none
    } else if wordings.is_empty() or left_at is not none {
      continue
    } else if @others.has(wording.address) {
      left_at = wording.address.piece
      continue
    }

    wordings.push(wording)
    addresses.add(wording.address)
  }

  status = if left_at is some(number) { :dropped(number) } else { paragraph.status }
  Heir { wordings, status, corrections, withdrawn_by: withdrawal_of(paragraph, addresses, story) }
}

// Returns the first of the withdrawals that keep the paragraph out and name one of these addresses.
// Withdrawing the whole story takes out the printed paragraph itself.
fn withdrawal_of(paragraph: Paragraph, addresses: Set<Address>, story: Story) -> Number? {
  :withdrawn(first) = paragraph.status else return none
  story.withdrawals.first_where(
    notice => notice.number >= first and match notice.target {
      :story => false
      :piece(named) => addresses.any(each => each.piece == named)
      :paragraph(named) => addresses.has(named)
        or (story.strays.has(notice.number) and addresses.any(each => each.piece == named.piece))
    }
  )?.number
}
