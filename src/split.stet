// A replacement may break a paragraph into several, of which one at most continues it. This finds
// the others, so that withdrawing the paragraph leaves none of it behind, and correcting it gives a
// warning. A part is known by its words, whichever paragraph it was taken to continue.
import ./paragraph { Paragraph, Wording }
import ./piece { Address, Number, Piece, Withdrawal }
import ./sentence { has_substring, bare_sentences, rarest_sentence }
import ./terms

// A wording, and the position of its paragraph. Its sentences share one copy.
data Whole { wording: Frozen<Wording>, holder: Size }

// Returns the texts that were split from withdrawn ones, and the piece that withdrew each.
pub fn withdrawn_parts(
  paragraphs: [Paragraph],
  withdrawn: Map<Text, Number>,
  pieces: [Piece],
) -> Map<Text, Number> {
  proved require terms.hold_what_was_sent(paragraphs, pieces)
  claim every text, number in result {
    any each in paragraphs { terms.is_split_off(number, text, each, withdrawn, pieces) }
  }

  var parts = Map<Text, Number>()
  wholes = by_sentence(withdrawn_wholes(paragraphs, withdrawn))
  if wholes.is_empty() { return parts }
  withdrawals = pieces.filter_map(each => each.withdrawal())
  for each in paragraphs {
    for part in each.replaced_wordings() {
      for whole in sources_of(part, each, wholes, paragraphs) {
        number =
          withdrawal_after(part.address.piece, whole.wording, withdrawn, withdrawals) else continue
        prove withdrawn.has(whole.wording.text) and terms.was_sent(pieces, whole.wording)
        prove withdrawn.get(whole.wording.text) == number
          or terms.is_named_by(number, whole.wording.text, pieces)
        parts[part.text] = number
        break
      }
    }
  }

  parts
}

// A part that's sent after the withdrawal is one that the wire stands by. But text that had been
// withdrawn elsewhere may be split, and then withdrawn itself.
fn withdrawal_after(
  split: Number,
  whole: Wording,
  withdrawn: Map<Text, Number>,
  withdrawals: [Withdrawal],
) -> Number? {
  if withdrawn.get(whole.text) is some(first) and split < first { return first }
  own = try withdrawals.first_where(each => each.names(whole.address))
  if split < own.number { own.number } else { none }
}

// Returns the corrections that came after a split of the wording that they name, or of a later one.
pub fn late_corrections(paragraphs: [Paragraph], pieces: [Piece]) -> List<Number> {
  var corrections = Map<Address, List<Number>>(), late = Set<Number>()
  for each in pieces {
    if each.action is :correct(named, _) { corrections.get_or_insert(named, []).push(each.number) }
  }

  if corrections.is_empty() { return [] }
  splits = first_splits(corrected_wholes(paragraphs, corrections), paragraphs)
  if splits.is_empty() { return [] }
  for each in paragraphs {
    var earliest: Number? = none
    for wording in reverse each.wordings() {
      if splits.get(wording.address) is some(split) { earliest = min(split, earliest else split) }
      if earliest is some(split) and corrections.get(wording.address) is some(notices) {
        late.extend(notices.filter(notice => split < notice))
      }
    }
  }

  late.keys().sorted()
}

// Returns the first piece that moved a part of each whole into another paragraph, if one did.
fn first_splits(candidates: [Whole], paragraphs: [Paragraph]) -> Map<Address, Number> {
  var splits = Map<Address, Number>()
  wholes = by_sentence(candidates)
  if wholes.is_empty() { return splits }
  for position, each in paragraphs {
    for part in each.replaced_wordings() {
      for whole in sources_of(part, each, wholes, paragraphs) {
        if whole.holder == position { continue }
        edit first = splits.get_or_insert(whole.wording.address, part.address.piece)
        first = min(first, part.address.piece)
      }
    }
  }

  splits
}

// Returns the wholes from which this wording of `owner` was split.
fn sources_of(
  part: Wording,
  owner: Paragraph,
  wholes: Map<Text, List<Whole>>,
  paragraphs: [Paragraph],
) -> List<Whole> {
  claim every whole in result {
    whole.wording.text != part.text
      and has_substring(whole.wording.text, part.text)
      and any _, group in wholes { group.has(whole) }
  }

  candidates = wholes.get(rarest_sentence(part.text, wholes)) else return []

  // An old paragraph may have come by these words itself, if the whole's still has them.
  is_new = (owner.earlier.first() else owner.latest).address == part.address
  candidates.filter(whole => {
    whole.has_part(part) and (is_new or not still_has(paragraphs[whole.holder], part))
  })
}

fn Whole.has_part(self, part: Wording) -> Bool {
  @wording.address.piece < part.address.piece
    and @wording.text != part.text
    and has_substring(@wording.text, part.text)
}

fn still_has(holder: Paragraph, part: Wording) -> Bool {
  holder.wording_after(part.address.piece) is some(kept)
    and kept.address != part.address
    and has_substring(kept.text, part.text)
}

fn withdrawn_wholes(paragraphs: [Paragraph], withdrawn: Map<Text, Number>) -> List<Whole> {
  claim every whole in result {
    withdrawn.has(whole.wording.text)
      and any each in paragraphs { each.history().has(whole.wording) }
  }

  var wholes = List<Whole>()
  for holder, each in paragraphs {
    for wording in each.wordings() {
      if withdrawn.has(wording.text) { wholes.push(Whole { wording: Frozen.of(wording), holder }) }
    }
  }

  wholes
}

fn corrected_wholes(
  paragraphs: [Paragraph],
  corrections: Map<Address, List<Number>>,
) -> List<Whole> {
  var wholes = List<Whole>()
  for holder, each in paragraphs {
    wordings = each.wordings()
    named = wordings.find_where(wording => corrections.has(wording.address)) else continue
    for wording in wordings[named..] { wholes.push(Whole { wording: Frozen.of(wording), holder }) }
  }

  wholes
}

// Leaves out those with one sentence, which can't be split.
fn by_sentence(wholes: [Whole]) -> Map<Text, List<Whole>> {
  claim every _, group in result {
    every whole in group { wholes.has(whole) }
  }

  var groups = Map<Text, List<Whole>>()
  for whole in wholes {
    sentences = bare_sentences(whole.wording.text)
    if sentences.size < 2 { continue }
    for bare in sentences { groups.get_or_insert(bare, []).push(whole) }
  }

  groups
}
