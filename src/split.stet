// A replacement may break a paragraph into several, of which one at most continues it. This finds
// the others, so that withdrawing the paragraph leaves none of it behind, and correcting it gives a
// warning. A part is known by its words, whichever paragraph it was taken to continue.
// A whole is a wording that may have been split.
import ./paragraph { Paragraph, Wording }
import ./piece { Address, Number, Piece, Withdrawal }
import ./placed { Index, Placed }
import ./sentence { has_substring }
import ./terms

// Returns the texts that were split from withdrawn ones, and the piece that withdrew each.
pub fn withdrawn_parts(
  paragraphs: [Paragraph],
  withdrawn: Map<Text, Number>,
  withdrawals: [Withdrawal],
  pieces: ProofOnly<List<Piece>>,
) -> Map<Text, Number> {
  proved require terms.hold_what_was_sent(paragraphs, pieces)
  proved require piece.are_withdrawals_of(withdrawals, pieces)
  claim every text, number in result {
    any each in paragraphs { terms.is_split_off(number, text, each, withdrawn, pieces) }
  }

  var parts = Map<Text, Number>()
  wholes = index_of(withdrawn_wholes(paragraphs, withdrawn))
  if wholes.is_empty() { return parts }
  for position, each in paragraphs {
    for part in each.replaced_wordings() {
      for whole in sources_of(part, position, wholes, paragraphs) {
        number =
          withdrawal_after(part.address.piece, whole.wording, withdrawn, withdrawals) else continue
        prove withdrawn.has(whole.wording.text) and terms.was_sent(pieces, whole.wording)
        prove withdrawn.get(whole.wording.text) == number
          or terms.is_named_by(number, whole.wording.text, pieces)
        parts[part.text] = number
        break
      }
    }
  }

  parts
}

// A part that's sent after the withdrawal is one that the wire stands by. But text that had been
// withdrawn elsewhere may be split, and then withdrawn itself.
fn withdrawal_after(
  split: Number,
  whole: Wording,
  withdrawn: Map<Text, Number>,
  withdrawals: [Withdrawal],
) -> Number? {
  if withdrawn.get(whole.text) is some(first) and split < first { return first }
  own = try withdrawals.first_where(each => each.names(whole.address))
  if split < own.number { own.number } else { none }
}

// Returns the corrections that came after a split of the wording that they name, or of a later one.
pub fn late_corrections(paragraphs: [Paragraph], pieces: [Piece]) -> List<Number> {
  var corrections = Map<Address, List<Number>>(), late = Set<Number>()
  for each in pieces {
    if each.action is :correct(named, _) { corrections.get_or_insert(named, []).push(each.number) }
  }

  if corrections.is_empty() { return [] }
  splits = first_splits(corrected_wholes(paragraphs, corrections), paragraphs)
  if splits.is_empty() { return [] }
  for each in paragraphs {
    var earliest: Number? = none
    for wording in reverse each.wordings() {
      if splits.get(wording.address) is some(split) { earliest = min(split, earliest else split) }
      if earliest is some(split) and corrections.get(wording.address) is some(notices) {
        late.extend(notices.filter(notice => split < notice))
      }
    }
  }

  late.keys().sorted()
}

// Returns the first piece that moved a part of each whole into another paragraph, if one did.
fn first_splits(candidates: [Placed], paragraphs: [Paragraph]) -> Map<Address, Number> {
  var splits = Map<Address, Number>()
  wholes = index_of(candidates)
  if wholes.is_empty() { return splits }
  for position, each in paragraphs {
    for part in each.replaced_wordings() {
      for whole in sources_of(part, position, wholes, paragraphs) {
        if whole.position == position { continue }
        edit first = splits.get_or_insert(whole.wording.address, part.address.piece)
        first = min(first, part.address.piece)
      }
    }
  }

  splits
}

// Returns the wholes from which this wording of the paragraph at `position` was split.
fn sources_of(
  part: Wording,
  position: Size,
  wholes: Index,
  paragraphs: [Paragraph],
) -> List<Placed> {
  claim every whole in result {
    whole.wording.text != part.text
      and has_substring(whole.wording.text, part.text)
      and wholes.has(whole)
  }

  owner = paragraphs[position]
  sources = wholes.candidates_for(part.text).filter(whole => is_part_of(part, whole.wording))
  if (owner.earlier.first() else owner.latest).address == part.address { return sources }

  // An old paragraph may have come by these words itself, if the whole's paragraph still has them.
  sources.filter(whole => {
    whole.position == position
      or not paragraphs[whole.position].still_has(part.text, after: part.address.piece)
  })
}

fn is_part_of(part: Wording, whole: Wording) -> Bool {
  whole.address.piece < part.address.piece
    and whole.text != part.text
    and has_substring(whole.text, part.text)
}

fn withdrawn_wholes(paragraphs: [Paragraph], withdrawn: Map<Text, Number>) -> List<Placed> {
  claim every whole in result {
    withdrawn.has(whole.wording.text)
      and any each in paragraphs { each.history().has(whole.wording) }
  }

  var wholes = List<Placed>()
  for position, each in paragraphs {
    for wording in each.wordings() {
      if withdrawn.has(wording.text) { wholes.push(Placed.new(wording, position)) }
    }
  }

  wholes
}

fn corrected_wholes(
  paragraphs: [Paragraph],
  corrections: Map<Address, List<Number>>,
) -> List<Placed> {
  var wholes = List<Placed>()
  for position, each in paragraphs {
    wordings = each.wordings()
    named = wordings.find_where(wording => corrections.has(wording.address)) else continue
    for wording in wordings[named..] { wholes.push(Placed.new(wording, position)) }
  }

  wholes
}

// A wording with one sentence can't be split.
fn index_of(wholes: [Placed]) -> Index { Index.new(wholes, fewest_sentences: 2) }
