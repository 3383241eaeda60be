// A replacement may break a paragraph into several, of which one at most continues it. This finds
// the others, so that withdrawing the paragraph leaves none of it behind, and correcting it gives a
// warning.
import ./paragraph { Paragraph, Wording }
import ./piece { Address, Number, Piece }
import ./sentence { lead_of, leads_in, visible }
import ./terms

// A wording, and a piece that withdraws or corrects it. Its sentences share one copy.
data Whole { wording: Frozen<Wording>, notice: Number }

// Returns the texts that were split from withdrawn ones, and the piece that withdrew each.
pub fn withdrawn_parts(paragraphs: [Paragraph], withdrawn: Map<Text, Number>) -> Map<Text, Number> {
  claim every text, number in result {
    any each in paragraphs { terms.is_split_off(number, text, each, withdrawn) }
  }

  wholes = by_sentence(withdrawn_wholes(paragraphs, withdrawn))
  var parts = Map<Text, Number>()
  for each in paragraphs {
    first = each.earlier.first() else each.latest
    if sources_of(first, wholes).first() is some(found) { parts[first.text] = found.notice }
  }

  parts
}

// Returns the corrections that name a wording from which a new paragraph had already been split.
pub fn late_corrections(paragraphs: [Paragraph], pieces: [Piece]) -> List<Number> {
  wholes = by_sentence(corrected_wholes(paragraphs, pieces))
  var late = Set<Number>()
  for each in paragraphs {
    first = each.earlier.first() else each.latest
    for found in sources_of(first, wholes) { late.add(found.notice) }
  }

  late.keys().sorted()
}

// Returns the wholes from which a paragraph that began with this wording was split.
fn sources_of(first: Wording, wholes: Map<Text, List<Whole>>) -> List<Whole> {
  if wholes.is_empty() or first.origin is not :replacement { return [] }
  candidates = wholes.get(lead_of(first.text)) else return []
  candidates.filter(whole => whole.has_part(first))
}

// A part that's sent after the notice is one that the wire stands by.
fn Whole.has_part(self, part: Wording) -> Bool {
  @wording.address.piece < part.address.piece < @notice
    and @wording.text != part.text
    and visible(@wording.text).contains(visible(part.text))
}

fn withdrawn_wholes(paragraphs: [Paragraph], withdrawn: Map<Text, Number>) -> List<Whole> {
  claim every whole in result { withdrawn.get(whole.wording.text) == whole.notice }

  var wholes = List<Whole>()
  for each in paragraphs {
    for wording in each.wordings() {
      notice = withdrawn.get(wording.text) else continue
      wholes.push(Whole { wording: Frozen.of(wording), notice })
    }
  }

  wholes
}

fn corrected_wholes(paragraphs: [Paragraph], pieces: [Piece]) -> List<Whole> {
  var corrections = Map<Address, List<Number>>(), wholes = List<Whole>()
  for each in pieces {
    if each.action is :correct(named, _) { corrections.get_or_insert(named, []).push(each.number) }
  }

  if corrections.is_empty() { return wholes }
  for each in paragraphs {
    for wording in each.wordings() {
      notices = corrections.get(wording.address) else continue
      for notice in notices { wholes.push(Whole { wording: Frozen.of(wording), notice }) }
    }
  }

  wholes
}

// Leaves out those with one sentence, which can't be split.
fn by_sentence(wholes: [Whole]) -> Map<Text, List<Whole>> {
  claim every _, group in result {
    every whole in group { wholes.has(whole) }
  }

  var groups = Map<Text, List<Whole>>()
  for whole in wholes {
    leads = leads_in(whole.wording.text)
    if leads.size < 2 { continue }
    for lead in leads { groups.get_or_insert(lead, []).push(whole) }
  }

  groups
}
