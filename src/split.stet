// A replacement may break a paragraph into several, of which one at most continues it. This finds
// the others, so that withdrawing the paragraph leaves none of it behind.
import ./paragraph { Paragraph, Wording }
import ./piece { Number }
import ./sentence { sentences_of }
import ./terms

// A wording with several sentences, and the piece that withdrew it. Its sentences share one copy.
data Whole { wording: Frozen<Wording>, withdrawn_by: Number }

// Returns the texts that were split from withdrawn ones, and the piece that withdrew each.
pub fn withdrawn_parts(paragraphs: [Paragraph], withdrawn: Map<Text, Number>) -> Map<Text, Number> {
  claim every text, number in result {
    any each in paragraphs { terms.is_split_off(number, text, each, withdrawn) }
  }

  wholes = wholes_by_sentence(paragraphs, withdrawn)
  var parts = Map<Text, Number>()
  if wholes.is_empty() { return parts }
  for each in paragraphs {
    first = each.earlier.first() else each.latest
    if first.origin is not :replacement { continue }
    lead = sentences_of(first.text).first() else continue
    candidates = wholes.get(lead) else continue
    if candidates.first_where(whole => whole.has_part(first)) is some(found) {
      parts[first.text] = found.withdrawn_by
    }
  }

  parts
}

// A part that's sent after the withdrawal is one that the wire stands by.
fn Whole.has_part(self, part: Wording) -> Bool {
  @wording.address.piece < part.address.piece < @withdrawn_by
    and @wording.text != part.text
    and @wording.text.contains(part.text)
}

fn wholes_by_sentence(
  paragraphs: [Paragraph],
  withdrawn: Map<Text, Number>,
) -> Map<Text, List<Whole>> {
  claim every _, wholes in result {
    every whole in wholes { withdrawn.get(whole.wording.text) == whole.withdrawn_by }
  }

  var wholes = Map<Text, List<Whole>>()
  for each in paragraphs {
    for wording in each.wordings() {
      withdrawn_by = withdrawn.get(wording.text) else continue
      sentences = sentences_of(wording.text)
      if sentences.size < 2 { continue }
      whole = Whole { wording: Frozen.of(wording), withdrawn_by }
      for sentence in sentences { wholes.get_or_insert(sentence, []).push(whole) }
    }
  }

  wholes
}
