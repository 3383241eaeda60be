// Finds withdrawn text inside a longer paragraph, which the story then has to hold.
import ./piece { Number }
import ./sentence { has_sentences, first_bare_sentence, bare_sentences }
import ./terms

// What a text needs above it wherever it's shown, if all or part of it is withdrawn. A text can
// need one whatever the status of its paragraph, as when the wire withdraws a twin.
pub type Label = withdrawn(Number) | held(Number)

pub type Withdrawn {
  // Each text that a story has had withdrawn, and the piece that withdrew it.
  pub readonly texts: Map<Text, Number>,
  // The same, by their first sentences. A long story has too many to try each on every paragraph.
  by_first_sentence: Map<Text, List<Text>>,
}
  claim every text, _ in @texts {
    @by_first_sentence.get(first_bare_sentence(text)) is some(group) and group.has(text)
  }
  claim every _, group in @by_first_sentence {
    every text in group { @texts.has(text) }
  }

pub fn Withdrawn.new(take texts: Map<Text, Number>) -> Withdrawn {
  claim identical(result.texts, old texts)

  var by_first_sentence = Map<Text, List<Text>>()
  for text, _ in texts {
    // The groups gain only texts that are withdrawn.
    invariant every _, group in by_first_sentence {
      every each in group { texts.has(each) }
    }

    by_first_sentence.get_or_insert(first_bare_sentence(text), []).push(text)
  }

  Withdrawn { texts, by_first_sentence }
}

pub fn Withdrawn.label_for(self, text: Str) -> Label? {
  claim (result is not none) == (@texts.has(text) or terms.has_withdrawn_sentences(text, @texts))

  if @texts.get(text) is some(number) { return :withdrawn(number) }
  :held(try @find_in(text))
}

// Returns the piece that withdrew some of this text's sentences, if one did.
pub fn Withdrawn.find_in(self, text: Str) -> Number? {
  claim (result is not none) == terms.has_withdrawn_sentences(text, @texts)
  claim if result is some(number) { terms.is_held_by(number, text, @texts) }

  if @texts.is_empty() { return none }
  for bare in bare_sentences(text) {
    candidates = @by_first_sentence.get(bare) else continue
    if candidates.first_where(candidate => has_sentences(text, candidate)) is some(found) {
      return @texts.get(found)
    }
  }

  none
}
