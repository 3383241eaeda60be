// Finds a story's wordings by their sentences, since it has too many to compare each with every
// other. split.stet and heir.stet both use this to see where a replacement has moved words.
import ./paragraph { Wording }
import ./sentence { bare_sentences }

// A wording, and the position of its paragraph. Its sentences share one copy.
pub data Placed { wording: Frozen<Wording>, position: Size }

pub fn Placed.new(wording: Wording, position: Size) -> Placed {
  Placed { wording: Frozen.of(wording), position }
}

// Has each wording under every one of its sentences.
pub type Index { groups: Map<Text, List<Placed>> }

pub spec fn Index.has(self, placed: Placed) -> Bool {
  any _, group in @groups { group.has(placed) }
}

// Leaves out the wordings that have fewer sentences than this.
pub fn Index.new(wordings: [Placed], fewest_sentences: Size = 1) -> Index {
  claim every _, group in result.groups {
    every each in group { wordings.has(each) }
  }

  var groups = Map<Text, List<Placed>>()
  for each in wordings {
    sentences = bare_sentences(each.wording.text)
    if sentences.size < fewest_sentences { continue }
    for bare in sentences { groups.get_or_insert(bare, []).push(each) }
  }

  Index { groups }
}

pub fn Index.is_empty(self) -> Bool { @groups.is_empty() }

// Returns every wording that has `part` as sentences, and perhaps some others.
pub fn Index.candidates_for(self, part: Str) -> [Placed] {
  claim every each in result { @has(each) }

  @groups.get(@rarest_sentence(part)) else []
}

// Returns the text's sentence that the fewest wordings have. Its first wouldn't do, since a
// thousand rows may begin with "Mr."
pub fn Index.rarest_sentence(self, text: Str) -> Text {
  rarest = bare_sentences(text).min_by(bare => @groups.get(bare)?.size else 0)
  rarest else panic("a text has a sentence")
}
