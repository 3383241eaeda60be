// Finds stories by what they say now. Earlier and withdrawn wordings are never searched.
import text_search { Span }
import unicode
import ./paragraph { Paragraph }
import ./story { Story }

// How many bytes of a paragraph an excerpt keeps before its first match, at most.
const lead_in = 30

// The words that were typed, in lower case and without accents.
pub type Query { words: List<Text> } where words.all(word => not word.has('\n'))

// A story's name and current text in the same form, since folding them at each key would be slow.
// Each is on a line of its own, since one long text is quicker to search than many short ones.
pub type Searchable { folded: Text }

// A paragraph, to be shown from byte `start` on.
pub data Excerpt { paragraph: Text, start: Size }

pub fn Query.new(typed: Str) -> Query {
  folded = text_search.fold(unicode.nfc(typed))
  Query { words: unicode.words(folded).map(word => copy word) }
}

pub fn Searchable.new(name: Str, story: Story) -> Searchable {
  claim result.is_made_from(name, story)

  var folded = text_search.fold(name)
  for each in story.paragraphs {
    if each.status is not :current { continue }
    line = text_search.fold(each.latest.text)
    folded.push('\n')
    folded.add(line)
  }

  Searchable { folded }
}

pub spec fn Searchable.is_made_from(self, name: Str, story: Story) -> Bool {
  is_folded_from(@folded, name, story.paragraphs)
}

spec fn is_folded_from(folded: Str, name: Str, paragraphs: [Paragraph]) -> Bool {
  every word: Text {
    if not word.bytes.has('\n') { folded.contains(word) == is_found(word, name, paragraphs) }
  }
}

// True if the word is in the story's name, or in the latest wording of a current paragraph.
spec fn is_found(word: Str, name: Str, paragraphs: [Paragraph]) -> Bool {
  text_search.fold(name).contains(word) or any each in paragraphs {
    each.status is :current and text_search.fold(each.latest.text).contains(word)
  }
}

pub spec fn Query.finds(self, name: Str, story: Story) -> Bool {
  every word in @words { is_found(word, name, story.paragraphs) }
}

pub fn Query.matches(self, story: Searchable) -> Bool {
  @words.all(word => story.folded.contains(word))
}

// Returns where the words are in this text. The spans may overlap.
pub fn Query.spans(self, text: Str) -> List<Span> {
  @words.flat_map(word => text_search.find_all(text, word))
}

// Returns the first of the paragraphs that have the most words of the query.
pub fn Query.excerpt(self, story: Story) -> Excerpt? {
  // **An excerpt is from a current paragraph.**
  claim if result is some(excerpt) {
    any wording in story.current() { wording.text == excerpt.paragraph }
  }

  claim (result is none) == story.current().is_empty()

  current = story.current()
  best = try current.min_by(wording => @count_absent(wording.text))
  Excerpt { paragraph: best.text, start: @excerpt_start(best.text) }
}

fn Query.count_absent(self, text: Str) -> Size {
  @words.count(word => not text_search.contains(text, word))
}

// Starts at a word if there's one near enough, and otherwise at the match.
fn Query.excerpt_start(self, text: Str) -> Size {
  first = @spans(text).map(span => span.start).min() else return 0
  if first <= lead_in { return 0 }
  space = text.bytes[first - lead_in..first].find(' ') else return first
  first - lead_in + space + 1
}
