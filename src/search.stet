// Finds stories by what they say now. Earlier and withdrawn wordings are never searched.
import text_search { Span }
import unicode
import ./story { Story }

// How many bytes of a paragraph an excerpt keeps before its first match, at most.
const lead_in = 30

// The words that were typed, in lower case and without accents.
pub type Query { pub readonly words: List<Text> }

// A story's name and current text in the same form, since folding them at each key would be slow.
pub type Searchable { name: Text, paragraphs: List<Text> }

// A paragraph, to be shown from byte `start` on.
pub data Excerpt { paragraph: Text, start: Size }

pub fn Query.new(typed: Str) -> Query {
  folded = text_search.fold(unicode.nfc(typed))
  Query { words: unicode.words(folded).map(word => copy word) }
}

pub fn Searchable.new(name: Str, story: Story) -> Searchable {
  claim result.is_made_from(name, story)

  Searchable {
    name: text_search.fold(name),
    paragraphs: story.current().map(wording => text_search.fold(wording.text)),
  }
}

pub spec fn Searchable.is_made_from(self, name: Str, story: Story) -> Bool {
  @name == text_search.fold(name)
    and (every folded in @paragraphs {
      any each in story.paragraphs {
        each.status is :current and folded == text_search.fold(each.latest.text)
      }
    })
    and every each in story.paragraphs {
      if each.status is :current { @paragraphs.has(text_search.fold(each.latest.text)) }
    }
}

// True if every word is in the story's name, or in the latest wording of a current paragraph.
pub spec fn Query.finds(self, name: Str, story: Story) -> Bool {
  every word in @words {
    text_search.fold(name).contains(word) or any each in story.paragraphs {
      each.status is :current and text_search.fold(each.latest.text).contains(word)
    }
  }
}

pub fn Query.matches(self, folded: Searchable) -> Bool {
  @words.all(
    word => folded.name.contains(word) or folded.paragraphs.any(text => text.contains(word))
  )
}

// Returns where the words are in this text. The spans may overlap.
pub fn Query.spans(self, text: Str) -> List<Span> {
  @words.flat_map(word => text_search.find_all(text, word))
}

// Returns the first of the paragraphs that have the most words of the query.
pub fn Query.excerpt(self, story: Story) -> Excerpt? {
  // **An excerpt is from a current paragraph.**
  claim if result is some(excerpt) {
    any wording in story.current() { wording.text == excerpt.paragraph }
  }

  claim (result is none) == story.current().is_empty()

  current = story.current()
  best = try current.min_by(wording => @count_absent(wording.text))
  Excerpt { paragraph: best.text, start: @excerpt_start(best.text) }
}

fn Query.count_absent(self, text: Str) -> Size {
  @words.count(word => not text_search.contains(text, word))
}

// Starts at a word if there's one near enough, and otherwise at the match.
fn Query.excerpt_start(self, text: Str) -> Size {
  first = @spans(text).map(span => span.start).min() else return 0
  if first <= lead_in { return 0 }
  space = text.bytes[first - lead_in..first].find(' ') else return first
  first - lead_in + space + 1
}
