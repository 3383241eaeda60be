// Decides which paragraph of a replacement continues which of the paragraphs that it replaces.
// Going by position wouldn't do, since a replacement often begins with a new lead.
import text_search
import unicode

// Two paragraphs are alike if they have this percentage of their words in common.
const least_likeness = 50

data Candidate { likeness: Int, before: Size, after: Size }

// `pairs` has an index into the old paragraphs for each new one, and `is_taken` says which are
// used.
type Alignment { pairs: List<Size?>, is_taken: List<Bool> }
  claim every pair in @pairs {
    if pair is some(index) { @is_taken.get(index) == true }
  }
  claim has_no_repeat(@pairs)

pub spec fn has_no_repeat(pairs: [Size?]) -> Bool {
  every j in 0..pairs.size {
    every i in 0..j { pairs[i] is none or pairs[i] != pairs[j] }
  }
}

// Returns, for each paragraph of `after`, the paragraph of `before` that it continues. None is used
// twice.
pub fn pair_up(before: [Text], after: [Text]) -> List<Size?> {
  claim result.size == after.size and has_no_repeat(result)

  var alignment = Alignment {
    pairs: List.filled(after.size, none),
    is_taken: List.filled(before.size, false),
  }

  alignment.pair_identical(before, after)
  alignment.pair_alike(before, after)
  alignment.pairs
}

fn Alignment.pair(edit self, before: Size, after: Size) {
  if @is_taken[before] or @pairs[after] is not none { return }
  @pairs[after] = before
  @is_taken[before] = true
}

fn Alignment.pair_identical(edit self, before: [Text], after: [Text]) {
  var unused = Map<Text, List<Size>>()
  for index, text in reverse before { unused.get_or_insert(text, []).push(index) }
  for index, text in after {
    if edit unused.get(text) is some(matches) and matches.pop() is some(first) {
      @pair(first, index)
    }
  }
}

// The closest pairs are made first.
fn Alignment.pair_alike(edit self, before: [Text], after: [Text]) {
  (unpaired_before, unpaired_after) = @unpaired()
  old_words = unpaired_before.map(index => words_of(before[index]))
  var candidates = List<Candidate>()
  for index in unpaired_after {
    new_words = words_of(after[index])
    for at, words in old_words {
      likeness = percent_in_common(words, new_words)
      if likeness >= least_likeness {
        candidates.push(Candidate { likeness, before: unpaired_before[at], after: index })
      }
    }
  }

  candidates.sort_by_int(candidate => -candidate.likeness)
  for candidate in candidates { @pair(candidate.before, candidate.after) }
}

fn Alignment.unpaired(self) -> (List<Size>, List<Size>) {
  var before = List<Size>(), after = List<Size>()
  for index, is_taken in @is_taken {
    if not is_taken { before.push(index) }
  }

  for index, pair in @pairs {
    if pair is none { after.push(index) }
  }

  (before, after)
}

fn words_of(text: Str) -> Set<Text> {
  var words = Set<Text>()
  for word in unicode.words(text_search.fold(text)) {
    words.add(unicode.trim_where(word, char => unicode.is_punctuation_or_symbol(char)))
  }

  words
}

fn percent_in_common(a: Set<Text>, b: Set<Text>) -> Int {
  if a.is_empty() { return 0 }
  200 * a.count(word => b.has(word)) / (a.size + b.size)
}
