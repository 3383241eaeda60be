// Cuts a text into sentences, and finds one text among the sentences of another.
import unicode

// The zero-width spaces, and the soft hyphen. Joiners aren't among them, since they change a word.
fn is_invisible(char: Char) -> Bool { char is '\u{200b}' | '\u{2060}' | '\u{feff}' | '\u{ad}' }

// Returns the text as a reader sees it, which is how texts are compared here.
fn visible(text: Str) -> Text {
  if text.is_ascii() or not text.chars.any(char => is_invisible(char)) { return text }
  var seen = ""
  for char in text.chars {
    invariant seen.size + _rest.size <= text.size

    // One may have stood between two spaces.
    if not is_invisible(char) and not (char == ' ' and seen.ends_with(" ")) { seen.push_char(char) }
  }

  seen.trim()
}

expect visible("\u{feff} Ré\u{ad}my \u{200b} \u{200b} fled.") == "Rémy fled."

// True if the text has `part` anywhere, even if that begins or ends inside a word.
pub fn has_substring(text: Str, part: Str) -> Bool {
  claim never panics
  claim terminates

  visible(text).contains(visible(part))
}

// Returns the words that two parts of a text share, where each first comes in it.
pub fn overlap(text: Str, one: Str, other: Str) -> Text {
  seen = visible(text)
  ((start, end), (other_start, other_end)) = (span_in(seen, one), span_in(seen, other))
  if end <= other_start or other_end <= start { return "" }
  seen[max(start, other_start)..min(end, other_end)].trim()
}

fn span_in(seen: Str, part: Str) -> (Int, Int) {
  sought = visible(part)
  start = seen.bytes.find_bytes(sought) else panic("it's a part of the text")
  (start, start + sought.size)
}

expect overlap("A. B. C. D.", "A. B. C.", "B. C. D.") == "B. C."
expect overlap("A. B. C.", "A.", "C.") == ""

// Returns the text's words before this part of it and after it, if there are any.
pub fn around(text: Str, part: Str) -> List<Text> {
  seen = visible(text)
  (start, end) = span_in(seen, part)
  [seen[..start], seen[end..]].map(side => copy side.trim()).filter(side => not side.is_empty())
}

// A sentence keeps the quotes and brackets that close it, even after a space. An abbreviation ends
// one too, which errs on the side of finding withdrawn text.
fn sentences_of(text: Str) -> List<Str> {
  claim not result.is_empty()
  claim never panics

  var sentences = List<Str>(), start = 0, at = 0, has_ended = false
  for char in text.chars {
    invariant text[at..] == _rest

    if has_ended and not unicode.is_punctuation_or_symbol(char) and not is_closing(text[at..]) {
      sentences.push(text[start..at].trim())
      (start, has_ended) = (at, false)
    }

    if is_stop(char) and not is_decimal_point(text, at) { has_ended = true }
    at += char.utf8_size()
  }

  sentences.push(text[start..].trim())
  sentences
}

expect sentences_of(`“Is it out?” Not yet. "Soon," he said`)
  == ["“Is it out?”", "Not yet.", `"Soon," he said`]

expect sentences_of("火災です。港は閉鎖。") == ["火災です。", "港は閉鎖。"]
expect sentences_of("It was 3.25. 4 is next.") == ["It was 3.25.", "4 is next."]

fn is_stop(char: Char) -> Bool {
  char is '.' | '!' | '?' | '…' | '。' | '！' | '？' | '।' | '؟' | '۔'
}

// True if this begins with a space and a closing quote. A quote that leads into a word opens one.
fn is_closing(rest: Str) -> Bool {
  word = (rest.strip_prefix(" ") else return false).cut(' ').0
  (quotes, after) = unicode.split_prefix_where(word, char => {
    char is '"' | '\'' or unicode.category(char) is :close_punctuation | :final_punctuation
  })

  not quotes.is_empty() and after is "" | "." | "," | ";" | ":"
}

fn is_decimal_point(text: [u8], at: Size) -> Bool {
  text.slice(at - 1, at + 2) is some([before, '.', after])
    and before.is_digit()
    and after.is_digit()
}

// Leaves out the stop, quotes and brackets around a sentence, which it may gain when it's joined to
// others.
fn bare(sentence: Str) -> Str {
  unicode.trim_where(
    sentence,
    char => is_stop(char) or char is ' ' | '"' | '\'' or is_bracket_or_curly_quote(char),
  )
}

fn is_bracket_or_curly_quote(char: Char) -> Bool {
  unicode.category(char) is :open_punctuation | :close_punctuation | :initial_punctuation
    | :final_punctuation
}

// Where a text may begin among the sentences of another: at sentence `at`, or after a dash in it.
// `text` runs from there to the end of that sentence.
data Opening { at: Size, text: Str }

fn openings_of(sentences: [Str]) -> List<Opening> {
  claim every each in result { each.at < sentences.size }

  var openings = List<Opening>()
  for at, sentence in sentences {
    openings.push(Opening { at, text: sentence })

    // There was a space before a later sentence, or its dash would have closed the one before.
    if at > 0 and after_dash(sentence) is some(text) { openings.push(Opening { at, text }) }
    var rest = sentence
    while rest.cut(' ').1 is some(next) {
      if after_dash(next) is some(text) { openings.push(Opening { at, text }) }
      rest = next
    }
  }

  openings
}

fn after_dash(text: Str) -> Str? {
  text.strip_prefix("- ") else text.strip_prefix("– ") else text.strip_prefix("— ")
}

pub fn first_bare_sentence(text: Str) -> Text {
  seen = visible(text)
  bare(sentences_of(seen)[0])
}

// Returns each of the text's sentences, and what follows each dash in one. Any text that this has
// as sentences begins with one of them, so they're what texts are looked up by.
pub fn bare_sentences(text: Str) -> List<Text> {
  seen = visible(text)
  openings_of(sentences_of(seen)).map(each => copy bare(each.text))
}

// True if the whole of `part` is, word for word, one or more of the text's sentences.
pub fn has_sentences(text: Str, part: Str) -> Bool {
  claim never panics
  claim if result { bare_sentences(text).has(first_bare_sentence(part)) }

  (seen, sought) = (visible(text), visible(part))
  if sought.is_empty() or not seen.contains(sought) { return false }
  (sentences, wanted) = (sentences_of(seen), sentences_of(sought))
  openings_of(sentences).any(each => starts_with(each.text, sentences[each.at + 1..], wanted))
}

fn starts_with(first: Str, rest: [Str], wanted: [Str]) -> Bool {
  if bare(first) != bare(wanted[0]) { return false }
  others = rest.first_items(wanted.size - 1)
  if others.map(each => bare(each)) != wanted[1..].map(each => bare(each)) { return false }

  // A quotation that's followed by a small letter is inside a longer sentence.
  has_gained_nothing = wanted[0].contains(first) and others == wanted[1..]
  has_gained_nothing
    or not (rest.get(others.size)?.chars.first() is some(next) and unicode.is_lower(next))
}

expect has_sentences("Fire at quay. Vale held. Roads shut.", "Vale held")
expect has_sentences(`He said: "It is out. Vale was held."`, "Vale was held.")
expect has_sentences("Fire at quay. (Vale was held. Roads shut.)", "Vale was held.")
expect has_sentences("火災です。「港は閉鎖。」", "「港は閉鎖。」")
expect not has_sentences("Fire at quay. Vale held talks.", "Vale held")
expect not has_sentences("It was cold. -5 was the low.", "5 was the low.")
expect not has_sentences("It was Ansel- Vale held.", "Vale held.")
expect not has_sentences("Fire at quay... ...", "\u{200b}")
