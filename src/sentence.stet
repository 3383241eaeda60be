// Cuts a text into sentences, and finds one text among the sentences of another.
import unicode

// A sentence keeps the quotes and brackets that close it. An abbreviation ends one too, which errs
// on the side of finding withdrawn text.
pub fn sentences_of(text: Str) -> List<Str> {
  claim not result.is_empty()
  claim never panics

  var sentences = List<Str>(), start = 0, at = 0, has_ended = false
  for char in text.chars {
    invariant start <= at and text.is_boundary(start) and text.is_boundary(at)
    invariant text[at..] == _rest

    if has_ended and not unicode.is_punctuation_or_symbol(char) {
      sentences.push(text[start..at].trim())
      (start, has_ended) = (at, false)
    }

    if is_stop(char) and not is_decimal_point(text, at) { has_ended = true }
    at += char.utf8_size()
  }

  sentences.push(text[start..].trim())
  sentences
}

expect sentences_of(`“Is it out?” Not yet. "Soon," he said`)
  == ["“Is it out?”", "Not yet.", `"Soon," he said`]

expect sentences_of("火災です。港は閉鎖。") == ["火災です。", "港は閉鎖。"]
expect sentences_of("It was 3.25. 4 is next.") == ["It was 3.25.", "4 is next."]

fn is_stop(char: Char) -> Bool {
  char is '.' | '!' | '?' | '…' | '。' | '！' | '？' | '।' | '؟'
}

fn is_decimal_point(text: [u8], at: Size) -> Bool {
  text.slice(at - 1, at + 2) is some([before, '.', after])
    and before.is_digit()
    and after.is_digit()
}

// Leaves out the stop, quotes and brackets around a sentence, which it may gain when it's joined to
// others.
pub fn bare(sentence: Str) -> Str {
  unicode.trim_where(
    sentence,
    char => is_stop(char) or char is ' ' | '"' | '\'' or is_bracket_or_curly_quote(char),
  )
}

fn is_bracket_or_curly_quote(char: Char) -> Bool {
  unicode.category(char) is :open_punctuation | :close_punctuation | :initial_punctuation
    | :final_punctuation
}

// Returns the first sentence, bare.
pub fn lead_of(text: Str) -> Str { bare(sentences_of(text)[0]) }

// True if the whole of `part` is, word for word, one or more of the text's sentences.
pub fn has_sentences(text: Str, part: Str) -> Bool {
  claim never panics
  claim if result {
    any each in sentences_of(text) { bare(each) == lead_of(part) }
  }

  if not text.contains(part) { return false }
  (sentences, wanted) = (sentences_of(text), sentences_of(part))
  for at in 0..sentences.size {
    if starts_with(sentences[at..], wanted) { return true }
  }

  false
}

fn starts_with(sentences: [Str], wanted: [Str]) -> Bool {
  run = sentences.first_items(wanted.size)
  if run == wanted { return true }

  // A quotation that's followed by a small letter is inside a longer sentence.
  if sentences.get(wanted.size)?.chars.first() is some(next) and unicode.is_lower(next) {
    return false
  }

  run.map(each => bare(each)) == wanted.map(each => bare(each))
}

expect has_sentences("Fire at quay. Vale held. Roads shut.", "Vale held")
expect has_sentences(`He said: "It is out. Vale was held."`, "Vale was held.")
expect has_sentences("Fire at quay. (Vale was held. Roads shut.)", "Vale was held.")
expect has_sentences("火災です。「港は閉鎖。」", "「港は閉鎖。」")
expect not has_sentences("Fire at quay. Vale held talks.", "Vale held")
expect not has_sentences("It was cold. -5 was the low.", "5 was the low.")
