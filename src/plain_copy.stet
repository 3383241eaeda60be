// One version of a story as plain text, for the page layout system.
import ./bookmark { Bookmark }
import ./feed { Dispatch }
import ./fix
import ./look
import ./reading { Version }
import ./story { Story }

// `heading` has an item for each line. `left_out` counts the version's paragraphs that it lacks.
pub data PlainCopy { version: Size, heading: List<Text>, paragraphs: List<Text>, left_out: Size }

// `dispatch` may have pieces that came after the version.
pub fn PlainCopy.new(shown: Version, dispatch: Dispatch) -> PlainCopy {
  mark = Bookmark.new(shown.story, shown.number)
  paragraphs = printable_texts(mark, dispatch.story)
  left_out = mark.paragraphs.size - paragraphs.size

  // A story has fewer versions than it had if a damaged line has since been removed.
  newest = max(dispatch.pieces.size, shown.number)
  var heading: List<Text> = ["{dispatch.name}, version {shown.number} of {newest}"]
  if shown.number < newest { heading.push(look.earlier_version) }
  heading.extend(look.warnings(shown.story))
  if left_out > 0 { heading.push(left_out_warning(left_out)) }
  PlainCopy { version: shown.number, heading, paragraphs, left_out }
}

// Copy has no labels, so it can't have what the screen shows only under WITHDRAWN or HELD.
fn printable_texts(mark: Bookmark, now: Story) -> List<Text> {
  ended = mark.changes(now).filter(change => change.fate is :withdrawn(_) | :held(_))
  taken_out = Set.of(ended.map(change => mark.paragraphs[change.index]))
  mark.paragraphs
    .filter(each => not taken_out.has(each) and fix.label_for(each.text, now) is none)
    .map(each => each.text)
}

pub fn left_out_warning(count: Size) -> Text {
  "LEFT OUT: {count.with_noun("paragraph", "paragraphs")} since withdrawn or held"
}

// A text has no line break of its own, since its spacing is tidied as the feed is read.
pub fn PlainCopy.text(self) -> Text { "{@heading.join("\n")}\n\n{@paragraphs.join("\n\n")}\n" }
