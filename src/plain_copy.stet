// One version of a story as plain text, for the page layout system.
import ./feed { Dispatch }
import ./look
import ./reading { Version }

// `heading` has an item for each line.
pub data PlainCopy { heading: List<Text>, paragraphs: List<Text> }

pub fn PlainCopy.new(shown: Version, dispatch: Dispatch) -> PlainCopy {
  newest = dispatch.pieces.size
  var heading: List<Text> = ["{dispatch.name}, version {shown.number} of {newest}"]
  if shown.number < newest { heading.push(look.earlier_version) }
  heading.extend(look.warnings(shown.story))
  PlainCopy { heading, paragraphs: shown.story.current().map(wording => wording.text) }
}

// A text has no line break of its own, since its spacing is tidied as the feed is read.
pub fn PlainCopy.text(self) -> Text { "{@heading.join("\n")}\n\n{@paragraphs.join("\n\n")}\n" }
