// One version of a story as plain text, for the page layout system.
import ./bookmark { Bookmark, Change, Printed }
import ./feed { Dispatch }
import ./fix
import ./reading { Version, earlier_version }
import ./story { Story }

// `heading` has an item for each line. `left_out` counts the version's paragraphs that it lacks.
pub data PlainCopy { version: Size, heading: List<Text>, paragraphs: List<Text>, left_out: Size }

// `dispatch` may have pieces that came after the version.
pub fn PlainCopy.new(shown: Version, dispatch: Dispatch) -> PlainCopy {
  // **Withdrawn text is never in copy,** alone or as whole sentences of a longer paragraph.
  claim every text in result.paragraphs { not fix.is_withheld(text, dispatch.story) }

  // **It has the version's paragraphs, word for word and in order,** but for those that have since
  // been withdrawn or held, or have an heir that's withdrawn, which are counted.
  claim if Bookmark.new(shown.story, shown.number) returns whole {
    if whole.changes(dispatch.story) returns changes {
      result.paragraphs
        == whole.paragraphs
          .filter(each => is_printable(each, whole, changes, dispatch.story))
          .map(each => each.text)
    }
  }

  claim result.paragraphs.size + result.left_out == shown.story.current().size

  mark = Bookmark.new(shown.story, shown.number)
  paragraphs = printable(mark, dispatch.story).map(each => each.text)
  left_out = mark.paragraphs.size - paragraphs.size

  // A story has fewer versions than it had if a damaged line has since been removed.
  newest = max(dispatch.pieces.size, shown.number)
  var heading: List<Text> = ["{dispatch.name}, version {shown.number} of {newest}"]
  if shown.number < newest { heading.push(earlier_version) }
  heading.extend(shown.story.warnings())
  if left_out > 0 { heading.push(left_out_warning(left_out)) }
  PlainCopy { version: shown.number, heading, paragraphs, left_out }
}

// Copy has no labels, so it can't have what the screen shows only under WITHDRAWN or HELD.
fn printable(mark: Bookmark, now: Story) -> List<Printed> {
  claim if mark.changes(now) returns changes {
    result == mark.paragraphs.filter(each => is_printable(each, mark, changes, now))
  }

  barred = with_withdrawals(mark, now)
  mark.paragraphs.filter(
    each => not barred.has(each) and now.withdrawn.label_for(each.text) is none
  )
}

fn with_withdrawals(mark: Bookmark, now: Story) -> Set<Printed> {
  claim every each in mark.paragraphs {
    result.has(each)
      == (is_withdrawn_or_held(each, now) or has_withdrawn_heir(each, mark, mark.changes(now)))
  }

  ended = mark.changes(now).filter(change => change.has_withdrawal())
  Set.of(ended.map(change => mark.paragraphs[change.index]))
}

spec fn is_printable(printed: Printed, mark: Bookmark, changes: [Change], now: Story) -> Bool {
  not fix.is_withheld(printed.text, now)
    and not is_withdrawn_or_held(printed, now)
    and not has_withdrawn_heir(printed, mark, changes)
}

spec fn has_withdrawn_heir(printed: Printed, mark: Bookmark, changes: [Change]) -> Bool {
  any change in changes {
    mark.paragraphs.get(change.index) == printed
      and any heir in change.heirs { heir.withdrawn_by is not none }
  }
}

// True if its paragraph is now withdrawn or held, and no twin of it stands.
spec fn is_withdrawn_or_held(printed: Printed, now: Story) -> Bool {
  not bookmark.is_current(now, printed.text) and any each in now.paragraphs {
    each.status is :withdrawn(_) | :held(_) and bookmark.has_had(each, printed)
  }
}

pub fn left_out_warning(count: Size) -> Text {
  "LEFT OUT: {count.with_noun("paragraph", "paragraphs")} since withdrawn or held"
}

// A text has no line break of its own, since its spacing is tidied as the feed is read.
pub fn PlainCopy.text(self) -> Text { "{@heading.join("\n")}\n\n{@paragraphs.join("\n\n")}\n" }
