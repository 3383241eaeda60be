// What one edition printed of a story, set against the story as it stands.
import ./bookmark_file { Bookmarks, Entry }
import ./edition { Edition }
import ./feed { Feed }
import ./fix { Fix }
import ./paragraph { Wording }
import ./story { Story }

// `additions` has the current paragraphs that weren't printed in any wording.
pub data Printing { edition: Edition, version: Size, fixes: List<Fix>, additions: List<Wording> }

pub fn Printing.new(edition: Edition, entry: Entry, story: Story) -> Printing {
  claim result.edition == edition and result.version == entry.mark.version
  claim result.additions == entry.mark.additions(story)

  // **Each change is a fix,** and nothing else is.
  claim result.fixes.size == entry.mark.changes(story).size
  claim every at, change in entry.mark.changes(story) {
    result.fixes[at] == Fix.new(edition, entry, change, story)
  }

  // **All current text is accounted for.** It was printed, or is offered in a fix, or is new.
  claim every each in story.paragraphs {
    each.status is not :current
      or entry.mark.has_text(each.latest.text)
      or (any owed in result.fixes {
        owed.change.fate is :revised(wording) and wording == each.latest
      })
      or result.additions.has(each.latest)
  }

  mark = entry.mark
  fixes = mark.changes(story).map(change => Fix.new(edition, entry, change, story))
  Printing { edition, version: mark.version, fixes, additions: mark.additions(story) }
}

// Returns a story's printings, in order of edition.
fn all_of(story: Story, entries: Map<Edition, Entry>) -> List<Printing> {
  // **Each edition's bookmark is reviewed,** and nothing else is.
  claim result.size == entries.size
  claim every edition, entry in entries { result.has(Printing.new(edition, entry, story)) }

  var printings = List<Printing>()
  for edition, entry in entries { printings.push(Printing.new(edition, entry, story)) }
  printings.sort_by(each => each.edition)
  printings
}

// Returns the printings of each bookmarked story that the feed has, by its name.
pub fn review_all(feed: Feed, bookmarks: Bookmarks) -> Frozen<Map<Text, List<Printing>>> {
  // **Each bookmarked story in the feed is reviewed,** against its own bookmarks.
  claim every dispatch in feed.dispatches {
    result.has(dispatch.name)
      == (bookmarks.stories.get(dispatch.name) is some(entries) and not entries.is_empty())
  }

  claim every name, found in result.value {
    bookmarks.stories.get(name) is some(entries) and any dispatch in feed.dispatches {
      dispatch.name == name and found == all_of(dispatch.story, entries)
    }
  }

  var printings = Map<Text, List<Printing>>()
  for dispatch in feed.dispatches {
    if bookmarks.stories.get(dispatch.name) is some(entries) and not entries.is_empty() {
      printings[dispatch.name] = all_of(dispatch.story, entries)
    }
  }

  Frozen.of(printings)
}

pub fn count_to_fix(printings: [Printing]) -> Int {
  printings.sum(each => each.fixes.count(owed => owed.is_open()))
}
