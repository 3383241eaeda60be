// What one edition printed of a story, set against the story as it stands.
import ./bookmark { Review }
import ./bookmark_file { Bookmarks, Entry }
import ./edition { Edition }
import ./feed { Feed }
import ./fix { Fix }
import ./story { Story }

pub data Printing { edition: Edition, review: Review, fixes: List<Fix> }

pub fn Printing.new(edition: Edition, entry: Entry, story: Story) -> Printing {
  claim result.edition == edition and result.review == Review.new(entry.mark, story)

  // **Each change is a fix,** and nothing else is.
  claim result.fixes.size == entry.mark.changes(story).size
  claim every at, change in entry.mark.changes(story) {
    result.fixes[at] == Fix.new(edition, entry, change, story)
  }

  review = Review.new(entry.mark, story)
  fixes = review.changes.map(change => Fix.new(edition, entry, change, story))
  Printing { edition, review, fixes }
}

// Returns a story's printings, in order of edition.
fn all_of(story: Story, entries: Map<Edition, Entry>) -> List<Printing> {
  // **Each edition's bookmark is reviewed,** and nothing else is.
  claim result.size == entries.size
  claim every edition, entry in entries { result.has(Printing.new(edition, entry, story)) }

  var printings = List<Printing>()
  for edition, entry in entries { printings.push(Printing.new(edition, entry, story)) }
  printings.sort_by(each => each.edition)
  printings
}

// Returns the printings of each bookmarked story that the feed has, by its name.
pub fn review_all(feed: Feed, bookmarks: Bookmarks) -> Frozen<Map<Text, List<Printing>>> {
  // **Each bookmarked story in the feed is reviewed,** against its own bookmarks.
  claim every dispatch in feed.dispatches {
    result.has(dispatch.name)
      == (bookmarks.stories.get(dispatch.name) is some(entries) and not entries.is_empty())
  }

  claim every name, found in result.value {
    bookmarks.stories.get(name) is some(entries) and any dispatch in feed.dispatches {
      dispatch.name == name and found == all_of(dispatch.story, entries)
    }
  }

  var printings = Map<Text, List<Printing>>()
  for dispatch in feed.dispatches {
    if bookmarks.stories.get(dispatch.name) is some(entries) and not entries.is_empty() {
      printings[dispatch.name] = all_of(dispatch.story, entries)
    }
  }

  Frozen.of(printings)
}

pub fn count_to_fix(printings: [Printing]) -> Int {
  printings.sum(each => each.fixes.count(owed => owed.is_open()))
}
