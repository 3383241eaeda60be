// The story that's open, and where the editor is in it.
import ./bookmark { Bookmark, Change }
import ./feed { Dispatch }
import ./paragraph { Paragraph }
import ./piece { Address }
import ./story { Story }

pub type Page = text | wordings | changes

// One version of a story. `outdated` says what has since happened to each wording that it has and
// the current story doesn't.
pub data Version { number: Size, story: Story, outdated: Map<Address, Change> }

pub type Reading {
  pub readonly dispatch: Frozen<Dispatch>,
  pub readonly shown: Frozen<Version>,
  pub page: Page = :text,
  pub selected: Size = 0,
}

pub fn Reading.new(dispatch: Dispatch) -> Reading {
  Reading { dispatch: Frozen.of(dispatch), shown: version_of(dispatch, dispatch.pieces.size) }
}

fn version_of(dispatch: Dispatch, number: Size) -> Frozen<Version> {
  story = dispatch.version(number)
  mark = Bookmark.new(story, number)
  outdated =
    Map.of(mark.changes(dispatch.story), change => (mark.paragraphs[change.index].address, change))
  Frozen.of(Version { number, story, outdated })
}

pub fn Reading.is_latest(self) -> Bool { @shown.number == @dispatch.pieces.size }

// Does nothing if there's no such version.
pub fn Reading.show_version(edit self, number: Int) {
  if 1 <= number <= @dispatch.pieces.size { @show(version_of(@dispatch, number)) }
}

// An editor who was reading the newest version moves on to the new newest.
pub fn Reading.update(edit self, dispatch: Dispatch) {
  count = dispatch.pieces.size
  number = if @is_latest() { count } else { min(@shown.number, count) }
  @dispatch = Frozen.of(dispatch)
  @show(version_of(dispatch, number))
}

// The selection stays on its paragraph, if that's in both versions.
fn Reading.show(edit self, take version: Frozen<Version>) {
  if @selected_paragraph() is some(chosen) {
    addresses = Set.of(chosen.wordings().map(wording => wording.address))
    found = version.story.paragraphs.find_where(
      each => each.wordings().any(wording => addresses.has(wording.address))
    )
    if found is some(index) { @selected = index } else if @page is :wordings { @page = :text }
  }

  @shown = version
}

pub fn Reading.selected_paragraph(self) -> read Paragraph? {
  @shown.story.paragraphs.get(@selected)
}

// Returns what has happened to a paragraph of the version that's shown, if it no longer stands.
pub fn Reading.change_to(self, paragraph: Paragraph) -> Change? {
  @shown.outdated.get(paragraph.latest.address)
}
