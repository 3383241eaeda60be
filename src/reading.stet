// The story that's open, and where the editor is in it.
import ./bookmark { Bookmark, Change }
import ./feed { Dispatch }
import ./paragraph { Paragraph }
import ./pause { Following }
import ./piece { Address }
import ./story { Story }

pub const earlier_version = "EARLIER VERSION, NOT CURRENT"

pub type Page = text | wordings | changes

// What a key does to the version that's shown.
pub type Turn = back | forward | newest

// One version of a story. `outdated` says what has since happened to each wording that it has and
// the current story doesn't.
pub data Version { number: Size, story: Story, outdated: Map<Address, Change> }

pub type Reading {
  pub readonly dispatch: Frozen<Dispatch>,
  pub readonly shown: Frozen<Version>,
  pub page: Page = :text,
  pub selected: Size = 0,
}

pub fn Reading.new(dispatch: Dispatch) -> Reading {
  Reading { dispatch: Frozen.of(dispatch), shown: version_of(dispatch, dispatch.pieces.size) }
}

fn version_of(dispatch: Dispatch, number: Size) -> Frozen<Version> {
  story = dispatch.version(number)
  mark = Bookmark.new(story, number)
  changes = mark.changes(dispatch.story)
    .filter(change => change.fate is not :restored or change.has_withdrawal())
  outdated = Map.of(changes, change => (mark.paragraphs[change.index].address, change))
  Frozen.of(Version { number, story, outdated })
}

pub fn Reading.is_latest(self) -> Bool { @shown.number == @dispatch.pieces.size }

// Does nothing if there's no such version.
pub fn Reading.show_version(edit self, number: Int) {
  if 1 <= number <= @dispatch.pieces.size { @show(version_of(@dispatch, number)) }
}

pub fn Reading.turn(edit self, turn: Turn) {
  @show_version(match turn {
    :back => @shown.number - 1
    :forward => @shown.number + 1
    :newest => @dispatch.pieces.size
  })
}

pub fn Reading.update(edit self, dispatch: Dispatch) {
  number = @version_among(dispatch.pieces.size)
  @dispatch = Frozen.of(dispatch)
  @show(version_of(dispatch, number))
}

pub Reading is Following {
  fn follow(edit self, keyed: Reading) { @show_version(keyed.version_among(@dispatch.pieces.size)) }
}

// An editor who was reading the newest version moves on to the new newest.
fn Reading.version_among(self, count: Size) -> Size {
  if @is_latest() { count } else { min(@shown.number, count) }
}

// The selection stays on its paragraph, if that's in both versions.
fn Reading.show(edit self, take version: Frozen<Version>) {
  if @selected_paragraph() is some(chosen) {
    addresses = Set.of(chosen.wordings().map(wording => wording.address))
    found = version.story.paragraphs.find_where(
      each => each.wordings().any(wording => addresses.has(wording.address))
    )
    if found is some(index) { @selected = index } else if @page is :wordings { @page = :text }
  }

  @shown = version
}

pub fn Reading.selected_paragraph(self) -> read Paragraph? {
  @shown.story.paragraphs.get(@selected)
}

// Returns what has happened to a paragraph of the version that's shown, if it no longer stands.
pub fn Reading.change_to(self, paragraph: Paragraph) -> Change? {
  @shown.outdated.get(paragraph.latest.address)
}
