// The fixes of all stories and editions, and where the editor is among them.
import ./feed { Dispatch, Feed }
import ./fix { Fix, Gravity, Progress }
import ./look
import ./printing { Printing }

// A fix, or with none, a printed story that may have more. `position` is the story's in the feed.
pub data Row { name: Text, position: Size, owed: Fix? }

// Tells a row from the others, whatever has become of its paragraph.
fn Row.place(self) -> (Text, Text, Size) {
  found = @owed else return (@name, "", 0)
  (@name, found.edition, found.change.index)
}

fn Row.rank(self) -> Int { Int(@owed?.gravity() else return Gravity.all.size) }

// The rows are `behind` once the feed or the bookmarks change, and then `due` for an update.
pub type Freshness = current | behind | due

pub type Checklist {
  // The one that the rows were made from.
  feed: Frozen<Feed>,
  all_rows: Frozen<List<Row>>,
  pub readonly hides_done: Bool = false,
  // Those that aren't hidden.
  pub readonly rows: Frozen<List<Row>>,
  pub readonly selected: Size = 0,
  // How many lines the selected row has scrolled, if it's taller than the screen.
  pub readonly scrolled: Size = 0,
  pub freshness: Freshness = :current,
}

pub fn Checklist.new(feed: Frozen<Feed>, printings: Map<Text, List<Printing>>) -> Checklist {
  rows = Frozen.of(rows_of(feed, printings))
  Checklist { feed, all_rows: rows, rows }
}

fn rows_of(feed: Feed, printings: Map<Text, List<Printing>>) -> List<Row> {
  // **Every fix is listed,** whatever its story and edition.
  claim every dispatch in feed.dispatches {
    if printings.get(dispatch.name) is some(printed) {
      every each in printed {
        every owed in each.fixes {
          any row in result { row.name == dispatch.name and row.owed == owed }
        }
      }
    }
  }

  var rows = List<Row>()
  for position, dispatch in feed.dispatches {
    (name, story) = (dispatch.name, dispatch.story)
    printed = printings.get(name) else continue
    for each in printed {
      rows.append(each.fixes.map(owed => Row { name, position, owed }))
    }

    if not story.is_complete() or look.says_check(story) {
      rows.push(Row { name, position, owed: none })
    }
  }

  rows.sort_by(row => (row.rank(), row.place()))
  rows
}

pub fn Checklist.update(edit self, feed: Frozen<Feed>, printings: Map<Text, List<Printing>>) {
  @feed = feed
  @all_rows = Frozen.of(rows_of(feed, printings))
  @freshness = :current
  @list_afresh()
}

// Shows the editor's own tick on the selected fix, without waiting for an update.
pub fn Checklist.mark_selected(edit self, progress: Progress) {
  place = @selected_row()?.place()
  @all_rows.edit_value(rows => {
    for edit row in rows {
      if row.place() != place { continue }
      if edit row.owed is some(owed) { owed.progress = progress }
    }
  })

  @list_afresh()
}

pub fn Checklist.toggle_done(edit self) {
  @hides_done = not @hides_done
  @list_afresh()
}

// The selection stays on its row if that's still there, and otherwise where it was.
fn Checklist.list_afresh(edit self) {
  chosen: Row? = @selected_row()
  place = chosen?.place()
  @rows = if @hides_done {
    Frozen.of(@all_rows.value.filter(row => row.owed?.progress != :done))
  } else {
    @all_rows
  }

  if @rows.value.find_where(row => row.place() == place) is some(found) { @selected = found }

  // A fix that has changed is shown from the top, where its labels are.
  if @selected_row()?.owed?.gist != chosen?.owed?.gist or @selected_row()?.place() != place {
    @scrolled = 0
  }
}

pub fn Checklist.select(edit self, index: Size) {
  if index != @selected { (@selected, @scrolled) = (index, 0) }
}

// Scrolls a row that's `overflow` lines too tall. Returns false if it can't go that way.
pub fn Checklist.scroll(edit self, distance: Int, overflow: Size) -> Bool {
  // The screen may have grown.
  before = min(@scrolled, overflow)
  @scrolled = (before + distance).clamp(0, overflow)
  @scrolled != before
}

pub fn Checklist.selected_row(self) -> read Row? { @rows.value.get(@selected) }

pub fn Checklist.dispatch_of(self, row: Row) -> read Dispatch { @feed.dispatches[row.position] }
