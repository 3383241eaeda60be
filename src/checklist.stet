// The fixes of all stories and editions, and where the editor is among them.
import ./feed { Dispatch, Feed }
import ./fix { Fix, Gravity, Progress }
import ./gist { Gist }
import ./pause { Following }
import ./printing { Printing }

// A fix, or with none, a printed story that may have more. `position` is the story's in the feed.
pub data Row { name: Text, position: Size, owed: Fix? }

// Tells a row from the others, whatever has become of its paragraph.
fn Row.place(self) -> (Text, Text, Size) {
  found = @owed else return (@name, "", 0)
  (@name, found.edition, found.change.index)
}

fn Row.gist(self) -> Gist? { Gist.new(try @owed) }

fn Row.rank(self) -> Int { Int(@owed?.gravity() else return Gravity.all.size) }

pub type Checklist {
  // The one that the rows were made from.
  feed: Frozen<Feed>,
  all_rows: Frozen<List<Row>>,
  pub readonly hides_done: Bool = false,
  // Those that aren't hidden.
  pub readonly rows: Frozen<List<Row>>,
  pub readonly selected: Size = 0,
  // How many lines the selected row has scrolled, if it's taller than the screen.
  pub readonly scrolled: Size = 0,
}
  claim @rows.value == if @hides_done { not_done(@all_rows.value) } else { @all_rows.value }

// What a key does to the list.
pub type Step = select(index: Int) | scroll_to(line: Size) | toggle_done

pub spec fn Checklist.is_made_from(self, feed: Feed, printings: Map<Text, List<Printing>>) -> Bool {
  identical(@feed.value, feed) and @all_rows.value == rows_of(feed, printings)
}

pub fn Checklist.new(feed: Frozen<Feed>, printings: Map<Text, List<Printing>>) -> Checklist {
  rows = Frozen.of(rows_of(feed, printings))
  Checklist { feed, all_rows: rows, rows }
}

fn rows_of(feed: Feed, printings: Map<Text, List<Printing>>) -> List<Row> {
  // **Every fix is listed,** whatever its story and edition.
  claim every dispatch in feed.dispatches {
    if printings.get(dispatch.name) is some(printed) {
      every each in printed {
        every owed in each.fixes {
          any row in result { row.name == dispatch.name and row.owed == owed }
        }
      }
    }
  }

  var rows = List<Row>()
  for position, dispatch in feed.dispatches {
    (name, story) = (dispatch.name, dispatch.story)
    printed = printings.get(name) else continue
    for each in printed {
      rows.append(each.fixes.map(owed => Row { name, position, owed }))
    }

    if not story.is_complete() or story.says_check() {
      rows.push(Row { name, position, owed: none })
    }
  }

  rows.sort_by(row => (row.rank(), row.place()))
  rows
}

fn not_done(rows: [Row]) -> List<Row> {
  // **Only a fix that's done is ever hidden.**
  claim every row in rows {
    result.has(row) or (row.owed is some(owed) and not owed.is_open())
  }

  rows.filter(row => row.owed?.progress != :done)
}

pub Checklist is Following {
  fn follow(edit self, keyed: Checklist) {
    var list = Checklist { ..keyed, feed: @feed }
    list.list_afresh(@all_rows, keyed.hides_done)
    self = list
  }
}

// Records the editor's own tick on the selected fix, and no other change.
pub fn Checklist.mark_selected(edit self, progress: Progress) {
  place = @selected_row()?.place()
  var rows = copy @all_rows.value
  for edit row in rows {
    if row.place() != place { continue }
    if edit row.owed is some(owed) { owed.progress = progress }
  }

  @list_afresh(Frozen.of(rows), @hides_done)
}

pub fn Checklist.apply(edit self, step: Step) {
  match step {
    :select(index) => @select(index)
    :scroll_to(line) => @scrolled = line
    :toggle_done => @list_afresh(@all_rows, not @hides_done)
  }
}

// The selection stays on its row if that's still there, and otherwise where it was.
fn Checklist.list_afresh(edit self, all_rows: Frozen<List<Row>>, hides_done: Bool) {
  chosen: Row? = @selected_row()
  place = chosen?.place()
  (@all_rows, @hides_done) = (all_rows, hides_done)
  @rows = if hides_done { Frozen.of(not_done(all_rows.value)) } else { all_rows }
  @selected = @rows.value.find_where(row => row.place() == place) else @nearest(@selected)

  // A fix that has changed is shown from the top, where its labels are.
  if @selected_row()?.gist() != chosen?.gist() or @selected_row()?.place() != place {
    @scrolled = 0
  }
}

// The selection stops at each end of the list.
fn Checklist.nearest(self, index: Int) -> Size { max(min(index, @rows.value.size - 1), 0) }

fn Checklist.select(edit self, index: Int) {
  if @nearest(index) != @selected { (@selected, @scrolled) = (@nearest(index), 0) }
}

// Returns where a row that's `overflow` lines too tall scrolls to, or none if it can't go that way.
pub fn Checklist.scrolled_by(self, distance: Int, overflow: Size) -> Size? {
  // The screen may have grown.
  before = min(@scrolled, overflow)
  after = (before + distance).clamp(0, overflow)
  if after == before { none } else { after }
}

pub fn Checklist.selected_row(self) -> read Row? { @rows.value.get(@selected) }

pub fn Checklist.dispatch_of(self, row: Row) -> read Dispatch { @feed.dispatches[row.position] }
