// The fixes of all stories and editions, and where the editor is among them.
import ./feed { Dispatch, Feed }
import ./fix { Fix, Gravity }
import ./look
import ./printing { Printing }

// A fix, or with none, a printed story that may have more. `position` is the story's in the feed.
pub data Row { name: Text, position: Size, owed: Fix? }

// Tells a row from the others, whatever has become of its paragraph.
fn Row.place(self) -> (Text, Text, Size) {
  found = @owed else return (@name, "", 0)
  (@name, found.edition, found.change.index)
}

fn Row.rank(self) -> Int { Int(@owed?.gravity() else return Gravity.all.size) }

pub type Checklist {
  // What the rows were made from.
  feed: Frozen<Feed>,
  printings: Frozen<Map<Text, List<Printing>>>,
  pub readonly hides_done: Bool = false,
  pub readonly rows: Frozen<List<Row>>,
  pub readonly selected: Size = 0,
  // How many lines the selected row has scrolled, if it's taller than the screen.
  pub readonly scrolled: Size = 0,
}

pub fn Checklist.new(
  feed: Frozen<Feed>,
  printings: Frozen<Map<Text, List<Printing>>>,
) -> Checklist {
  Checklist { feed, printings, rows: Frozen.of(rows_of(feed, printings, hides_done: false)) }
}

fn rows_of(feed: Feed, printings: Map<Text, List<Printing>>, hides_done: Bool) -> List<Row> {
  var rows = List<Row>()
  for position, dispatch in feed.dispatches {
    (name, story) = (dispatch.name, dispatch.story)
    printed = printings.get(name) else continue
    for each in printed {
      rows.append(each.fixes.map(owed => Row { name, position, owed }))
    }

    if not story.is_complete() or look.says_check(story) {
      rows.push(Row { name, position, owed: none })
    }
  }

  if hides_done { rows.retain(row => row.owed?.progress != :done) }
  rows.sort_by(row => (row.rank(), row.place()))
  rows
}

pub fn Checklist.update(
  edit self,
  feed: Frozen<Feed>,
  printings: Frozen<Map<Text, List<Printing>>>,
) {
  (@feed, @printings) = (feed, printings)
  @list_afresh()
}

pub fn Checklist.toggle_done(edit self) {
  @hides_done = not @hides_done
  @list_afresh()
}

// The selection stays on its row if that's still there, and otherwise where it was.
fn Checklist.list_afresh(edit self) {
  chosen: Row? = @selected_row()
  place = chosen?.place()
  @rows = Frozen.of(rows_of(@feed, @printings, @hides_done))
  if @rows.value.find_where(row => row.place() == place) is some(found) { @selected = found }

  // A fix that has changed is shown from the top, where its labels are.
  if @selected_row()?.owed?.gist != chosen?.owed?.gist or @selected_row()?.place() != place {
    @scrolled = 0
  }
}

pub fn Checklist.select(edit self, index: Size) {
  if index != @selected { (@selected, @scrolled) = (index, 0) }
}

// Scrolls a row that's `overflow` lines too tall. Returns false if it can't go that way.
pub fn Checklist.scroll(edit self, distance: Int, overflow: Size) -> Bool {
  // The screen may have grown.
  before = min(@scrolled, overflow)
  @scrolled = (before + distance).clamp(0, overflow)
  @scrolled != before
}

pub fn Checklist.selected_row(self) -> read Row? { @rows.value.get(@selected) }

pub fn Checklist.dispatch_of(self, row: Row) -> read Dispatch { @feed.dispatches[row.position] }
