// The fixes of all stories and editions, and where the editor is among them.
import ./feed { Dispatch, Feed }
import ./fix { Fix, Gravity }
import ./look
import ./printing { Printing }

// A fix, or with none, a printed story that may have more. `position` is the story's in the feed.
pub data Row { name: Text, position: Size, owed: Fix? }

// Tells a row from the others, whatever has become of its paragraph.
fn Row.place(self) -> (Text, Text, Size) {
  found = @owed else return (@name, "", 0)
  (@name, found.edition, found.change.index)
}

fn Row.rank(self) -> Int { Int(@owed?.gravity() else return Gravity.all.size) }

pub type Checklist {
  // The one that the rows were made from.
  feed: Frozen<Feed>,
  pub readonly rows: Frozen<List<Row>>,
  pub selected: Size = 0,
}

pub fn Checklist.new(feed: Frozen<Feed>, printings: Map<Text, List<Printing>>) -> Checklist {
  Checklist { feed, rows: Frozen.of(rows_of(feed, printings)) }
}

fn rows_of(feed: Feed, printings: Map<Text, List<Printing>>) -> List<Row> {
  var rows = List<Row>()
  for position, dispatch in feed.dispatches {
    (name, story) = (dispatch.name, dispatch.story)
    printed = printings.get(name) else continue
    for each in printed {
      rows.append(each.fixes.map(owed => Row { name, position, owed }))
    }

    if not story.is_complete() or look.says_check(story) {
      rows.push(Row { name, position, owed: none })
    }
  }

  rows.sort_by(row => (row.rank(), row.place()))
  rows
}

// The selection stays on its row if that's still there, and otherwise where it was.
pub fn Checklist.update(edit self, feed: Frozen<Feed>, printings: Map<Text, List<Printing>>) {
  chosen = @selected_row()?.place()
  @feed = feed
  @rows = Frozen.of(rows_of(feed, printings))
  if @rows.value.find_where(row => row.place() == chosen) is some(found) { @selected = found }
}

pub fn Checklist.selected_row(self) -> read Row? { @rows.value.get(@selected) }

pub fn Checklist.dispatch_of(self, row: Row) -> read Dispatch { @feed.dispatches[row.position] }
