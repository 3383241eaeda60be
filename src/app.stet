// The state of the interface, and what the editor can do to it. There are no ports here.
import ./feed { Dispatch, Feed }
import ./reading { Reading }
import ./search { Query }

pub type App {
  // The state is copied at each key, so what's large is shared.
  pub readonly feed: Frozen<Feed>,
  pub readonly typed: Text = "",
  // The positions in the feed of the stories that match.
  pub readonly listed: List<Size> = [],
  pub selected: Size = 0,
  // The story that's open, if one is.
  pub reading: Reading? = none,
}

pub fn App.new(take feed: Feed) -> App {
  var app = App { feed: Frozen.of(feed) }
  app.search("")
  app
}

pub fn App.search(edit self, typed: Str) {
  query = Query.new(typed)
  @typed = typed
  @selected = 0
  @listed.clear()
  for position, dispatch in @feed.dispatches {
    if dispatch.matches(query) { @listed.push(position) }
  }
}

pub fn App.dispatch_at(self, row: Size) -> read Dispatch? { @feed.dispatches[try @listed.get(row)] }

pub fn App.open_selected(edit self) {
  dispatch = @dispatch_at(@selected) else return
  @reading = Reading.new(dispatch)
}
