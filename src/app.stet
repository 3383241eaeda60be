// The state of the interface, and what the editor can do to it. There are no ports here.
import ./bookmark_file { Bookmarks, Request }
import ./checklist { Checklist, Step }
import ./edition { Edition }
import ./feed { Dispatch, Feed }
import ./plain_copy { PlainCopy }
import ./printing { Printing }
import ./reading { Reading, Turn, Version }
import ./search { Query }

// What the editor had before the screen paused to read or save a file. The keys that were typed
// meanwhile act on its list of fixes, so that a Space ticks nothing that came with the pause.
// They also choose among its versions of a story, so that neither `b` nor `s` takes one that did.
data Earlier {
  feed: Frozen<Feed>,
  bookmarks: Frozen<Bookmarks>,
  checklist: Checklist?,
  reading: Reading?,
}

fn Earlier.new_checklist(self) -> Checklist { Checklist.new(@feed, review_all(@feed, @bookmarks)) }

fn Earlier.open(edit self, take chosen: Reading) {
  @reading = none
  chosen.update(@feed.find(chosen.dispatch.name) else return)
  @reading = chosen
}

// The keys that follow the editor's own request expect it to have been carried out.
fn Earlier.take_in(edit self, request: Request, saved: Bookmarks) {
  (name, edition) = (request.name, request.edition)
  @bookmarks.edit_value(known => known.set(name, edition, saved.get(name, edition)))
  var keyed = @checklist.take() else return
  if request.action is :tick(tick) {
    keyed.mark_selected(if tick.seen is none { :open } else { :done })
    @checklist = keyed
  } else {
    @checklist = @new_checklist().following(keyed)
  }
}

pub type App {
  // The state is copied at each key, so what's large is shared.
  pub readonly feed: Frozen<Feed>,
  bookmarks: Frozen<Bookmarks>,
  // For each bookmarked story that the feed has, by its name.
  pub readonly printings: Frozen<Map<Text, List<Printing>>>,
  // The one that the editor is working on.
  pub edition: Edition,
  pub readonly typed: Text = "",
  pub readonly lists_only_printed: Bool = false,
  // The positions in the feed of the stories that match.
  pub readonly listed: List<Size>,
  pub selected: Size = 0,
  // The story that's open, if one is.
  pub reading: Reading? = none,
  // The list of fixes, while it's on the screen or `reading` was opened from it.
  pub readonly checklist: Checklist? = none,
  // Kept from a pause until no key is waiting.
  earlier: Earlier? = none,
  // The story to return to from the list of fixes.
  left_open: Reading? = none,
  // What has been typed so far, while another edition is being asked for.
  pub typed_edition: Text? = none,
  pub shows_damage: Bool = false,
  // What has happened since the last key.
  pub readonly notices: List<Text> = [],
  // What the last key saved as copy, if it did.
  pub readonly copy_receipt: Text? = none,
  // Why what's on the screen may be out of date, if it may.
  pub reload_failures: List<Text> = [],
  // True if `feed` is being kept because its file no longer has all its pieces.
  pub readonly has_lost_pieces: Bool = false,
}
  // **What's listed, and what has changed since print, is never out of date.**
  claim identical(@printings, review_all(@feed, @bookmarks))
  claim @listed == listing(@feed, @printings, @typed, @lists_only_printed)
  // **Nor is the list of fixes.**
  claim if @checklist is some(list) { list.is_made_from(@feed, @printings) }
  // **A piece that has been read is never forgotten.**
  claim every method { @feed.keeps(old @feed) }

pub fn App.new(take feed: Feed, take bookmarks: Bookmarks, edition: Edition) -> App {
  printings = review_all(feed, bookmarks)
  listed = listing(feed, printings, "", only_printed: false)
  App { feed: Frozen.of(feed), bookmarks: Frozen.of(bookmarks), printings, edition, listed }
}

fn review_all(feed: Feed, bookmarks: Bookmarks) -> Frozen<Map<Text, List<Printing>>> {
  // **Each bookmarked story in the feed is reviewed,** against its own bookmarks.
  claim every dispatch in feed.dispatches {
    result.has(dispatch.name)
      == (bookmarks.stories.get(dispatch.name) is some(entries) and not entries.is_empty())
  }

  claim every name, found in result.value {
    bookmarks.stories.get(name) is some(entries) and any dispatch in feed.dispatches {
      dispatch.name == name and found == printing.all_of(dispatch.story, entries)
    }
  }

  var printings = Map<Text, List<Printing>>()
  for dispatch in feed.dispatches {
    if bookmarks.stories.get(dispatch.name) is some(entries) and not entries.is_empty() {
      printings[dispatch.name] = printing.all_of(dispatch.story, entries)
    }
  }

  Frozen.of(printings)
}

fn listing(
  feed: Feed,
  printings: Map<Text, List<Printing>>,
  typed: Str,
  only_printed: Bool,
) -> List<Size> {
  // **The stories that are listed are those that the search finds.**
  claim every position in result { position < feed.dispatches.size }
  claim every position, dispatch in feed.dispatches {
    result.has(position)
      == (Query.new(typed).finds(dispatch.name, dispatch.story)
        and (not only_printed or printings.has(dispatch.name)))
  }

  query = Query.new(typed)
  var listed = List<Size>()
  for position, dispatch in feed.dispatches {
    if only_printed and not printings.has(dispatch.name) { continue }
    if dispatch.matches(query) { listed.push(position) }
  }

  listed
}

// Keeps the editor's search, selection and open story.
pub fn App.set_feed(edit self, take feed: Feed) {
  // **A file that changes never hides a notice.**
  claim every notice in old @notices { @notices.has(notice) }

  // **A feed is followed if it has lost no piece,** and otherwise there's a warning.
  claim @has_lost_pieces == not (old feed).keeps(old @feed)
  claim identical(@feed.value, if @has_lost_pieces { old @feed.value } else { old feed })

  // What's lost may be a withdrawal.
  @has_lost_pieces = feed.lacks_piece_of(@feed)
  if @has_lost_pieces { return }

  @pause()
  chosen = @selected_name()
  @printings = review_all(feed, @bookmarks)
  @feed = Frozen.of(feed)
  @checklist = checklist_of(@feed, @printings, @earlier)
  @listed = listing(@feed, @printings, @typed, @lists_only_printed)
  @select(chosen)
  @update_reading()
}

// The notice warns an editor who is about to bookmark a version that they haven't read.
fn App.update_reading(edit self) {
  claim every notice in old @notices { @notices.has(notice) }

  edit open = @reading else return
  dispatch = @feed.find(open.dispatch.name) else {
    @notices.push_unique("{open.dispatch.name} is no longer in the feed.")
    @reading = none
    return
  }

  if dispatch.pieces != open.dispatch.pieces { @notices.push_unique("A new version has arrived.") }
  open.update(dispatch)
}

pub fn App.set_bookmarks(edit self, take bookmarks: Bookmarks) {
  claim @notices == old @notices

  @pause()
  chosen = @selected_name()
  @printings = review_all(@feed, bookmarks)
  @bookmarks = Frozen.of(bookmarks)
  @checklist = checklist_of(@feed, @printings, @earlier)
  @listed = listing(@feed, @printings, @typed, @lists_only_printed)
  @select(chosen)
}

fn App.pause(edit self) {
  if @earlier is not none { return }
  @earlier = Earlier {
    feed: @feed,
    bookmarks: @bookmarks,
    checklist: @checklist,
    reading: @reading,
  }
}

pub fn App.is_catching_up(self) -> Bool { @earlier is not none }

// Call this once the keys that were typed during a pause have all been handled.
pub fn App.resume(edit self) { @earlier = none }

// Returns the list of fixes as it now is, with the editor where they are in the earlier one.
fn checklist_of(
  feed: Frozen<Feed>,
  printings: Map<Text, List<Printing>>,
  earlier: Earlier?,
) -> Checklist? {
  keyed = try earlier?.checklist
  Checklist.new(feed, printings).following(keyed)
}

// Returns the list of fixes that the next key was meant for.
pub fn App.keyed_checklist(self) -> read Checklist? {
  if @earlier is some(earlier) { earlier.checklist } else { @checklist }
}

// Returns the version of the open story that the next key was meant for, or none if the whole story
// came with the pause.
pub fn App.keyed_version(self) -> Frozen<Version>? {
  if @earlier is some(earlier) { earlier.reading?.shown } else { @reading?.shown }
}

pub fn App.turn(edit self, turn: Turn) {
  edit open = @reading else return
  edit earlier = @earlier else return open.turn(turn)
  edit keyed = earlier.reading else return open.turn(turn)
  keyed.turn(turn)
  open.follow(keyed)
}

pub fn App.steer(edit self, step: Step) {
  edit list = @checklist else return
  edit earlier = @earlier else return list.apply(step)
  edit keyed = earlier.checklist else panic("both lists open and close together")
  keyed.apply(step)
  list = list.following(keyed)
}

// Call this once the editor's request has been saved, with what the file then has.
pub fn App.confirm_saved(edit self, take bookmarks: Bookmarks, request: Request) {
  @set_bookmarks(bookmarks)
  if edit @earlier is some(earlier) {
    earlier.take_in(request, @bookmarks)
    if edit @checklist is some(list) and earlier.checklist is some(keyed) {
      list = list.following(keyed)
    }
  }

  edit open = @reading else return
  open.page = if @bookmarks.get(open.dispatch.name, @edition) is none { :text } else { :changes }
}

// Call this once the copy is in the file.
pub fn App.confirm_copied(edit self, made: PlainCopy, file: Str) {
  @copy_receipt = "Saved {made.paragraphs.size.with_noun("paragraph", "paragraphs")} to {file}"
  if made.left_out > 0 { @notify(plain_copy.left_out_warning(made.left_out)) }
  if @reading?.shown.number != made.version {
    @notify("The copy is of version {made.version}, from before this one arrived.")
  }
}

pub fn App.editions_in_use(self) -> List<Edition> {
  var editions = Set.of([@edition])
  for _, entries in @bookmarks.stories { editions.extend(entries.keys()) }
  editions.keys().sorted()
}

pub fn App.notify(edit self, notice: Str) { @notices.push_unique(notice) }

pub fn App.clear_notices(edit self) {
  @notices.clear()
  @copy_receipt = none
}

pub fn App.search(edit self, typed: Str) {
  @typed = typed
  @listed = listing(@feed, @printings, @typed, @lists_only_printed)
  @selected = 0
}

pub fn App.toggle_only_printed(edit self) {
  chosen = @selected_name()
  @lists_only_printed = not @lists_only_printed
  @listed = listing(@feed, @printings, @typed, @lists_only_printed)
  @select(chosen)
}

// Selects the chosen story if it's listed, and otherwise the first.
fn App.select(edit self, chosen: Text?) {
  @selected = @listed.find_where(position => @feed.dispatches[position].name == chosen) else 0
}

fn App.selected_name(self) -> Text? { @dispatch_at(@selected)?.name }

pub fn App.dispatch_at(self, row: Size) -> read Dispatch? { @feed.dispatches[try @listed.get(row)] }

pub fn App.open_selected(edit self) {
  dispatch = @dispatch_at(@selected) else return
  @open(Reading.new(dispatch))
}

fn App.open(edit self, take chosen: Reading) {
  if edit @earlier is some(earlier) { earlier.open(chosen) }
  @reading = chosen
}

pub fn App.open_checklist(edit self) {
  if @checklist is none {
    if edit @earlier is some(earlier) { earlier.checklist = earlier.new_checklist() }
    @checklist = checklist_of(@feed, @printings, @earlier) else Checklist.new(@feed, @printings)
    @left_open = @reading
  }

  (@reading, @typed_edition, @shows_damage) = (none, none, false)
}

pub fn App.close_checklist(edit self) {
  @checklist = none
  if edit @earlier is some(earlier) { earlier.checklist = none }
  if @left_open.take() is some(left) { @open(left) }
  @update_reading()
}

// Opens the story that's selected in the list of fixes.
pub fn App.open_fix(edit self) {
  row = @keyed_checklist()?.selected_row() else return
  dispatch = @feed.find(row.name) else return
  @open(Reading.new(dispatch))
}
