// The state of the interface, and what the editor can do to it. There are no ports here.
import ./bookmark_file { Bookmarks, Request }
import ./checklist { Checklist, Step }
import ./edition { Edition }
import ./feed { Dispatch, Feed }
import ./pause { Pausable, Pause }
import ./plain_copy { PlainCopy }
import ./printing { Printing, review_all }
import ./reading { Reading, Turn, Version }
import ./search { Query }

pub type App {
  // The state is copied at each key, so what's large is shared.
  pub readonly feed: Frozen<Feed>,
  bookmarks: Frozen<Bookmarks>,
  // For each bookmarked story that the feed has, by its name.
  pub readonly printings: Frozen<Map<Text, List<Printing>>>,
  // The one that the editor is working on.
  pub edition: Edition,
  pub readonly typed: Text = "",
  pub readonly lists_only_printed: Bool = false,
  // The positions in the feed of the stories that match.
  pub readonly listed: List<Size>,
  pub selected: Size = 0,
  // The story that's open, if one is.
  pub reading: Pausable<Reading>? = none,
  // The list of fixes, while it's on the screen or `reading` was opened from it.
  pub readonly checklist: Pausable<Checklist>? = none,
  // Kept from a read or a save until no key is waiting. pause.stet says why.
  pause: Pause? = none,
  // The story to return to from the list of fixes.
  left_open: Reading? = none,
  // What has been typed so far, while another edition is being asked for.
  pub typed_edition: Text? = none,
  pub shows_damage: Bool = false,
  // What has happened since the last key.
  pub readonly notices: List<Text> = [],
  // What the last key saved as copy, if it did.
  pub readonly copy_receipt: Text? = none,
  // Why what's on the screen may be out of date, if it may.
  pub reload_failures: List<Text> = [],
  // True if `feed` is being kept because its file no longer has all its pieces.
  pub readonly has_lost_pieces: Bool = false,
}
  // **What's listed, and what has changed since print, is never out of date.**
  claim identical(@printings, review_all(@feed, @bookmarks))
  claim @listed == listing(@feed, @printings, @typed, @lists_only_printed)
  // **Nor is the list of fixes.**
  claim if @checklist is some(list) { list.live.is_made_from(@feed, @printings) }
  // Throughout a pause, and only then, the keys have their own list to act on.
  claim if @checklist is some(list) { (list.before is none) == (@pause is none) }
  // **A piece that has been read is never forgotten.**
  claim every method { @feed.keeps(old @feed) }

pub fn App.new(take feed: Feed, take bookmarks: Bookmarks, edition: Edition) -> App {
  printings = review_all(feed, bookmarks)
  listed = listing(feed, printings, "", only_printed: false)
  App { feed: Frozen.of(feed), bookmarks: Frozen.of(bookmarks), printings, edition, listed }
}

fn listing(
  feed: Feed,
  printings: Map<Text, List<Printing>>,
  typed: Str,
  only_printed: Bool,
) -> List<Size> {
  // **The stories that are listed are those that the search finds.**
  claim every position in result { position < feed.dispatches.size }
  claim every position, dispatch in feed.dispatches {
    result.has(position)
      == (Query.new(typed).finds(dispatch.name, dispatch.story)
        and (not only_printed or printings.has(dispatch.name)))
  }

  query = Query.new(typed)
  var listed = List<Size>()
  for position, dispatch in feed.dispatches {
    if only_printed and not printings.has(dispatch.name) { continue }
    if dispatch.matches(query) { listed.push(position) }
  }

  listed
}

// Keeps the editor's search, selection and open story.
pub fn App.set_feed(edit self, take feed: Feed) {
  // **A file that changes never hides a notice.**
  claim every notice in old @notices { @notices.has(notice) }

  // **A feed is followed if it has lost no piece,** and otherwise there's a warning.
  claim @has_lost_pieces == not (old feed).keeps(old @feed)
  claim identical(@feed.value, if @has_lost_pieces { old @feed.value } else { old feed })

  // What's lost may be a withdrawal.
  @has_lost_pieces = feed.lacks_piece_of(@feed)
  if @has_lost_pieces { return }

  @refresh(Frozen.of(feed), @bookmarks)
  @update_reading()
}

pub fn App.set_bookmarks(edit self, take bookmarks: Bookmarks) {
  claim @notices == old @notices

  @refresh(@feed, Frozen.of(bookmarks))
}

// Begins a pause, unless one is under way, and works out afresh all that comes from the files.
fn App.refresh(edit self, take feed: Frozen<Feed>, take bookmarks: Frozen<Bookmarks>) {
  proved require feed.keeps(@feed)
  claim identical(@feed.value, old feed.value)

  if @pause is none { @begin_pause() }
  chosen = @selected_name()
  @printings = review_all(feed, bookmarks)
  (@feed, @bookmarks) = (feed, bookmarks)
  if edit @checklist is some(list) { list.show(Checklist.new(@feed, @printings)) }
  @listed = listing(@feed, @printings, @typed, @lists_only_printed)
  @select(chosen)
}

fn App.begin_pause(edit self) {
  @pause = Pause { feed: @feed, bookmarks: @bookmarks }
  if edit @reading is some(open) { open.pause() }
  if edit @checklist is some(list) { list.pause() }
}

// The notice warns an editor who is about to bookmark a version that they haven't read.
fn App.update_reading(edit self) {
  claim every notice in old @notices { @notices.has(notice) }

  edit open = (@reading else return).live
  dispatch = @feed.find(open.dispatch.name) else {
    @notices.push_unique("{open.dispatch.name} is no longer in the feed.")
    @reading = none
    return
  }

  if dispatch.pieces != open.dispatch.pieces { @notices.push_unique("A new version has arrived.") }
  open.update(dispatch)
}

pub fn App.is_paused(self) -> Bool { @pause is not none }

// Call this once the keys that were typed during a pause have all been handled.
pub fn App.resume(edit self) {
  @pause = none
  if edit @reading is some(open) { open.resume() }
  if edit @checklist is some(list) { list.resume() }
}

// Returns the version of the open story that the next key was meant for, or none if the whole story
// came with the pause.
pub fn App.keyed_version(self) -> Frozen<Version>? {
  open = try @reading
  if @is_paused() { open.before?.shown } else { open.live.shown }
}

pub fn App.turn(edit self, turn: Turn) {
  if edit @reading is some(open) { open.act(keyed => keyed.turn(turn)) }
}

pub fn App.steer(edit self, step: Step) {
  if edit @checklist is some(list) { list.act(keyed => keyed.apply(step)) }
}

// Call this once the editor's request has been saved, with what the file then has.
pub fn App.confirm_saved(edit self, take bookmarks: Bookmarks, request: Request) {
  @set_bookmarks(bookmarks)
  edit pause = @pause else panic("a save begins a pause")
  pause.take_in(request, @bookmarks)
  if edit @checklist is some(list) {
    list.act(keyed => pause.update_checklist(request, edit keyed))
  }

  edit open = (@reading else return).live
  open.page = if @bookmarks.get(open.dispatch.name, @edition) is none { :text } else { :changes }
}

// Call this once the copy is in the file.
pub fn App.confirm_copied(edit self, made: PlainCopy, file: Str) {
  @copy_receipt = "Saved {made.paragraphs.size.with_noun("paragraph", "paragraphs")} to {file}"
  if made.left_out > 0 { @notify(plain_copy.left_out_warning(made.left_out)) }
  if @reading?.live.shown.number != made.version {
    @notify("The copy is of version {made.version}, from before this one arrived.")
  }
}

pub fn App.editions_in_use(self) -> List<Edition> {
  var editions = Set.of([@edition])
  for _, entries in @bookmarks.stories { editions.extend(entries.keys()) }
  editions.keys().sorted()
}

pub fn App.notify(edit self, notice: Str) { @notices.push_unique(notice) }

pub fn App.clear_notices(edit self) {
  @notices.clear()
  @copy_receipt = none
}

pub fn App.search(edit self, typed: Str) {
  @typed = typed
  @listed = listing(@feed, @printings, @typed, @lists_only_printed)
  @selected = 0
}

pub fn App.toggle_only_printed(edit self) {
  chosen = @selected_name()
  @lists_only_printed = not @lists_only_printed
  @listed = listing(@feed, @printings, @typed, @lists_only_printed)
  @select(chosen)
}

// Selects the chosen story if it's listed, and otherwise the first.
fn App.select(edit self, chosen: Text?) {
  @selected = @listed.find_where(position => @feed.dispatches[position].name == chosen) else 0
}

fn App.selected_name(self) -> Text? { @dispatch_at(@selected)?.name }

pub fn App.dispatch_at(self, row: Size) -> read Dispatch? { @feed.dispatches[try @listed.get(row)] }

pub fn App.open_selected(edit self) {
  dispatch = @dispatch_at(@selected) else return
  @open(Reading.new(dispatch))
}

fn App.open(edit self, take chosen: Reading) {
  before = @pause?.reading(chosen)
  @reading = Pausable.new(chosen, before)
}

pub fn App.open_checklist(edit self) {
  if @checklist is none {
    var live = Checklist.new(@feed, @printings)
    before = @pause?.checklist()
    if before is some(keyed) { live.follow(keyed) }
    @checklist = Pausable.new(live, before)
    @left_open = @reading?.live
  }

  (@reading, @typed_edition, @shows_damage) = (none, none, false)
}

pub fn App.close_checklist(edit self) {
  @checklist = none
  if @left_open.take() is some(left) { @open(left) }
  @update_reading()
}

// Opens the story that's selected in the list of fixes.
pub fn App.open_fix(edit self) {
  row = @checklist?.keyed().selected_row() else return
  dispatch = @feed.find(row.name) else return
  @open(Reading.new(dispatch))
}
