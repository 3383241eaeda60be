// The file that keeps the bookmarks and their ticks. Several editors may share one.
import io
import json { Json }
import ./bookmark { Bookmark }
import ./edition { Edition, main_edition }
import ./feed { Feed }
import ./fix { Fix }
import ./gist { Gist }
import ./printing { Printing }

// Each story has one bookmark at most in each edition. A story with none isn't listed.
pub data Bookmarks { stories: Map<Text, Map<Edition, Entry>> = Map(), last_serial: Int = 0 }

// `serial` tells a bookmark from any that had its place before, even for the same version. Each
// tick is under its paragraph's position in the bookmark.
pub data Entry { mark: Bookmark, serial: Int = 0, ticks: Map<Size, Gist> = Map() }

pub Bookmarks is Json {
  is_saved = true
  version = 2

  fn upgrade(take old: BookmarksV1) -> Bookmarks {
    var stories = Map<Text, Map<Edition, Entry>>()
    for name, mark in old.stories {
      stories[name] = Map.of_pairs([(main_edition, Entry { mark })])
    }

    Bookmarks { stories }
  }
}

// The layout from before there were editions.
data BookmarksV1 { stories: Map<Text, Bookmark> = Map() }

pub BookmarksV1 is Json

// What an editor wants done to one edition's bookmark for one story.
pub data Request { name: Text, edition: Edition, action: Action }

pub type Action = set(Bookmark) | remove | tick(Tick)

// Marks a fix as done, as it was `seen`, or with none, opens it again.
pub data Tick { serial: Int, index: Size, seen: Gist? }

pub type Refusal = urgent_fix | bookmark_changed | out_of_serials

pub Refusal is Shown {
  fn text(self) -> LogLine {
    match self {
      :urgent_fix => "An urgent fix is open. Tick it off, or choose another edition."
      :bookmark_changed => "That fix's bookmark has been replaced or removed."
      :out_of_serials => "The bookmark file is damaged: its last_serial is too large."
    }
  }
}

pub fn Bookmarks.get(self, name: Str, edition: Edition) -> read Entry? {
  (try @stories.get(name)).get(edition)
}

pub fn Bookmarks.apply(edit self, request: Request, feed: Feed) {
  spec before = (old self).get(request.name, request.edition)

  // **Work on one bookmark never alters another, or another's ticks.**
  claim every story: Text {
    every other: Edition {
      (story == request.name and other == request.edition)
        or @get(story, other) == (old self).get(story, other)
    }
  }

  // **No request costs a bookmark that has an open urgent fix.**
  claim if has_urgent_fix(before, request, feed) {
    @get(request.name, request.edition)?.mark == before?.mark
  }

  // **Nothing else is refused,** but a tick for a bookmark that has gone, or a new bookmark in a
  // file whose count is damaged.
  claim fails == match request.action {
    :set(mark) => before?.mark != mark
      and (has_urgent_fix(before, request, feed) or old @last_serial == Int.max_value())
    :remove => has_urgent_fix(before, request, feed)
    :tick(tick) => before?.serial != tick.serial
  }

  claim if fails { identical(self, old self) }

  // **A new bookmark has no ticks,** and the same one again changes nothing.
  claim if succeeds and request.action is :set(mark) {
    if before?.mark == mark {
      identical(self, old self)
    } else {
      @get(request.name, request.edition) is some(entry)
        and entry.mark == mark
        and entry.ticks.is_empty()
    }
  }

  claim if succeeds and request.action is :remove { @get(request.name, request.edition) is none }
  claim if succeeds and request.action is :tick(tick) {
    before is some(was)
      and @get(request.name, request.edition) is some(entry)
      and entry.differs_by(tick, was)
  }

  (name, edition) = (request.name, request.edition)
  match request.action {
    :set(mark) => {
      if @get(name, edition)?.mark == mark { return }
      if has_urgent_fix(@get(name, edition), request, feed) { fail Refusal.urgent_fix }
      @last_serial = @last_serial.checked_add(1) else fail Refusal.out_of_serials
      @set(name, edition, Entry { mark, serial: @last_serial })
    }
    :remove => {
      if has_urgent_fix(@get(name, edition), request, feed) { fail Refusal.urgent_fix }
      @set(name, edition, none)
    }
    :tick(tick) => {
      var entry: Entry = @get(name, edition) else fail Refusal.bookmark_changed
      entry.record(tick)
      @set(name, edition, entry)
    }
  }
}

// True if the bookmark that's found for a request has an urgent fix that's still open.
fn has_urgent_fix(found: Entry?, request: Request, feed: Feed) -> Bool {
  claim result
    == (found is some(entry)
      and feed.find(request.name) is some(dispatch)
      and any change in entry.mark.changes(dispatch.story) {
        Fix.new(request.edition, entry, change, dispatch.story).is_open_and_urgent()
      })

  entry = found else return false
  dispatch = feed.find(request.name) else return false
  Printing.new(request.edition, entry, dispatch.story).fixes.any(owed => owed.is_open_and_urgent())
}

// True if this is `was`, with just that one tick made or taken off.
spec fn Entry.differs_by(self, tick: Tick, was: Entry) -> Bool {
  @mark == was.mark and @serial == was.serial and every index: Size {
    @ticks.get(index) == if index == tick.index { tick.seen } else { was.ticks.get(index) }
  }
}

fn Entry.record(edit self, tick: Tick) {
  if @serial != tick.serial { fail Refusal.bookmark_changed }
  if tick.seen is some(gist) {
    @ticks[tick.index] = gist
  } else {
    _ = @ticks.swap_remove(tick.index)
  }
}

// Sets one bookmark, or with none, removes it.
pub fn Bookmarks.set(edit self, name: Str, edition: Edition, entry: Entry?) {
  claim @get(name, edition) == entry

  // **The other stories and editions keep theirs.**
  claim every story: Text {
    every other: Edition {
      (story == name and other == edition) or @get(story, other) == (old self).get(story, other)
    }
  }

  edit entries = @stories.get_or_insert(name, Map())
  if entry is some(kept) { entries[edition] = kept } else { _ = entries.swap_remove(edition) }
  if entries.is_empty() { _ = @stories.swap_remove(name) }
}

// The screen is frozen while a save waits for another editor's.
const longest_wait = 5s

pub fn load(path: Path) -> Bookmarks {
  contents = io.read(path) catch io.Error { reason: :missing, .. } { return Bookmarks {} }
  json.decode_saved<Bookmarks>(contents)
}

// Carries out the request, and returns all that the file then has. It's judged by what the file
// has during this editor's turn, which may be newer than the screen. A file that can't be
// understood is left alone.
pub fn save(path: Path, request: Request, feed: Feed) -> Bookmarks {
  claim if succeeds { io.update returned _ }

  var saved = Bookmarks {}
  io.update(path, wait: longest_wait, f: contents => {
    saved = if contents is some(bytes) { json.decode_saved<Bookmarks>(bytes) } else { Bookmarks {} }
    saved.apply(request, feed)
    json.encode(saved).into_bytes()
  })

  saved
}
