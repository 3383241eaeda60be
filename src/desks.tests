// An editor's desk for tests, which runs the view with no terminal and no files.
import extra/term_ui as ui
import extra/tui { Frame }
import ./app { App }
import ./bookmark_file { Bookmarks, Request }
import ./feed { Feed }
import ./helpers { add, arrest, demo_feed, feed_of, fire, six_hurt }
import ./piece { Piece }
import ./plain_copy { PlainCopy }
import ./view

pub const down = "\x1b[B"
pub const up = "\x1b[A"
pub const left = "\x1b[D"
pub const right = "\x1b[C"
pub const escape = "\x1b"
pub const ctrl_n = "\x0e"
pub const ctrl_r = "\x12"
pub const ctrl_t = "\x14"

// What generated tests press. Each draws on all of these, or names the ones that it's about.
pub table Key | bytes: Str {
  space       | " "
  up          | up
  down        | down
  home        | "\x1b[H"
  end         | "\x1b[F"
  page_up     | "\x1b[5~"
  page_down   | "\x1b[6~"
  tab         | "\t"
  enter       | "\r"
  escape      | escape
  fixes       | ctrl_t
  left        | left
  right       | right
  bookmark    | "b"
  changes     | "c"
  remove      | "x"
  newest      | "n"
  save_copy   | "s"
  damage      | ctrl_r
  edition     | ctrl_n
  search      | "night"
}

// The keys that move or tick in the list of fixes.
pub const list_keys: List<Key> = [:space, :up, :down, :home, :end, :page_up, :page_down]

// Returns the bytes of the key that a generated number picks. A type with a `where` wouldn't do,
// since a long list of its keys is seldom drawn.
pub fn pick_key(keys: [Key], pick: u8) -> Str { keys[Int(pick) % keys.size].bytes }

// `contents` and `saved` stand in for the feed's file and the bookmarks'.
pub data Desk {
  state: App,
  session: ui.Session,
  contents: List<u8>,
  saved: Bookmarks = Bookmarks {},
}

pub fn Desk.new(contents: [u8] = demo_feed, size: (Int, Int) = (100, 30)) -> Desk {
  state = App.new(Feed.read(contents), Bookmarks {}, "MAIN")
  Desk { state, session: ui.Session.new(size), contents }
}

pub fn Desk.render(edit self) -> Frame {
  @session.render((edit provider) => with ui.View = edit provider {
    if view.show(edit @state) is some(:bookmarks(request)) {
      save(edit @state, edit @saved, request)
    }
  })
}

fn save(edit state: App, edit saved: Bookmarks, request: Request) {
  saved.apply(request, state.feed) catch refusal { return state.notify("NOT SAVED: {refusal}") }
  state.confirm_saved(saved, request)
}

// Returns the text on the screen after these keys.
pub fn Desk.press(edit self, keys: Str) -> Text {
  @session.send_keys(keys, uses_alt: false)
  frame = @render()
  @state.resume()
  frame.text()
}

// Returns a desk whose feed has one story.
pub fn desk_with(pieces: [Piece]) -> Desk { Desk.new(feed_of("QUAY", pieces), size: (80, 30)) }

// Returns a desk that has printed that story's flash, and is showing the fixes.
pub fn printed_desk(paragraphs: [Text] = [fire, six_hurt, arrest]) -> Desk {
  var desk = Desk.new(feed_of("QUAY", [add(1, paragraphs)]), size: (80, 24))
  _ = desk.press("\rb{escape}{ctrl_t}")
  desk
}

// Adds lines to the feed, and reads it again. The next keys are those that waited on that read.
pub fn Desk.append(edit self, lines: [u8]) {
  @contents.extend(lines)
  @state.set_feed(Feed.read(@contents))
}

// Returns the screen once these pieces of that story have arrived too, and no key is waiting.
pub fn Desk.receive(edit self, pieces: [Piece]) -> Text {
  @append(feed_of("QUAY", pieces))
  @press("")
}

// Returns what `s` would save.
pub fn Desk.plain_copy(self) -> PlainCopy {
  open = @state.reading?.live else panic("no story is open")
  PlainCopy.new(open.shown, open.dispatch)
}

pub fn Desk.has_green_star(edit self) -> Bool {
  runs = @render().runs().flat_map(row => row)
  star = runs.first_where(run => run.text.contains("★")) else panic("there's no star")
  star.style.color == :green
}

// Lets a test try one bookmark after another, whatever each leaves to fix.
pub fn Desk.forget_bookmarks(edit self) {
  @saved = Bookmarks {}
  @state.set_bookmarks(@saved)
}

// Returns the first line of what's selected.
pub fn Desk.selection(edit self) -> Text { ui.highlighted_text(@render()).cut('\n').0.trim() }

// Returns the first line of each item, going down from the top.
pub fn Desk.items(edit self) -> List<Text> {
  var items = List<Text>()
  _ = @press(Key.home.bytes)
  while items.last() != @selection() {
    items.push(@selection())
    _ = @press(down)
  }

  _ = @press(Key.home.bytes)
  items
}

pub fn screen_after(keys: Str) -> Text {
  var desk = Desk.new()
  desk.press(keys)
}

pub fn Desk.open_text(self) -> List<Text> {
  open = @state.reading?.live else panic("no story is open")
  open.shown.story.current().map(wording => wording.text)
}

pub fn Desk.finds(edit self, typed: Str) -> Bool {
  @press(escape.repeat(3) + typed).contains("1 of 1 story")
}

// Returns the line of the list that has the story's name.
pub fn Desk.row(edit self) -> Text {
  screen = @press(escape.repeat(3))
  screen.lines().first_where(row => row.contains("QUAY")) else panic("the story isn't listed")
}
