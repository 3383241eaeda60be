// wire FEED [--bookmarks FILE] [--copy FILE] [--edition NAME]
//
// Shows a newswire's stories as they now stand.
import cli
import io
import screen_io { ScreenIo }
import terminal
import extra/term_ui as ui
import ./app { App }
import ./bookmark_file { Request }
import ./copy_file
import ./edition { Edition }
import ./feed { Feed }
import ./follow { Follower }
import ./keyboard { Backlog, Keyboard, Waiting }
import ./plain_copy { PlainCopy }
import ./reading { Version }
import ./view

// Shows the stories in FEED as they now stand.
data Options {
  feed: cli.File,
  bookmarks: cli.File?,  // where to keep bookmarks, if not in bookmarks.json
  copy_file: cli.File?,  // where to save a story's copy, if not in copy.txt
  edition: Text?,        // the edition to work on, if not MAIN
}

Options is cli.Cli {
  feed as "FEED",
  bookmarks as "--bookmarks FILE",
  copy_file as "--copy FILE",
  edition as "--edition NAME"
}

// How long the program has to finish after a signal such as SIGTERM.
const time_to_stop = 5s

const follow_interval = 1s

// How long keys have to themselves between two reads, if those are slow.
const time_for_keys = 500ms

data Paths { feed: Path, bookmarks: Path, copy_file: Path }

type State { app: App, feed: Follower, bookmarks: Follower, interval: Duration = follow_interval }

type Failure { message: LogLine }

// There's one way to write each file, and one way to tell the editor that it's saved.
claim never uses files except [files.read, bookmark_file.save, copy_file.save]
claim never uses App.confirm_saved except [save]
claim never uses App.confirm_copied except [save_copy]

fn load(paths: Paths, first_edition: Edition) -> State {
  (feed_follower, contents) = (Follower.new(paths.feed), io.read(paths.feed)) catch e {
    fail Failure { message: "can't read the feed: {e}" }
  }

  (bookmarks_follower, bookmarks) = (
    Follower.new(paths.bookmarks),
    bookmark_file.load(paths.bookmarks),
  ) catch e {
    fail Failure { message: "can't read the bookmarks: {e}" }
  }

  State {
    app: App.new(Feed.read(contents), bookmarks, first_edition),
    feed: feed_follower,
    bookmarks: bookmarks_follower,
  }
}

fn reload(edit state: State, paths: Paths) {
  state.app.reload_failures.clear()
  state.bookmarks.check(
    paths.bookmarks,
    () => state.app.set_bookmarks(bookmark_file.load(paths.bookmarks)),
  ) catch e {
    state.app.reload_failures.push("Can't read the bookmarks: {e}")
  }

  state.feed.check(paths.feed, () => state.app.set_feed(Feed.read(io.read(paths.feed)))) catch e {
    state.app.reload_failures.push("MAY BE OUT OF DATE. Can't read the feed: {e}")
  }
}

fn save(edit state: State, paths: Paths, request: Request) {
  // **A bookmark or a tick is only confirmed once it has been saved.**
  claim before App.confirm_saved(_, confirmed, _) {
    last bookmark_file.save returned saved and identical(saved, confirmed)
  }

  // An urgent fix may have arrived since the feed was last read.
  if request.action is not :tick(_) { reload(edit state, paths) }
  saved = bookmark_file.save(paths.bookmarks, request, state.app.feed) catch e {
    state.app.notify("NOT SAVED: {e}")
    return
  }

  state.app.confirm_saved(saved, request)
}

fn save_copy(edit state: State, paths: Paths, shown: Version) {
  // **Copy is only confirmed once it has been saved.**
  claim before App.confirm_copied(_, confirmed, _) {
    any copy_file.save(_, made, _, _) returned _ { made == confirmed }
  }

  // A withdrawal may have arrived since the feed was last read.
  reload(edit state, paths)
  open = state.app.reading?.live else return state.app.notify("NOT SAVED: There's nothing to save.")
  made = PlainCopy.new(shown, open.dispatch)
  saved = copy_file.save(paths.copy_file, made, paths.feed, paths.bookmarks) catch e {
    state.app.notify("NOT SAVED: {e}")
    return
  }

  state.app.confirm_copied(made, paths.copy_file.display())
  if saved is :unsynced {
    state.app.notify("The disk failed, so it may not survive a power cut.")
  }
}

// Draws one frame, saves what its key asked for, and reads the files again if it's time to. A read
// or a save begins a pause, which ends here too. pause.stet has the whole course of one.
fn show(edit state: State, paths: Paths) {
  if Backlog.take_lull() { state.app.resume() }
  match view.show(edit state.app) {
    some(:bookmarks(request)) => save(edit state, paths, request)
    some(:plain_copy(shown)) => save_copy(edit state, paths, shown)
    none => {}
  }

  // A timer's next beat can't be put off, so each interval has its own timer.
  if ui.every("follow {state.interval}", state.interval) {
    start = Clock.monotonic()
    reload(edit state, paths)
    state.interval = max(follow_interval, Clock.monotonic() - start + time_for_keys)
  }

  is_paused = state.app.is_paused()
  keys_may_be_slow = state.app.checklist is not none or state.app.copy_receipt is not none
  Backlog.set_needs(paces: keys_may_be_slow, wants_lull: is_paused)

  // This brings the next event forward, so that the feed from before the pause is soon freed.
  if is_paused { _ = ui.every("resume", 1ms) }
}

fn run_on_screen(edit state: State, paths: Paths) -> ui.Ending {
  // The mouse is left to the terminal, so that an editor can select and copy text.
  options = ui.Options { uses_mouse: false, uses_alt: false }
  (ending, received) = terminal.full_screen(time_to_stop, screen => {
    with Backlog = Waiting {}, ScreenIo = screen.io(), ScreenIo = Keyboard {} {
      ui.run(edit state, options, (edit draft, edit provider) => with ui.View = edit provider {
        show(edit draft, paths)
      })
    }
  })

  // If a signal stopped the program, it exits by that signal once main has returned.
  if received is some(signal) { Signals.exit_with_signal(signal) }
  ending
}

fn main() -> u8 {
  options = cli.read<Options>("wire") catch e { return cli.report(e) }
  first_edition = edition.parse(options.edition else edition.main_edition)
    else return cli.report(cli.invalid("wire", "can't use that --edition. {edition.naming_rule}"))

  bookmarks: Path = if options.bookmarks is some(file) { file.path() } else { "bookmarks.json" }
  copy_path: Path = if options.copy_file is some(file) { file.path() } else { "copy.txt" }
  paths = Paths { feed: options.feed.path(), bookmarks, copy_file: copy_path }
  var state = load(paths, first_edition) catch failure {
    return io.report(1, "wire: {failure.message}")
  }

  ending = run_on_screen(edit state, paths) catch e {
    return io.report(1, "wire: can't use the terminal: {e}")
  }

  match ending {
    :quit => 0
    :interrupted => 130  // as a shell reports Ctrl-C
  }
}
