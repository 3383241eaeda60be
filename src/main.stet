// wire FEED [--bookmarks FILE]
//
// Shows a newswire's stories as they now stand.
import cli
import io
import screen_io { ScreenIo }
import terminal
import extra/term_ui as ui
import ./app { App }
import ./bookmark_file
import ./feed { Feed }
import ./view

// Shows the stories in FEED as they now stand.
data Options {
  feed: cli.File,
  bookmarks: cli.File?,  // where to keep bookmarks, if not in bookmarks.json
}

Options is cli.Cli { feed as "FEED", bookmarks as "--bookmarks FILE" }

// How long the program has to finish after a signal such as SIGTERM.
const time_to_stop = 5s

fn save(edit state: App, path: Path, request: view.Request) {
  saved = bookmark_file.save(path, request.name, request.mark) catch e {
    state.notice = "NOT SAVED: {e}"
    return
  }

  state.confirm_saved(saved)
}

fn run_on_screen(edit state: App, bookmarks_path: Path) -> ui.Ending {
  // The mouse is left to the terminal, so that an editor can select and copy text.
  options = ui.Options { uses_mouse: false, uses_alt: false }
  (ending, received) = terminal.full_screen(time_to_stop, screen => with ScreenIo = screen.io() {
    ui.run(edit state, options, (edit draft, edit provider) => with ui.View = edit provider {
      if view.show(edit draft) is some(request) { save(edit draft, bookmarks_path, request) }
    })
  })

  // If a signal stopped the program, it exits by that signal once main has returned.
  if received is some(signal) { Signals.exit_with_signal(signal) }
  ending
}

fn main() -> u8 {
  options = cli.read<Options>("wire") catch e { return cli.report(e) }
  contents = io.read(options.feed.path()) catch e {
    return io.report(1, "wire: can't read the feed: {e}")
  }

  bookmarks_path: Path = if options.bookmarks is some(file) {
    file.path()
  } else {
    "bookmarks.json"
  }

  bookmarks = bookmark_file.load(bookmarks_path) catch e {
    return io.report(1, "wire: can't read the bookmarks: {e}")
  }

  var state = App.new(Feed.read(contents), bookmarks)
  ending = run_on_screen(edit state, bookmarks_path) catch e {
    return io.report(1, "wire: can't use the terminal: {e}")
  }

  match ending {
    :quit => 0
    :interrupted => 130  // as a shell reports Ctrl-C
  }
}
