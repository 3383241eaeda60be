// wire FEED
//
// Shows a newswire's stories as they now stand.
import cli
import io
import screen_io { ScreenIo }
import terminal
import extra/term_ui as ui
import ./app { App }
import ./feed { Feed }
import ./view

// Shows the stories in FEED as they now stand.
data Options { feed: cli.File }

Options is cli.Cli { feed as "FEED" }

// How long the program has to finish after a signal such as SIGTERM.
const time_to_stop = 5s

fn run_on_screen(edit state: App) -> ui.Ending {
  // The mouse is left to the terminal, so that an editor can select and copy text.
  options = ui.Options { uses_mouse: false, uses_alt: false }
  (ending, received) = terminal.full_screen(time_to_stop, screen => with ScreenIo = screen.io() {
    ui.run(edit state, options, (edit draft, edit provider) => with ui.View = edit provider {
      view.show(edit draft)
    })
  })

  // If a signal stopped the program, it exits by that signal once main has returned.
  if received is some(signal) { Signals.exit_with_signal(signal) }
  ending
}

fn main() -> u8 {
  options = cli.read<Options>("wire") catch e { return cli.report(e) }
  contents = io.read(options.feed.path()) catch e {
    return io.report(1, "wire: can't read the feed: {e}")
  }

  var state = App.new(Feed.read(contents))
  ending = run_on_screen(edit state) catch e {
    return io.report(1, "wire: can't use the terminal: {e}")
  }

  match ending {
    :quit => 0
    :interrupted => 130  // as a shell reports Ctrl-C
  }
}
