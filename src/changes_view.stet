// What has changed in a story since the version that was bookmarked.
import extra/term_ui as ui
import ./edition { Edition }
import ./feed { Dispatch }
import ./fix_layout
import ./look { run }
import ./paragraph { Wording }
import ./printing { Printing }
import ./story { Story }

pub fn show(found: Printing?, edition: Edition, dispatch: Dispatch) {
  printing = found else {
    ui.text(
      "This story has no bookmark in {edition}. Go back, find the version that went to print with ← and →, and press b."
    )
    ui.spacer()
    return look.key_help([("Esc", "back"), ("q", "quit")])
  }

  (fixes, additions) = (printing.fixes, printing.additions)
  ui.text(
    summary(printing, dispatch.story),
    style: if fixes.any(owed => owed.is_open()) { look.alarm } else { look.title },
  )
  if not dispatch.story.is_complete() {
    ui.text("The story is incomplete, so there may be more.", style: look.caution)
  }

  if dispatch.story.says_check() {
    ui.text("The story says CHECK, so there may be more.", style: look.caution)
  }

  ui.label("")
  ui.scroll_list("changes", fixes.size + additions.size, index => {
    if index < fixes.size {
      fix_layout.show(fixes[index], dispatch)
    } else {
      addition_item(additions[index - fixes.size], dispatch)
    }

    ui.label("")
  })

  look.key_help([("↑↓", "scroll"), ("x", "remove bookmark"), ("Esc", "back"), ("q", "quit")])
}

fn summary(printing: Printing, story: Story) -> Text {
  printed = "Version {printing.version} went to print."
  if printing.fixes.is_empty() {
    return if story.says_check() {
      "{printed} No change has been found."
    } else {
      "{printed} All of it still stands."
    }
  }

  "{printed} {printing.fixes.size.with_noun("paragraph has", "paragraphs have")} changed since."
}

fn addition_item(wording: Wording, dispatch: Dispatch) {
  ui.text("Not in print, from {look.source(dispatch, wording.address.piece)}", style: look.muted)
  look.beside("new", [run(wording.text)])
}
