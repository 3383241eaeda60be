// One paragraph's wordings, the newest first.
import extra/term_ui as ui
import extra/tui { Style }
import ./feed { Dispatch }
import ./look { run }
import ./paragraph { Origin, Paragraph }
import ./reading { Reading }

table describe(origin: Origin) -> Str {
  :addition    => "First sent"
  :replacement => "Replacement"
  :correction  => "Correction"
}

pub fn show(reading: Reading) {
  paragraph = reading.selected_paragraph() else panic("this page only opens on a paragraph")
  ui.scroll("wordings", () => history(paragraph, reading.dispatch))
  look.key_help([("↑↓", "scroll"), ("Esc", "back"), ("q", "quit")])
}

fn history(paragraph: Paragraph, dispatch: Dispatch) {
  match paragraph.status {
    :current => {}
    :dropped(number) => ui.text("Dropped by {look.source(dispatch, number)}\n", style: look.caution)
    :withdrawn(number) =>
      ui.text("Withdrawn by {look.source(dispatch, number)}\n", style: look.alarm)
  }

  wordings = paragraph.wordings()
  for index, wording in reverse wordings {
    (label, style) = standing(paragraph, is_latest: index == wordings.size - 1)
    source = look.source(dispatch, wording.address.piece)
    ui.styled_text([run(label, style), run("  {describe(wording.origin)}, {source}", look.muted)])
    ui.styled_text(
      if paragraph.status is :withdrawn(_) {
        [run(wording.text, look.struck)]
      } else if index > 0 {
        look.with_new_words(wordings[index - 1].text, wording.text)
      } else {
        [run(wording.text)]
      }
    )
    ui.label("")
  }
}

fn standing(paragraph: Paragraph, is_latest: Bool) -> (Str, Style) {
  match paragraph.status {
    :withdrawn(_) => ("WITHDRAWN", look.alarm)
    :current if is_latest => ("CURRENT", look.title)
    :current | :dropped(_) => ("EARLIER", look.caution)
  }
}
