// One paragraph's wordings, the newest first.
import extra/term_ui as ui
import ./labels
import ./look { run }
import ./paragraph { Origin, Paragraph }
import ./reading { Reading }

table describe(origin: Origin) -> Str {
  :addition    => "First sent"
  :replacement => "Replacement"
  :correction  => "Correction"
}

pub fn show(reading: Reading) {
  paragraph = reading.selected_paragraph() else panic("this page only opens on a paragraph")
  ui.scroll("wordings", () => history(paragraph, reading))
  look.key_help([("↑↓", "scroll"), ("Esc", "back"), ("q", "quit")])
}

fn history(paragraph: Paragraph, reading: Reading) {
  // Only a paragraph that's current in the version that's shown can have changed since.
  change = reading.change_to(paragraph)
  heading = if change is some(found) {
    labels.of_change(reading.dispatch, found)
  } else {
    labels.of_status(reading.dispatch, paragraph.status)
  }

  stands = paragraph.status is :current and change is none
  if not stands { ui.styled_text(heading + [run("\n")]) }

  was_withdrawn = paragraph.status is :withdrawn(_) or change?.fate is some(:ended(:withdrawn(_)))
  wordings = paragraph.wordings()
  for index, wording in reverse wordings {
    // The current story knows of withdrawals that came after this version, or named a twin.
    is_withdrawn = was_withdrawn or reading.dispatch.story.withdrawn.texts.has(wording.text)
    withheld = if is_withdrawn {
      run("WITHDRAWN", look.alarm)
    } else {
      labels.of_text(reading.dispatch, wording.text)
    }

    label = if withheld is some(warning) {
      warning
    } else if stands and index == wordings.size - 1 {
      run("CURRENT", look.title)
    } else {
      run("EARLIER", look.caution)
    }

    source = look.source(reading.dispatch, wording.address.piece)
    ui.styled_text([label, run("  {describe(wording.origin)}, {source}", look.muted)])
    ui.styled_text(
      if withheld is not none {
        [run(wording.text, look.struck)]
      } else if index > 0 {
        look.with_new_words(wordings[index - 1].text, wording.text)
      } else {
        [run(wording.text)]
      }
    )
    ui.label("")
  }
}
