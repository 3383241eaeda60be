// One paragraph's wordings, the newest first.
import extra/term_ui as ui
import ./bookmark { Fate }
import ./look { run }
import ./paragraph { Origin, Paragraph }
import ./reading { Reading }

table describe(origin: Origin) -> Str {
  :addition    => "First sent"
  :replacement => "Replacement"
  :correction  => "Correction"
}

pub fn show(reading: Reading) {
  paragraph = reading.selected_paragraph() else panic("this page only opens on a paragraph")
  ui.scroll("wordings", () => history(paragraph, reading))
  look.key_help([("↑↓", "scroll"), ("Esc", "back"), ("q", "quit")])
}

fn history(paragraph: Paragraph, reading: Reading) {
  change = reading.change_to(paragraph)
  fate: Fate? = match paragraph.status {
    :current => change?.fate
    :dropped(number) => :dropped(number)
    :withdrawn(number) => :withdrawn(number)
    :held(number) => :held(number)
  }

  if fate is some(ending) {
    label = look.fate_label(reading.dispatch, ending, change)
    ui.styled_text(label + [run("\n")])
  }

  wordings = paragraph.wordings()
  for index, wording in reverse wordings {
    // The current story knows of withdrawals that came after this version, or named a twin.
    is_withdrawn =
      fate is some(:withdrawn(_)) or reading.dispatch.story.withdrawn.texts.has(wording.text)
    withheld = if is_withdrawn {
      run("WITHDRAWN", look.alarm)
    } else {
      look.withheld_label(reading.dispatch, wording.text)
    }

    label = if withheld is some(warning) {
      warning
    } else if fate is none and index == wordings.size - 1 {
      run("CURRENT", look.title)
    } else {
      run("EARLIER", look.caution)
    }

    source = look.source(reading.dispatch, wording.address.piece)
    ui.styled_text([label, run("  {describe(wording.origin)}, {source}", look.muted)])
    ui.styled_text(
      if withheld is not none {
        [run(wording.text, look.struck)]
      } else if index > 0 {
        look.with_new_words(wordings[index - 1].text, wording.text)
      } else {
        [run(wording.text)]
      }
    )
    ui.label("")
  }
}
