// An open story, one paragraph to an item.
import extra/term_ui as ui
import extra/tui { Run }
import ./edition { Edition }
import ./feed { Dispatch }
import ./labels
import ./look { run }
import ./paragraph { Paragraph }
import ./printing { Printing }
import ./reading { Reading, Turn, earlier_version }
import ./story { Story }

// Every page of a story begins with this.
pub fn header(reading: Reading, edition: Edition, printings: [Printing]) {
  var title = look.page_title(reading.dispatch.name, edition)
  if look.star(printings, reading.dispatch.story) is some(star) { title.push(star) }
  ui.styled_text(title)

  // The changes always lead up to the current story, whichever version was being read.
  if reading.page is :changes {
    warnings(reading.dispatch.story)
  } else {
    version_line(reading)
    warnings(reading.shown.story)
  }

  ui.separator()
}

fn version_line(reading: Reading) {
  number = reading.shown.number
  arrival = look.source(reading.dispatch, reading.dispatch.pieces[number - 1].number)
  ui.label("version {number} of {reading.dispatch.pieces.size}, after {arrival}", style: look.muted)
  if not reading.is_latest() { ui.text(earlier_version, style: look.alarm) }
}

fn warnings(story: Story) {
  for warning in story.warnings() { ui.text(warning, style: look.caution) }
}

pub fn show(edit reading: Reading) -> Turn? {
  paragraphs = reading.shown.story.paragraphs
  selected = ui.list("paragraphs", paragraphs.size, reading.selected, index => {
    item(paragraphs[index], reading)
  })

  reading.selected = selected

  look.key_help([
    ("Enter", "wordings"),
    ("←→", "version"),
    ("n", "newest"),
    ("b", "bookmark"),
    ("c", "changes"),
    ("s", "save as copy"),
    ("Esc", "back"),
    ("q", "quit"),
  ])
  if reading.selected_paragraph() is not none and ui.is_pressed(:enter) { reading.page = :wordings }
  if ui.is_pressed(:left) { return :back }
  if ui.is_pressed(:right) { return :forward }
  if ui.is_pressed(:char('n')) { return :newest }
  none
}

fn item(paragraph: Paragraph, reading: Reading) {
  runs = if reading.change_to(paragraph) is some(change) {
    text = paragraph.latest.text
    labels.of_outdated_text(reading.dispatch, change, text) + [run("\n"), run(text, look.struck)]
  } else {
    body(paragraph, reading.dispatch)
  }

  look.beside("#{paragraph.latest.address.piece}", runs)
  ui.label("")
}

// Text that isn't current is left out here. It's only shown among the wordings, under a label.
fn body(paragraph: Paragraph, dispatch: Dispatch) -> List<Run> {
  match paragraph.status {
    :withdrawn(number) => [run("[Withdrawn by {look.source(dispatch, number)}]", look.alarm)]
    :held(number) => [run("[Held: has text withdrawn by piece {number}]", look.alarm)]
    :dropped(number) => [run("[Dropped by {look.source(dispatch, number)}]", look.muted)]
    :current => {
      latest = paragraph.latest
      if paragraph.earlier.all(wording => wording.text == latest.text)
          and latest.origin is not :correction {
        return [run(latest.text)]
      }

      is_corrected = paragraph.wordings().any(wording => wording.origin is :correction)
      [
        run(latest.text),
        run(if is_corrected { " [corrected]" } else { " [reworded]" }, look.caution),
      ]
    }
  }
}
