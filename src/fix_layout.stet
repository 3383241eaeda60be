// How a fix looks, among a story's changes and in the list of fixes. Both have a heading, its
// labels, the printed text and then what's offered in its place.
import extra/term_ui as ui
import extra/tui { Run }
import ./feed { Dispatch }
import ./fix { Fix }
import ./labels
import ./look { run }

// Draws it among its story's changes, where the labels begin beside the heading.
pub fn show(owed: Fix, dispatch: Dispatch) {
  ui.styled_text(heading(owed) + label(owed, dispatch))
  for (margin, runs) in texts(owed, dispatch) { look.beside(margin, runs) }
}

// Returns its lines for the list of fixes, where the heading has the story and the edition too.
pub fn lines_of(owed: Fix, dispatch: Dispatch, columns: Size) -> List<List<Run>> {
  title = [run(dispatch.name, look.title), run("  {owed.edition}  ")] + heading(owed)
  var lines = tui.wrap(title, columns)
  lines.append(tui.wrap(label(owed, dispatch), columns))
  for (margin, runs) in texts(owed, dispatch) {
    lines.append(look.lines_beside(margin, runs, columns))
  }

  lines
}

fn heading(owed: Fix) -> List<Run> {
  number = run("Paragraph {owed.change.index + 1}  ")
  match owed.progress {
    :open => [number]
    :done => [number, run("DONE  ", look.settled)]
    :changed_again => [number, run("CHANGED AGAIN  ", look.alarm)]
  }
}

fn label(owed: Fix, dispatch: Dispatch) -> List<Run> {
  labels.of_outdated_text(dispatch, owed.change, owed.printed)
}

// Returns the texts that go below the labels, each with the word for its margin.
fn texts(owed: Fix, dispatch: Dispatch) -> List<(Text, List<Run>)> {
  printed = owed.printed
  now = owed.offers.filter(each => each.is_current).map(each => each.text).join(" ")
  was: List<Run> = if now.is_empty() {
    [run(printed, look.struck)]
  } else {
    look.with_lost_words(printed, now)
  }

  var shown: List<(Text, List<Run>)> = [("printed", was)]
  for offer in owed.offers {
    if offer.label is some(needed) { shown.push(("", [labels.spell_out(dispatch, needed)])) }
    margin = if offer.is_current { "now" } else { "became" }
    shown.push((margin, look.with_new_words(printed, offer.text)))
  }

  shown
}
