// The labels that say what has become of a paragraph or a text, such as "WITHDRAWN by piece 5".
import extra/tui { Run }
import ./bookmark { Change }
import ./feed { Dispatch }
import ./fix
import ./hold { Label }
import ./look { alarm, caution, run, source }
import ./paragraph { Status }

// Returns a line for each correction and each heir's withdrawal, and then one for whatever else has
// become of the paragraph.
pub fn of_change(dispatch: Dispatch, change: Change) -> List<Run> {
  var lines = change.corrections()
    .map(wording => run("CORRECTED by {source(dispatch, wording.address.piece)}", caution))
  for number in change.withdrawals() { lines.push(spell_out(dispatch, :withdrawn(number))) }

  match change.fate {
    :revised(_) => if change.revisions.last() is some(last) and last.origin is :replacement {
      lines.push(run("REWORDED by {source(dispatch, last.address.piece)}", caution))
    }
    :restored => lines.push(run("The printed wording is back.", caution))
    :ended(status) => lines.extend(of_status(dispatch, status))
    :moved => {}
    :gone => lines.push(run("NO LONGER IN THE STORY", alarm))
  }

  lines.flat_map(line => [run("\n"), line])[1..]
}

// A current paragraph needs none.
pub fn of_status(dispatch: Dispatch, status: Status) -> List<Run> {
  match status {
    :current => []
    :dropped(number) => [run("DROPPED by {source(dispatch, number)}", caution)]
    :withdrawn(number) => [spell_out(dispatch, :withdrawn(number))]
    :held(number) => [spell_out(dispatch, :held(number))]
  }
}

// Returns the labels that go above a text which no longer stands.
pub fn of_outdated_text(dispatch: Dispatch, change: Change, text: Str) -> List<Run> {
  var runs = of_change(dispatch, change)
  if fix.old_wording_label(change.fate, text, dispatch.story) is some(label) {
    runs.extend([run("\nOld wording ", alarm), spell_out(dispatch, label)])
  }

  runs
}

// Returns the label that this text needs wherever it's shown, if all or part of it is withdrawn.
pub fn of_text(dispatch: Dispatch, text: Str) -> Run? {
  spell_out(dispatch, try dispatch.story.withdrawn.label_for(text))
}

pub fn spell_out(dispatch: Dispatch, label: Label) -> Run {
  match label {
    :withdrawn(number) => run("WITHDRAWN by {source(dispatch, number)}", alarm)
    :held(number) => run("HELD: has text WITHDRAWN by {source(dispatch, number)}", alarm)
  }
}
