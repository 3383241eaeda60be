// Styles and phrases that the screens share.
import diff
import time
import extra/term_ui as ui
import extra/tui { Run, Style }
import ./edition { Edition }
import ./feed { Dispatch }
import ./piece { Number }
import ./printing { Printing }
import ./story { Story }

pub const title = Style { color: :cyan, bold: true }
pub const muted = Style { dim: true }
pub const caution = Style { color: :yellow, bold: true }
pub const alarm = Style { color: :red, bold: true }
pub const settled = Style { color: :green }
pub const struck = Style { color: :red, strike: true }
pub const added = Style { color: :green, underline: true }

// Lines longer than this are hard to read.
const text_width = 90

const margin_width = 7

pub fn run(text: Str, style: Style = Style {}) -> Run { Run { text, style } }

// Returns the hours and minutes in UTC.
pub fn clock(moment: Moment?) -> Text {
  day_time = time.time_of_day(moment else return "--:--")
  "{day_time.hour.zero_pad(2)}:{day_time.minute.zero_pad(2)}"
}

// Returns a phrase such as "piece 5 at 07:10: Wrong town".
pub fn source(dispatch: Dispatch, number: Number) -> Text {
  note = dispatch.note(number)
  var phrase = "piece {number}"
  if note.time is not none { phrase.add(" at {clock(note.time)}") }
  if not note.reason.is_empty() { phrase.add(": {note.reason}") }
  phrase
}

// Returns the warnings that follow a story's name in a list.
pub fn flags(story: Story) -> List<Run> {
  var runs = List<Run>()
  if story.says_check() { runs.push(run("  CHECK", caution)) }
  if story.incompleteness() is some(warning) { runs.push(run("  {warning}", caution)) }
  runs
}

// Returns `after`, with the words that differ from `before` marked.
pub fn with_new_words(before: Str, after: Str) -> List<Run> {
  one_side(diff.words(before, after), :added, added)
}

// Returns `before`, with the words that differ from `after` marked.
pub fn with_lost_words(before: Str, after: Str) -> List<Run> {
  one_side(diff.words(before, after), :removed, struck)
}

fn one_side(parts: [diff.Segment], side: diff.ChangeKind, style: Style) -> List<Run> {
  parts
    .filter(part => part.kind == side or part.kind is :same)
    .map(part => run(part.text, if part.kind == side { style } else { Style {} }))
}

// Shows a paragraph with a label in its margin.
pub fn beside(label: Str, take runs: List<Run>) {
  ui.row(gap: 1, () => {
    ui.label(label, style: muted, align: :right, width: :fixed(margin_width))
    ui.column(width: :fill, () => ui.styled_text(runs, width: :at_most(text_width)))
  })
}

// Returns the lines that `beside` would draw.
pub fn lines_beside(label: Str, runs: [Run], columns: Size) -> List<List<Run>> {
  var lines = tui.wrap(runs, (columns - margin_width - 1).clamp(1, text_width))
  for index, edit line in lines {
    margin = if index == 0 { label } else { "" }
    line.insert(0, run("{margin.pad_start(margin_width)} ", muted))
  }

  lines
}

pub fn page_title(name: Str, edition: Edition) -> List<Run> {
  [run(name, title), run("  edition {edition}  ")]
}

// Returns none if no edition has printed the story.
pub fn star(printings: [Printing], story: Story) -> Run? {
  if printings.is_empty() { return none }
  versions = printings.map(each => "{each.edition} version {each.version}")
  printed = "★ {versions.join(", ")}"
  to_fix = printing.count_to_fix(printings)
  if to_fix > 0 { return run("{printed}, {to_fix} to fix", alarm) }
  run(printed, if story.says_check() { caution } else { settled })
}

// Shows each key and what it does. `ui.key_help` would leave out the widgets' own keys.
pub fn key_help(keys: [(Str, Str)]) {
  ui.styled_text(keys.flat_map(((key, does)) => [
    run(key, Style { bold: true }),
    run(" {does}  ", muted),
  ]))
}
