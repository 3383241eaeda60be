// Styles and phrases that the screens share.
import time
import extra/term_ui as ui
import extra/tui { Run, Style }
import ./gaps
import ./story { Story }

pub const title = Style { color: :cyan, bold: true }
pub const muted = Style { dim: true }
pub const caution = Style { color: :yellow, bold: true }
pub const alarm = Style { color: :red, bold: true }

pub fn run(text: Str, style: Style = Style {}) -> Run { Run { text, style } }

// Returns the hours and minutes in UTC.
pub fn clock(moment: Moment?) -> Text {
  day_time = time.time_of_day(moment else return "--:--")
  "{day_time.hour.zero_pad(2)}:{day_time.minute.zero_pad(2)}"
}

// Returns what makes the story incomplete, if anything does.
pub fn incompleteness(story: Story) -> Text? {
  if story.is_complete() { return none }
  var faults = List<Text>()
  if not story.missing.is_empty() { faults.push("missing piece {gaps.describe(story.missing)}") }
  if not story.disputed.is_empty() {
    faults.push("conflicting copies of piece {numbers(story.disputed)}")
  }

  "INCOMPLETE: {faults.join("; ")}"
}

pub fn numbers(list: [Int]) -> Text { list.map(number => "{number}").join(", ") }

// Shows each key and what it does. `ui.key_help` would leave out the widgets' own keys.
pub fn key_help(keys: [(Str, Str)]) {
  ui.styled_text(keys.flat_map(((key, does)) => [
    run(key, Style { bold: true }),
    run(" {does}  ", muted),
  ]))
}
