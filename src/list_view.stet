// The first screen: a search box, and the stories that match it.
import extra/term_ui as ui
import extra/tui { Run, Style, StyledRange }
import ./app { App }
import ./feed { Dispatch }
import ./look { run }
import ./printing { Printing }
import ./search { Query }

const matched = Style { color: :yellow, bold: true, underline: true }

// This puts an excerpt under its story's name, past the time.
const indent = "       "

pub fn show(edit state: App) {
  title(state)
  search_box(edit state)
  ui.separator()
  stories(edit state)
  other_list = if state.lists_only_printed { "all stories" } else { "printed only" }
  look.key_help([
    ("↑↓", "move"),
    ("Enter", "open"),
    ("Tab", other_list),
    ("Esc", "clear"),
    ("Ctrl-T", "fixes"),
    ("Ctrl-N", "edition"),
    ("Ctrl-Q", "quit"),
  ])
  if ui.is_pressed(:escape) { state.search("") }
  if ui.is_pressed(:tab) { state.toggle_only_printed() }
}

fn title(state: App) {
  total = state.feed.dispatches.size.with_noun("story", "stories")
  var runs = look.page_title("Wire", state.edition)
  runs.push(run("{state.listed.size.with_commas()} of {total}", look.muted))
  if state.lists_only_printed { runs.push(run(", printed only")) }
  outdated = state.printings.value.count((_, found) => printing.count_to_fix(found) > 0)
  if outdated > 0 {
    runs.push(run("  {outdated.with_noun("printed story", "printed stories")} to fix", look.alarm))
  }

  ui.styled_text(runs)
}

fn search_box(edit state: App) {
  var typed = copy state.typed, is_entered = false
  ui.row(() => {
    ui.label("Search: ")
    is_entered = ui.text_input("search", edit typed, placeholder: "type to narrow the stories")
  })

  if typed != state.typed { state.search(typed) }
  if is_entered { state.open_selected() }
}

fn stories(edit state: App) {
  if state.listed.is_empty() {
    ui.text(
      if state.feed.dispatches.is_empty() {
        "The feed has no stories."
      } else {
        "No story matches."
      }
    )
    return ui.spacer()
  }

  query = Query.new(state.typed)
  state.selected = ui.list(
    "stories",
    state.listed.size,
    state.selected,
    takes_focus: false,
    row => {
      dispatch = state.dispatch_at(row) else panic("the list only draws its own rows")
      ui.styled_text(heading(dispatch, state.printings.get(dispatch.name) else [], query))
      ui.styled_text([run(indent)] + excerpt(dispatch, query), wraps: false)
    },
  )
}

fn heading(dispatch: Dispatch, printings: [Printing], query: Query) -> List<Run> {
  var runs = [run("{look.clock(dispatch.last_sent)}  ", look.muted)]
    + highlighted(dispatch.name, query, Style { bold: true })
  if look.star(printings, dispatch.story) is some(star) { runs.extend([run("  "), star]) }
  runs + look.flags(dispatch.story)
}

fn excerpt(dispatch: Dispatch, query: Query) -> List<Run> {
  part = query.excerpt(dispatch.story) else {
    is_withdrawn = dispatch.story.paragraphs.any(each => each.status is :withdrawn(_) | :held(_))
    return [run(if is_withdrawn { "[Withdrawn]" } else { "[No text]" }, look.alarm)]
  }

  ellipsis = if part.start > 0 { "…" } else { "" }
  highlighted("{ellipsis}{part.paragraph[part.start..]}", query, Style {})
}

fn highlighted(text: Str, query: Query, style: Style) -> List<Run> {
  marks =
    query.spans(text).map(span => StyledRange { start: span.start, end: span.end, style: matched })
  tui.styled_runs(text, [StyledRange { start: 0, end: text.size, style }] + marks)
}
