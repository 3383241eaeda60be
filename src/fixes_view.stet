// One list of all that's owed, in every story and edition.
import extra/term_ui as ui
import extra/tui { Run }
import ./app { App }
import ./bookmark_file { Request, Tick }
import ./checklist { Row }
import ./feed { Dispatch }
import ./look { run }

pub fn show(edit state: App) -> Request? {
  edit list = state.checklist else panic("this page only opens with a checklist")
  heading(list.rows.value)
  ui.separator()
  selected = ui.list("fixes", list.rows.value.size, list.selected, index => {
    row = list.rows.value[index]
    item(row, list.dispatch_of(row))
    ui.label("")
  })

  list.selected = selected
  look.key_help([
    ("↑↓", "move"),
    ("Space", "tick or untick"),
    ("Enter", "open story"),
    ("Tab", if list.hides_done { "show ticked" } else { "hide ticked" }),
    ("Esc", "back"),
  ])
  if ui.is_pressed(:char(' ')) { return toggle_tick(try list.selected_row()) }
  if ui.is_pressed(:tab) { list.toggle_done() }
  if ui.is_pressed(:enter) { state.open_fix() }
  if ui.is_pressed(:escape) { state.close_checklist() }
  none
}

fn toggle_tick(row: Row) -> Request? {
  owed = try row.owed
  tick = Tick {
    serial: owed.serial,
    index: owed.change.index,
    seen: if owed.is_open() { owed.gist } else { none },
  }

  Request { name: row.name, edition: owed.edition, action: :tick(tick) }
}

fn heading(rows: [Row]) {
  open = rows.count(row => row.owed is some(owed) and owed.is_open())
  urgent = rows.count(row => row.owed is some(owed) and owed.is_open() and owed.is_urgent())
  doubtful = rows.count(row => row.owed is none)
  ui.styled_text([
    run("Fixes  ", look.title),
    run("{open.with_noun("open fix", "open fixes")}, "),
    run("{urgent.with_commas()} urgent", if urgent > 0 { look.alarm } else { tui.Style {} }),
    run(", {doubtful.with_noun("story", "stories")} that may have more"),
  ])
}

fn item(row: Row, dispatch: Dispatch) {
  owed = row.owed else return ui.styled_text(doubt(dispatch))
  ui.styled_text([run(row.name, look.title), run("  {owed.edition}  ")] + look.fix_heading(owed))
  ui.styled_text(look.outdated_label(dispatch, owed.change, owed.printed))
  for (margin, runs) in look.fix_wordings(dispatch, owed) { look.beside(margin, runs) }
}

fn doubt(dispatch: Dispatch) -> List<Run> {
  [run(dispatch.name, look.title), run("  may have more")] + look.flags(dispatch.story)
}
