// One list of all that's owed, in every story and edition.
import extra/term_ui as ui
import extra/tui { Run }
import ./app { App }
import ./bookmark_file { Request, Tick }
import ./checklist { Checklist, Row }
import ./feed { Dispatch }
import ./look { run }

const scrollbar_width = 2

pub const update_delay = 20ms

pub fn show(edit state: App) -> Request? {
  edit list = state.checklist else panic("this page only opens with a checklist")
  heading(list.rows.value)
  ui.separator()
  ui.with_size((columns, height) => items(edit list, max(columns - scrollbar_width, 1), height))
  look.key_help([
    ("↑↓", "move"),
    ("Space", "tick or untick"),
    ("Enter", "open story"),
    ("Tab", if list.hides_done { "show ticked" } else { "hide ticked" }),
    ("Esc", "back"),
  ])
  if ui.is_pressed(:char(' ')) { return toggle_tick(try list.selected_row()) }
  if ui.is_pressed(:tab) { list.toggle_done() }
  if is_time_to_update(edit list) { state.update_checklist() }
  if ui.is_pressed(:enter) { state.open_fix() }
  if ui.is_pressed(:escape) { state.close_checklist() }
  none
}

// Keys wait while a file is read or saved. The list stays as it was for a moment afterward, so that
// a Space among them ticks what the editor was looking at.
fn is_time_to_update(edit list: Checklist) -> Bool {
  // A timer counts from the start of its event, so after a slow read, the first is already over.
  if list.freshness is :behind and ui.after("resume", 1ms) { list.freshness = :due }
  list.freshness is :due and ui.after("update", update_delay)
}

fn toggle_tick(row: Row) -> Request? {
  owed = try row.owed
  tick = Tick {
    serial: owed.serial,
    index: owed.change.index,
    seen: if owed.is_open() { owed.gist } else { none },
  }

  Request { name: row.name, edition: owed.edition, action: :tick(tick) }
}

fn heading(rows: [Row]) {
  open = rows.count(row => row.owed is some(owed) and owed.is_open())
  urgent = rows.count(row => row.owed is some(owed) and owed.is_open_and_urgent())
  doubtful = rows.count(row => row.owed is none)
  ui.styled_text([
    run("Fixes  ", look.title),
    run("{open.with_noun("open fix", "open fixes")}, "),
    run("{urgent.with_commas()} urgent", if urgent > 0 { look.alarm } else { tui.Style {} }),
    run(", {doubtful.with_noun("story", "stories")} that may have more"),
  ])
}

fn items(edit list: Checklist, columns: Size, height: Size) {
  // An item that's too tall scrolls between its first line and a last one that says what's left.
  room = max(height - 2, 1)
  ui.intercept_keys(event => {
    distance = match event {
      :key(:down, :plain) => 1
      :key(:up, :plain) => -1
      :key(:page_down, :plain) => room
      :key(:page_up, :plain) => -room
      else => return false
    }

    row = list.selected_row() else return false
    overflow = max(lines_of(row, list.dispatch_of(row), columns).size - 1 - room, 0)
    list.scroll(distance, overflow)
  })

  selected = ui.list("fixes", list.rows.value.size, list.selected, index => {
    row = list.rows.value[index]
    scrolled = if index == list.selected { list.scrolled } else { 0 }
    item(lines_of(row, list.dispatch_of(row), columns), scrolled, room)
  })

  list.select(selected)
}

fn item(lines: [List<Run>], scrolled: Size, room: Size) {
  body = lines[1..]
  reached = body.first_items(scrolled + room)
  ui.styled_text(lines[0], wraps: false)
  for line in reached.last_items(room) { ui.styled_text(line, wraps: false) }

  unread = body.size - reached.size
  hint = if unread > 0 { "↓ {unread.with_noun("more line", "more lines")}" } else { "" }
  ui.label(hint, style: look.caution)
}

// The list can't scroll within an item, so the text is wrapped here.
fn lines_of(row: Row, dispatch: Dispatch, columns: Size) -> List<List<Run>> {
  owed = row.owed else return tui.wrap(doubt(dispatch), columns)
  title = [run(row.name, look.title), run("  {owed.edition}  ")] + look.fix_heading(owed)
  var lines = tui.wrap(title, columns)
  lines.append(tui.wrap(look.outdated_label(dispatch, owed.change, owed.printed), columns))
  for (margin, runs) in look.fix_wordings(dispatch, owed) {
    lines.append(look.lines_beside(margin, runs, columns))
  }

  lines
}

fn doubt(dispatch: Dispatch) -> List<Run> {
  [run(dispatch.name, look.title), run("  may have more")] + look.flags(dispatch.story)
}
