// One list of all that's owed, in every story and edition.
import extra/term_ui as ui
import extra/tui { Run }
import ./app { App }
import ./bookmark_file { Request, Tick }
import ./checklist { Checklist, Row, Step }
import ./feed { Dispatch }
import ./fix_layout
import ./gist { Gist }
import ./look { run }

const scrollbar_width = 2

pub fn show(edit state: App) -> Request? {
  open = state.checklist else panic("this page only opens with a checklist")
  (list, keyed) = (open.live, open.keyed())
  heading(list.rows.value)
  ui.separator()
  var step: Step? = none
  ui.with_size((columns, height) => {
    step = items(list, keyed, max(columns - scrollbar_width, 1), height)
  })

  look.key_help([
    ("↑↓", "move"),
    ("Space", "tick or untick"),
    ("Enter", "open story"),
    ("Tab", if list.hides_done { "show ticked" } else { "hide ticked" }),
    ("Esc", "back"),
  ])
  if ui.is_pressed(:char(' ')) { return toggle_tick(try keyed.selected_row()) }
  if ui.is_pressed(:tab) { step = :toggle_done }
  if step is some(taken) { state.steer(taken) }
  if ui.is_pressed(:enter) { state.open_fix() }
  if ui.is_pressed(:escape) { state.close_checklist() }
  none
}

fn toggle_tick(row: Row) -> Request? {
  owed = try row.owed
  tick = Tick {
    serial: owed.serial,
    index: owed.change.index,
    seen: if owed.is_open() { Gist.new(owed) } else { none },
  }

  Request { name: row.name, edition: owed.edition, action: :tick(tick) }
}

fn heading(rows: [Row]) {
  open = rows.count(row => row.owed is some(owed) and owed.is_open())
  urgent = rows.count(row => row.owed is some(owed) and owed.is_open_and_urgent())
  doubtful = rows.count(row => row.owed is none)
  ui.styled_text([
    run("Fixes  ", look.title),
    run("{open.with_noun("open fix", "open fixes")}, "),
    run("{urgent.with_commas()} urgent", if urgent > 0 { look.alarm } else { tui.Style {} }),
    run(", {doubtful.with_noun("story", "stories")} that may have more"),
  ])
}

// Draws `list`, and returns what a key does to `keyed`, which may have other rows.
fn items(list: Checklist, keyed: Checklist, columns: Size, height: Size) -> Step? {
  // An item that's too tall scrolls between its first line and a last one that says what's left.
  room = max(height - 2, 1)

  // A page key moves by the rows in view, or to the end if that's all of them.
  (first, end) = ui.visible_items("fixes")
  in_view = if end - first == list.rows.value.size { keyed.rows.value.size } else { end - first }
  page = max(in_view - 1, 1)
  var step: Step? = none
  ui.intercept_keys(event => {
    :key(key, :plain) = event else return false
    step = match key {
      :down => scrolling(keyed, 1, columns, room) else :select(keyed.selected + 1)
      :up => scrolling(keyed, -1, columns, room) else :select(keyed.selected - 1)
      :page_down => scrolling(keyed, room, columns, room) else :select(keyed.selected + page)
      :page_up => scrolling(keyed, -room, columns, room) else :select(keyed.selected - page)
      :home => :select(0)
      :end => :select(keyed.rows.value.size - 1)
      else => none
    }

    step is not none
  })

  _ = ui.list("fixes", list.rows.value.size, list.selected, index => {
    row = list.rows.value[index]
    scrolled = if index == list.selected { list.scrolled } else { 0 }
    item(lines_of(row, list.dispatch_of(row), columns), scrolled, room)
  })

  step
}

// Returns none if the selected row can't scroll that way.
fn scrolling(list: Checklist, distance: Int, columns: Size, room: Size) -> Step? {
  row = try list.selected_row()
  overflow = max(lines_of(row, list.dispatch_of(row), columns).size - 1 - room, 0)
  :scroll_to(try list.scrolled_by(distance, overflow))
}

fn item(lines: [List<Run>], scrolled: Size, room: Size) {
  body = lines[1..]
  reached = body.first_items(scrolled + room)
  ui.styled_text(lines[0], wraps: false)
  for line in reached.last_items(room) { ui.styled_text(line, wraps: false) }

  unread = body.size - reached.size
  hint = if unread > 0 { "↓ {unread.with_noun("more line", "more lines")}" } else { "" }
  ui.label(hint, style: look.caution)
}

// The list can't scroll within an item, so the text is wrapped here.
fn lines_of(row: Row, dispatch: Dispatch, columns: Size) -> List<List<Run>> {
  owed = row.owed else return tui.wrap(doubt(dispatch), columns)
  fix_layout.lines_of(owed, dispatch, columns)
}

fn doubt(dispatch: Dispatch) -> List<Run> {
  [run(dispatch.name, look.title), run("  may have more")] + look.flags(dispatch.story)
}
