// Chooses the screen to show.
import extra/term_ui as ui
import ./app { App }
import ./bookmark { Bookmark }
import ./bookmark_file { Request }
import ./changes_view
import ./damage_view
import ./edition_view
import ./fixes_view
import ./list_view
import ./look
import ./reading { Version }
import ./story_view
import ./wordings_view

const lost_pieces_warning = """
  The feed has lost pieces, so nothing new is being shown.
  Starting again will read it as it is.
  """

// What the editor has asked to have saved.
pub type Save = bookmarks(Request) | plain_copy(Frozen<Version>)

pub fn show(edit state: App) -> Save? {
  // A notice lasts until the next key.
  ui.intercept_keys(_ => {
    state.clear_notices()
    false
  })

  var save: Save? = none
  ui.column(height: :fill, padding: (1, 0), () => {
    if state.typed_edition is not none {
      edition_view.show(edit state)
    } else if state.shows_damage {
      damage_view.show(state.feed.damaged)
      if ui.is_pressed(:escape) { state.shows_damage = false }
    } else if state.reading is not none {
      save = open_story(edit state)
    } else if state.checklist is not none {
      if fixes_view.show(edit state) is some(request) { save = :bookmarks(request) }
    } else {
      list_view.show(edit state)
    }

    if state.typed_edition is not none or not state.shows_damage {
      damage_view.warning(state.feed.damaged)
    }

    if state.has_lost_pieces { ui.text(lost_pieces_warning, style: look.alarm) }
    for failure in state.reload_failures { ui.text(failure, style: look.alarm) }
    if state.copy_receipt is some(receipt) { ui.text(receipt, style: look.settled) }
    for notice in state.notices { ui.text(notice, style: look.alarm) }
  })

  handle_shortcuts(edit state)
  save
}

// These work on every screen.
fn handle_shortcuts(edit state: App) {
  if ui.is_pressed(:char('t'), mods: :ctrl) { state.open_checklist() }
  if ui.is_pressed(:char('n'), mods: :ctrl) { state.typed_edition = "" }
  if ui.is_pressed(:char('r'), mods: :ctrl) {
    (state.shows_damage, state.typed_edition) = (true, none)
  }

  if ui.is_pressed(:char('q'), mods: :ctrl) { ui.quit() }
}

fn open_story(edit state: App) -> Save? {
  edit reading = (try state.reading).live
  name = reading.dispatch.name
  edition = state.edition
  printings = state.printings.get(name) else []
  story_view.header(reading, edition, printings)
  match reading.page {
    :text => {
      if story_view.show(edit reading) is some(turn) {
        state.turn(turn)
        return none
      }

      if ui.is_pressed(:char('c')) { reading.page = :changes }
      if ui.is_pressed(:char('s')) { return :plain_copy(try version_to_save(edit state)) }
      if ui.is_pressed(:char('b')) {
        seen = try version_to_save(edit state)
        mark = Bookmark.new(seen.story, seen.number)
        return :bookmarks(Request { name, edition, action: :set(mark) })
      }
    }
    :wordings => wordings_view.show(reading)
    :changes => {
      mine = printings.first_where(each => each.edition == edition)
      changes_view.show(mine, edition, reading.dispatch)
      if mine is not none and ui.is_pressed(:char('x')) {
        return :bookmarks(Request { name, edition, action: :remove })
      }
    }
  }

  if ui.is_pressed(:char('q')) { ui.quit() }
  if ui.is_pressed(:escape) {
    if reading.page is :text { state.reading = none } else { reading.page = :text }
  }

  none
}

// Tells the editor if there's none.
fn version_to_save(edit state: App) -> Frozen<Version>? {
  seen = state.keyed_version()
  if seen is none {
    state.notify("NOT SAVED: This story arrived while the screen was paused.")
  }

  seen
}
