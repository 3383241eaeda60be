// Chooses the screen to show.
import extra/term_ui as ui
import ./app { App }
import ./list_view
import ./story_view
import ./wordings_view

pub fn show(edit state: App) {
  ui.column(height: :fill, padding: (1, 0), () => {
    if state.reading is none { list_view.show(edit state) } else { open_story(edit state) }
  })

  if ui.is_pressed(:char('q'), mods: :ctrl) { ui.quit() }
}

fn open_story(edit state: App) {
  edit reading = state.reading else return
  story_view.header(reading)
  match reading.page {
    :text => story_view.show(edit reading)
    :wordings => wordings_view.show(reading)
  }

  if ui.is_pressed(:char('q')) { ui.quit() }
  if ui.is_pressed(:escape) {
    if reading.page is :text { state.reading = none } else { reading.page = :text }
  }
}
