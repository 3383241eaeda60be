// Chooses the screen to show.
import extra/term_ui as ui
import ./app { App }
import ./list_view

pub fn show(edit state: App) {
  ui.column(height: :fill, padding: (1, 0), () => list_view.show(edit state))
  if ui.is_pressed(:char('q'), mods: :ctrl) { ui.quit() }
}
