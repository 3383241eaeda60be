// Asks which edition to work on.
import extra/term_ui as ui
import ./app { App }
import ./edition
import ./look

pub fn show(edit state: App) {
  in_use = state.editions_in_use()
  edit typed = state.typed_edition else panic("this page only opens with a name to type")
  var is_entered = false
  ui.styled_text(look.page_title("Wire", state.edition))
  ui.row(() => {
    ui.label("Change to edition: ")
    is_entered = ui.text_input("edition", edit typed)
  })

  ui.separator()
  ui.scroll("editions", takes_focus: false, children: () => {
    ui.text("In use: {in_use.join(", ")}")
  })

  look.key_help([("Enter", "change"), ("Esc", "cancel")])
  if is_entered {
    state.edition = edition.parse(typed) else return state.notify(edition.naming_rule)
  }

  if is_entered or ui.is_pressed(:escape) { state.typed_edition = none }
}
