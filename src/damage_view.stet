// The lines of the feed that couldn't be read. Any of them may have been a withdrawal, so every
// screen warns about them.
import extra/term_ui as ui
import ./feed { DamagedLine }
import ./look { run }

pub fn warning(damaged: [DamagedLine]) {
  if damaged.is_empty() { return }
  count = damaged.size.with_noun("line", "lines")
  ui.text("{count} of the feed couldn't be read. Ctrl-R says why.", style: look.caution)
}

pub fn show(damaged: [DamagedLine]) {
  ui.label("Lines that couldn't be read", style: look.title)
  ui.separator()
  ui.scroll_list("damaged", damaged.size, index => {
    line = damaged[index]
    ui.styled_text([run("Line {line.line_number}  ", look.caution), run(line.reason)])
  })

  look.key_help([("↑↓", "scroll"), ("Esc", "back")])
}
