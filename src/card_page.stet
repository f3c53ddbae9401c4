// Shows the pocket card.
import extra/term_ui as ui
import extra/tui { Style }
import ./app { App }
import ./card
import ./paint

pub fn show(edit app: App) {
  text = card.text(app.sheet)
  lines = text.lines()
  ui.scroll_list("card", lines.size, row => {
    ui.text(lines[row], style: Style { bold: not lines[row].starts_with(" ") })
  })

  ui.label(
    "Up and Down scroll. To print this, use card.txt in the team's folder.",
    style: paint.muted,
  )
  if ui.is_pressed(:escape, help: "grid") { app.show_grid() }
}
