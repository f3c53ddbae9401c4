// What the screen shows, and what each key does.
import extra/term_ui as ui
import extra/tui { Style }
import ./app { App }
import ./grid
import ./sheet { Sheet }

// This runs again after every key, so the state is only changed inside a handler.
pub fn show(edit app: App) {
  ui.column(padding: (1, 0), () => {
    ui.label(title(app.sheet), style: Style { color: :green, bold: true })
    ui.canvas((edit frame) => grid.draw(edit frame, app.sheet, app.cursor))
    ui.key_help()
  })

  if ui.is_pressed(:up) { app.move_up() }
  if ui.is_pressed(:down) { app.move_down() }
  if ui.is_pressed(:left) { app.move_left() }
  if ui.is_pressed(:right) { app.move_right() }
  if ui.is_pressed(:char('q'), help: "quit") { ui.quit() }
}

fn title(sheet: Sheet) -> Text {
  "Fair playing time · {sheet.setup.periods} × {sheet.setup.period_minutes} min"
}
