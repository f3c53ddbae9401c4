// The main page, where the coach fills the grid.
import extra/term_ui as ui
import ./app { App }
import ./board

pub fn show(edit app: App) {
  board.show(app.sheet, app.cursor)

  move_cursor(edit app)
  if ui.is_pressed(:enter, help: "pick") { app.start_pick() }
  if ui.is_pressed(:char('f'), help: "fill") { app.fill_grid() }
  if ui.is_pressed(:char('x'), help: "empty") or ui.is_pressed(:delete) { app.open_place() }
  if ui.is_pressed(:char('X'), help: "empty all") { app.clear_grid() }
  if ui.is_pressed(:char('l'), help: "leaves") { app.start_repair(:leaves) }
  if ui.is_pressed(:char('a'), help: "arrives") { app.start_repair(:arrives) }
  if ui.is_pressed(:char('t'), help: "clock") { app.ask(:clock) }
  if ui.is_pressed(:char('c'), help: "card") { app.show_card() }
  if ui.is_pressed(:char('s'), help: "squad") { app.show_squad() }
  if ui.is_pressed(:char('m'), help: "match setup") { app.start_setup() }
  if ui.is_pressed(:char('n'), help: "next week") { app.dialog = :next_week }
  if ui.is_pressed(:char('?'), help: "help") { app.dialog = :help }
}

pub fn move_cursor(edit app: App) {
  if ui.is_pressed(:up) { app.move_up() }
  if ui.is_pressed(:down) { app.move_down() }
  if ui.is_pressed(:left) { app.move_left() }
  if ui.is_pressed(:right) { app.move_right() }
}
