// Shows what a repair would do, before the coach accepts it.
import extra/term_ui as ui
import ./app { App, Preview }
import ./board
import ./card
import ./grid_page
import ./paint

pub fn show(edit app: App, preview: Preview) {
  repair = preview.repair
  name = app.sheet.squad[repair.child].name
  way = repair.scope.description(app.sheet.setup)
  ui.text(
    "Preview: {name} {repair.event.name} at minute {repair.minute}; {way}",
    style: paint.accent,
  )
  board.show(preview.revised, app.cursor, was: app.sheet.lineups)
  if repair.minute > 0 { ui.text(changes_now(preview), style: paint.heading) }

  grid_page.move_cursor(edit app)
  if ui.is_pressed(:enter, help: "accept") { app.accept() }
  if ui.is_pressed(:char('r'), help: "revise another way") { app.try_next_scope() }
  if ui.is_pressed(:escape, help: "cancel") { app.show_grid() }
}

// What the coach has to call out straight away.
fn changes_now(preview: Preview) -> Text {
  sheet = preview.revised
  now = card.changes(sheet).filter(change => change.minute == preview.repair.minute)
  if now.is_empty() { return "No change on the field right now." }
  short_names = sheet.short_names()
  calls = now.map(change => {
    position = card.spelled(sheet.setup.positions[change.place])
    "{position} {card.instruction(sheet, short_names, change)}"
  })

  "Right now: " + calls.join("; ")
}
