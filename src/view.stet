// The frame around the pages, and the keys that work on all of them.
import extra/term_ui as ui
import ./app { App }
import ./card_page
import ./dialogs
import ./grid_page
import ./paint
import ./preview_page
import ./sheet { Sheet }
import ./squad_page

// This runs again after every key, so the state is only changed inside a handler.
pub fn show(edit app: App) {
  // A complaint lasts until the next key.
  ui.intercept_keys(_ => {
    app.complaint.clear()
    false
  })

  ui.column(padding: (1, 0), () => {
    ui.label(title(app.sheet), style: paint.title)
    match app.page {
      :grid => grid_page.show(edit app)
      :squad => squad_page.show(edit app)
      :card => card_page.show(edit app)
      :preview(preview) => preview_page.show(edit app, preview)
    }

    if app.page is not :preview(_) and ui.is_pressed(:char('u'), help: "undo") { app.undo() }
    if ui.is_pressed(:char('q'), help: "quit") { ui.quit() }
    if app.dialog is none {
      if not app.complaint.is_empty() { ui.text(app.complaint, style: paint.problem) }
      ui.key_help()
    }
  })

  if app.dialog is some(dialog) { dialogs.show(edit app, dialog) }
}

fn title(sheet: Sheet) -> Text {
  turns = if sheet.setup.turns > 1 { " · {sheet.setup.turns} turns each" } else { "" }
  clock = if sheet.played > 0 { " · played to minute {sheet.played}" } else { "" }
  "Fair playing time · {sheet.setup.periods} × {sheet.setup.period_minutes} min{turns}{clock}"
}
