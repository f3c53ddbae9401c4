// The list of children, where the coach enters their names and what they bring from earlier weeks.
import extra/term_ui as ui
import ./app { App }
import ./paint
import ./sheet { Player }

pub fn show(edit app: App) {
  columns = [
    ui.TableColumn { title: "Child", width: :fixed(max(paint.widest(app.sheet.names()), 5) + 2) },
    ui.TableColumn { title: "Keeps goal", width: :fixed(12) },
    ui.TableColumn { title: "Earlier weeks" },
  ]
  squad = app.sheet.squad
  app.child = ui.table_list("squad", columns, squad.size, app.child, (child, column) => {
    ui.label(cell(squad[child], column))
  })

  if ui.is_pressed(:char('a'), help: "add") { app.ask(:new_name) }
  if not app.sheet.squad.is_empty() {
    if ui.is_pressed(:char('r'), help: "rename") { app.ask(:name(app.child)) }
    if ui.is_pressed(:char('g'), help: "keeps goal") { app.toggle_keeps_goal() }
    if ui.is_pressed(:char('o'), help: "owed") { app.ask(:carried(app.child)) }
    if ui.is_pressed(:char('d'), help: "delete") { app.remove_player() }
  }

  if ui.is_pressed(:escape, help: "grid") { app.show_grid() }
}

fn cell(player: Player, column: Size) -> Text {
  match column {
    0 => player.name
    1 => if player.keeps_goal { "yes" } else { "no" }
    else => describe_carried(player.carried)
  }
}

fn describe_carried(seconds: Int) -> Text {
  minutes = paint.whole_minutes(seconds)
  if minutes > 0 {
    "owed {minutes} min"
  } else if minutes < 0 {
    "{-minutes} min ahead"
  } else {
    "even"
  }
}
