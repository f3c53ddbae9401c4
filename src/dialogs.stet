// The boxes that open over a page.
import extra/term_ui as ui
import ./app { App, Dialog, Question }
import ./paint
import ./sheet { Sheet }

pub fn show(edit app: App, dialog: Dialog) {
  match dialog {
    :question(question) => ask(edit app, question)
  }
}

// Every dialog says why its answer was refused, and closes at Esc.
fn framed(edit app: App, title: Str, enter_help: Str, body: fn(edit App)) {
  ui.dialog("dialog", title, width: :fixed(60), () => {
    body(edit app)
    if not app.complaint.is_empty() { ui.text(app.complaint, style: paint.problem) }
    ui.label("Enter {enter_help}  Esc close", style: paint.muted)
    if ui.is_pressed(:escape) { app.close_dialog() }
  })
}

// Returns a question's title, and the line above its input.
fn wording(sheet: Sheet, question: Question) -> (Text, Text) {
  match question {
    :new_name => ("Add a child", "Name ({sheet.squad.size} so far). Leave it blank to finish.")
    :name(child) => ("Rename {sheet.squad[child].name}", "Name")
    :carried(child) =>
      ("Earlier weeks", "Minutes that {sheet.squad[child].name} is owed, or with a minus, is ahead")
  }
}

fn ask(edit app: App, question: Question) {
  (title, prompt) = wording(app.sheet, question)
  framed(edit app, title, "accept", (edit state) => {
    ui.text(prompt)
    if ui.text_input("answer", edit state.typed) { state.answer(question) }
  })
}
