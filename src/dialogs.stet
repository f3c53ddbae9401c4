// The boxes that open over a page.
import extra/term_ui as ui
import ./app { App, Dialog, Question, SetupForm }
import ./attendance { Event }
import ./board
import ./lineup { Child }
import ./paint
import ./setup { Setup }
import ./sheet { Sheet }
import ./tally

pub fn show(edit app: App, dialog: Dialog) {
  match dialog {
    :question(question) => ask(edit app, question)
    :is_in_match(name) => ask_if_in_match(edit app, name)
    :pick => pick(edit app)
    :repair(event) => ask_who_and_when(edit app, event)
    :setup(form) => ask_setup(edit app, form)
    :shorten(form, proposed) => confirm_shorter_match(edit app, form, proposed)
    :next_week => confirm_next_week(edit app)
    :help => help(edit app)
  }
}

const usual_width = 60

// Every dialog says why its answer was refused, and closes at Esc. One that `needs` more than the
// usual width gets it, as far as the window has room.
fn framed(edit app: App, title: Str, key_help: Str, needs: Size = 0, body: fn(edit App)) {
  ui.dialog("dialog", title, width: :fixed(max(needs, usual_width)), () => {
    body(edit app)
    if not app.complaint.is_empty() { ui.text(app.complaint, style: paint.problem) }
    ui.label("{key_help}  Esc close", style: paint.muted)
    if ui.is_pressed(:escape) { app.close_dialog() }
  })
}

// Returns a question's title, and the line above its input.
fn wording(sheet: Sheet, question: Question) -> (Text, Text) {
  match question {
    :new_name => ("Add a child", "Name ({sheet.squad.size} so far). Leave it blank to finish.")
    :name(child) => ("Rename {sheet.squad[child].name}", "Name")
    :carried(child) =>
      ("Earlier weeks", "Minutes that {sheet.squad[child].name} is owed, or with a minus, is ahead")
    :clock =>
      ("Match clock", "Minutes played so far (now {sheet.played}). The grid is locked up to there.")
  }
}

fn ask(edit app: App, question: Question) {
  (title, prompt) = wording(app.sheet, question)
  framed(edit app, title, "Enter accept", (edit state) => {
    ui.text(prompt)
    if ui.text_input("answer", edit state.typed) { state.answer(question) }
  })
}

fn ask_if_in_match(edit app: App, name: Str) {
  framed(edit app, "Add a child", "y yes  n no", (edit state) => {
    ui.text("Is {name} in this match?")
    ui.text("If not, they're added as away, and nobody's figures change.")
    if ui.is_pressed(:char('y')) { state.add_player(name, true) }
    if ui.is_pressed(:char('n')) { state.add_player(name, false) }
  })
}

fn pick(edit app: App) {
  column = app.column()
  title = "{app.sheet.setup.positions[app.cursor.place]}, minutes {column.from}-{column.to}"
  candidates = app.candidates()
  needs = paint.widest(app.sheet.names()) + pick_margins
  framed(edit app, title, "Enter pick", needs, (edit state) => {
    state.choice = ui.table_list(
      "candidates",
      pick_columns,
      candidates.size,
      state.choice,
      height: :at_most(candidates.size + 1),
      (row, field) => ui.label(
        pick_cell(state, candidates[row], field),
        align: pick_columns[field].align,
      ),
    )
    if ui.is_pressed(:enter) { state.pick() }
  })
}

const pick_columns = [
  ui.TableColumn { title: "Child" },
  ui.TableColumn { title: "Now", width: :fixed(20) },
  ui.TableColumn { title: "Goal", width: :fixed(5), align: :right },
  ui.TableColumn { title: "Short", width: :fixed(6), align: :right },
]

// A dialog's borders and padding, and its list's scroll bar.
const list_margins = 5

// Those, and the columns after the name, with a space before each.
const pick_margins = list_margins
  + pick_columns.sum(column => if column.width is :fixed(width) { 1 + width } else { 0 })

fn pick_cell(app: App, child: Child, field: Size) -> Text {
  sheet = app.sheet
  now = board.whereabouts(sheet, sheet.lineups[app.cursor.minute], child)

  // The coach may put anyone in goal, but she's told who would rather not.
  is_unwilling = sheet.setup.goal() == some(app.cursor.place) and not sheet.squad[child].keeps_goal
  match field {
    0 => sheet.squad[child].name
    1 => if is_unwilling { "{now}, not a keeper" } else { now }
    2 => "{tally.goal_minutes(sheet, child)}"
    else => "{paint.whole_minutes(tally.seconds_below_share(sheet, child))}"
  }
}

const away_mark = " (away)"

// The arrows choose the child while the minute is typed.
fn ask_who_and_when(edit app: App, event: Event) {
  needs = paint.widest(app.sheet.names()) + away_mark.size + list_margins
  framed(edit app, "Who {event.name}, and when?", "Enter preview", needs, (edit state) => {
    sheet = state.sheet
    count = sheet.squad.size
    state.choice = ui.list(
      "who",
      count,
      state.choice,
      takes_focus: false,
      height: :at_most(12),
      child => ui.row(() => {
        ui.label(sheet.squad[child].name)
        if attendance.is_away_now(sheet, child) {
          ui.label(away_mark, width: :fixed(away_mark.size))
        }
      }),
    )
    ui.separator()
    ui.text("After how many minutes of the match? 0 is before kick-off.")
    if ui.text_input("minute", edit state.typed) { state.preview_repair(event) }
  })
}

const setup_titles = ["Periods", "Minutes each", "Positions", "Turns each"]

fn ask_setup(edit app: App, take form: SetupForm) {
  framed(edit app, "Match setup", "Enter accept  Tab next field", (edit state) => {
    ui.autofocus(setup_titles[form.row])
    submitted = [
      field(setup_titles[0], edit form.periods),
      field(setup_titles[1], edit form.period_minutes),
      field(setup_titles[2], edit form.positions),
      field(setup_titles[3], edit form.turns),
    ]
    ui.text(
      "Put spaces between positions, and call the goal GK. Anything but renaming them empties the grid."
    )
    state.dialog = :setup(form)
    if submitted.find(true) is some(row) { state.apply_setup(SetupForm { ..form, row }) }
  })
}

// Returns true at Enter.
fn field(title: Str, edit value: Text) -> Bool {
  var is_submitted = false
  ui.row(() => {
    ui.label(title, style: paint.heading, width: :fixed(14))
    is_submitted = ui.text_input(title, edit value)
  })

  is_submitted
}

fn confirm_shorter_match(edit app: App, form: SetupForm, proposed: Setup) {
  lost = attendance.cut_off(app.sheet, proposed.length())
  first = lost[0]
  others = (lost.size - 1).with_noun("other departure or arrival", "other departures or arrivals")
  framed(edit app, "Shorten the match?", "y yes  n no", (edit state) => {
    ui.text("{state.sheet.squad[first.child].name} {first.event.name} at minute {first.minute}.")
    ui.text("The match would be over by then.")
    ui.text(if lost.size == 1 { "Forget that?" } else { "Forget that, and {others}?" })
    if ui.is_pressed(:char('y')) { state.shorten_match() }
    if ui.is_pressed(:char('n')) or ui.is_pressed(:escape) { state.dialog = :setup(form) }
  })
}

fn confirm_next_week(edit app: App) {
  framed(edit app, "Start next week?", "Enter start", (edit state) => {
    ui.text(
      "The whole grid counts as played. What each child is short is carried over, and the grid is emptied."
    )
    if ui.is_pressed(:enter) { state.start_next_week() }
  })
}

const legend = """
  Now    where the child is in the cursor's column
  Min    minutes on the grid, played and planned
  Goal   how many of those are in goal
  Bench  most turns in a row spent on the bench
  Share  an equal part of the minutes given out so far,
         while the child is there
  Owed   shortfall from earlier weeks
  Short  Share + Owed - Min. The highest is picked first

  Owed counts for at most the shortest turn's minutes, in
  Short and every pick. All of it goes in next week's sum.

  Press m to cut each period into turns. Each turn begins
  a column. The keeper stays in goal until the break, if
  there and willing, unless you change that by hand.

  The arrows move around the grid, and Page Up and Page
  Down scroll the children. If a child is missing at
  kick-off, press l and enter minute 0.
  """

fn help(edit app: App) {
  framed(edit app, "The figures", "Enter or", (edit state) => {
    ui.text(legend)
    if ui.is_pressed(:enter) { state.close_dialog() }
  })
}
