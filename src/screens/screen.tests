// Runs the view with no terminal, for the tests in this folder.
import extra/term_ui as ui
import extra/tui
import ../app { App }
import ../attendance { Event }
import ../sheet { Sheet }
import ../view

pub const up = "\x1b[A"
pub const down = "\x1b[B"
pub const right = "\x1b[C"
pub const left = "\x1b[D"
pub const escape = "\x1b"
pub const delete = "\x1b[3~"
pub const page_down = "\x1b[6~"

// Ctrl-U empties an input.
pub const erase = "\x15"

pub data Screen { app: App, session: ui.Session }

pub fn Screen.new(take sheet: Sheet, size: (Int, Int) = (80, 24)) -> Screen {
  Screen { app: App(sheet), session: ui.Session.new(size) }
}

// The screen just after `f`, in a window that's tall enough for the figures of fourteen children.
pub fn just_filled(take sheet: Sheet) -> Screen {
  var screen = Screen(sheet, (80, 30))
  _ = screen.press("f")
  screen
}

pub fn Screen.frame(edit self) -> tui.Frame {
  edit app = @app
  @session.render((edit provider) => with ui.View = edit provider { view.show(edit app) })
}

// Types the keys, and returns what's then on the screen, with one space between words.
pub fn Screen.press(edit self, keys: Str) -> Text {
  @session.send_keys(keys, uses_alt: false)
  @frame().text().lines().map(line => line.words().list().join(" ")).join("\n")
}

// Uses the arrows to reach a child in the list that's open, or on the squad page.
pub fn Screen.move_to(edit self, name: Str) {
  child = @app.sheet.names().find(name) else panic("{name} isn't in the squad")
  (from, to) = match @app.dialog {
    none => (@app.child, child)
    some(:pick) => (@app.choice, @app.candidates().find(child) else panic("{name} is away"))
    some(_) => (@app.choice, child)
  }

  _ = @press(if to < from { up.repeat(from - to) } else { down.repeat(to - from) })
}

// Picks a child for the place under the cursor.
pub fn Screen.pick(edit self, name: Str) -> Text {
  _ = @press("\r")
  @move_to(name)
  @press("\r")
}

// Enters a departure or an arrival, as far as its preview.
pub fn Screen.preview(edit self, name: Str, event: Event, minute: Int) -> Text {
  _ = @press(if event is :leaves { "l" } else { "a" })
  @move_to(name)
  @press("{minute}\r")
}

// Enters a departure or an arrival, and accepts it as it's first previewed.
pub fn Screen.record(edit self, name: Str, event: Event, minute: Int) {
  expect @preview(name, event, minute).contains("Preview: {name} {event.name} at minute {minute};")
  _ = @press("\r")
}

// One of the figures for each child, as it's drawn under this title.
pub fn Screen.figures(edit self, title: Str) -> List<Int> {
  lines = @press("").lines().map(line => line.words().map(word => copy word))
  top = lines.find_where(words => words.first() == "Child") else panic("no figures are shown")
  column = lines[top].find(title) else panic("no figure is called {title}")
  rows = lines[top + 1..][..@app.sheet.squad.size]
  rows.map(words => words[column].to_int() else panic("{words} isn't a child's row"))
}

// The words on the screen that are drawn in a style's color.
pub fn Screen.words_in(edit self, style: tui.Style) -> List<Text> {
  runs = @frame().runs().flat_map(row => row.filter(run => run.style.color == style.color))
  runs.flat_map(run => run.text.words().map(word => copy word))
}
