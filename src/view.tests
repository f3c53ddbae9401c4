// A Session runs the view with no terminal.
import ./setup { Setup }

const up = "\x1b[A"
const down = "\x1b[B"
const right = "\x1b[C"
const left = "\x1b[D"

type Screen { app: App, session: ui.Session }

fn Screen.new(take sheet: Sheet, size: (Int, Int) = (80, 24)) -> Screen {
  Screen { app: App(sheet), session: ui.Session.new(size) }
}

fn Screen.frame(edit self) -> tui.Frame {
  edit app = @app
  @session.render((edit provider) => with ui.View = edit provider { show(edit app) })
}

// Types the keys, and returns what's then on the screen, with one space between words.
fn Screen.press(edit self, keys: Str) -> Text {
  @session.send_keys(keys, uses_alt: false)
  @frame().text().lines().map(line => line.words().list().join(" ")).join("\n")
}

test "the grid has a column for each period and a row for each position" {
  var screen = Screen(Sheet(Setup.seven_a_side()))
  text = screen.press("")
  expect text.contains("P1 0-10 P2 10-20 P3 20-30 P4 30-40\nGK · · · ·\nLB · · · ·")
}

test "the cursor stops at the edges, and a small screen scrolls to it" {
  var screen = Screen(Sheet(Setup.seven_a_side()), (30, 7))
  expect screen.press(up + left).contains("P1 0-10 P2 10-20 ›\nGK")
  text = screen.press(down.repeat(9) + right.repeat(9))
  expect text.contains("‹P3 20-30 P4 30-40") and text.contains("ST · ·")
  expect screen.app.cursor == app.Cursor { minute: 30, place: 6 }
}
