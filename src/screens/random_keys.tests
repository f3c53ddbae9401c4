// What has to hold whatever is pressed.
import ../samples { match_day }
import ../sheet { Sheet }
import ../touchline { fields_of }
import ./screen { Screen, down, erase, escape, left, right, up }

// Digits and Enter are listed more than once, so that dialogs are often answered.
const any_key = [
  up,
  down,
  left,
  right,
  escape,
  erase,
  "\t",
  "\r",
  "\r",
  "\r",
  "0\r",
  "2\r",
  "17\r",
  "1",
  "a",
  "c",
  "d",
  "f",
  "g",
  "l",
  "m",
  "n",
  "o",
  "r",
  "s",
  "t",
  "u",
  "x",
  "X",
  "y",
  "?",
]

test "no keys break the interface, on a screen of any size" (
  keys: List<u8>,
  columns: u8,
  rows: u8,
) {
  set_time_limit(120s)
  var screen = Screen(match_day(), (Int(columns), Int(rows) / 4))
  for key in keys {
    _ = screen.press(any_key[key % any_key.size])
    expect screen.app.cursor.minute < screen.app.sheet.lineups.size
    expect screen.app.cursor.place < screen.app.sheet.setup.positions.size
  }

  while not screen.app.earlier.is_empty() { screen.app.undo() }
  expect screen.app.sheet == match_day()
}

type Gesture = key(u8) | repair(is_arrival: Bool, row: u8, minute: u8) | revise | accept
type Gestures = List<Gesture> where it.size <= 25

fn keys_of(gesture: Gesture) -> List<Text> {
  match gesture {
    :key(key) => [any_key[key % any_key.size]]
    :repair(is_arrival, row, minute) => {
      who = up.repeat(3) + down.repeat(row % 3)
      [escape, if is_arrival { "a" } else { "l" }, who, "{minute % 40}\r"]
    }
    :revise => ["r"]
    :accept => ["\r"]
  }
}

// Each row of the grid, as `press` gives it.
fn grid_rows(sheet: Sheet) -> List<Text> {
  fields = fields_of(sheet)
  List.filled_by(sheet.setup.positions.size, place => {
    names = sheet.columns().map(column => fields[column.from][place] else "·")
    "\n{sheet.setup.positions[place]} {names.join(" ")}"
  })
}

// The claims on App don't say which of its methods a key calls, or what's drawn.
test "only Enter accepts a preview, as it was drawn, and no key rewrites the past" (
  gestures: Gestures,
) {
  set_time_limit(120s)
  var screen = Screen(match_day(), (400, 16))
  var shown = screen.press("")
  for key in gestures.flat_map(gesture => keys_of(gesture)) {
    was = copy screen.app
    was_shown = replace(edit shown, screen.press(key))
    sheet = screen.app.sheet
    if was.page is :preview(_) {
      if key.ends_with("\r") {
        expect not shown.contains("Preview:")
        expect grid_rows(sheet).all(row => was_shown.contains(row) and shown.contains(row))
      } else {
        expect sheet == was.sheet
      }
    }

    is_undo = key == "u" and was.dialog is none
    if not is_undo and was.dialog is not some(:next_week | :question(:name(_))) {
      expect fields_of(sheet)[..was.sheet.played] == fields_of(was.sheet)[..was.sheet.played]
    }
  }
}
