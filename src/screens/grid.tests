// The grid's page: its columns, its cursor, its keys and the clock.
import ../app { Cursor }
import ../samples { halves, match_day, names_at, placed_by_hand, team, tigers }
import ./screen { Screen, delete, down, erase, escape, just_filled, left, right, up }

test "the grid has a column for each period and a row for each position" {
  var screen = Screen(team(10))
  text = screen.press("")
  expect text.contains("P1 0-10 P2 10-20 P3 20-30 P4 30-40\nGK · · · ·\nLB · · · ·")
}

test "every turn begins a column, and only a period's first has its number" {
  var screen = Screen(halves(25, 1))
  expect screen.press("").starts_with("Fair playing time · 2 × 25 min\nP1 0-25 P2 25-50 Child")
  expect screen.press("m\t\t\t{erase}3\r")
    .contains("2 × 25 min · 3 turns each\nP1 0-9 9-17 17-25 P2 25-34 34-42 42-50\n")
  expect screen.press("{right}\r\r").contains("GK · Ava · · · ·")
  expect screen.press("{up}{right}\r\r").contains("GK · Ava Ben · · ·")
  expect screen.press("{up}{left}x").contains("GK · · Ben · · ·")
}

test "the cursor stops at the edges, and a small screen scrolls to it" {
  var screen = Screen(team(10), (30, 13))
  expect screen.press(up + left).contains("P1 0-10 P2 10-20 ›\nGK")

  // That's more presses than the grid has rows or columns.
  text = screen.press(down.repeat(9) + right.repeat(9))
  expect text.contains("‹P3 20-30 P4 30-40") and text.contains("ST · ·")
  expect screen.app.cursor == Cursor { minute: 30, place: 6 }
}

test "f fills the open places" {
  var screen = Screen(team(4, "D"))
  expect screen.press("f").contains("D Ann Bo Cy Dev")
  expect screen.press("f").contains("There's no open place")
}

test "x empties a place, and X the whole grid" {
  var screen = Screen(team(2))
  expect screen.press("\r\r\r\r{up}x").contains("LB · · · ·")
  expect screen.press("").contains("GK Ann")
  expect screen.press("X").contains("GK · · · ·") and screen.app.sheet == team(2)
}

test "Delete empties a place too, which takes from every share until it's undone" {
  var screen = just_filled(tigers())
  before = copy screen.app.sheet
  expect screen.press(delete).contains("\n1 open place\n")
  expect names_at(screen.app.sheet, 0) == "- Ben Cleo Dev Eli Fay Gus"
  expect screen.figures("Min")[0] == 20 and screen.figures("Goal")[0] == 0
  expect screen.figures("Share") == List.filled(10, 27)
  expect not screen.press("u").contains("open place") and screen.app.sheet == before
}

test "the clock cuts a period in two, and locks what's before it" {
  var screen = Screen(placed_by_hand(team(3, "D"), ["Ann", "Bo", "Cy"]))
  expect screen.press("t15\r")
    .contains("P1 0-10 P2 10-15 15-20 P3 20-30 P4 30-40\nD Ann Bo Bo Cy ·")
  expect screen.press(each("x", "\r")).contains("has been played up to minute 15")
  expect screen.press("X").contains("D Ann Bo · · ·")
  expect screen.press("sd").contains("Ann has already played")
  expect screen.press("{escape}t0\rx").contains("D · Bo · · ·")
}

test "the clock stays inside the match" {
  var screen = Screen(team(3))
  expect screen.press("t{each(-1, 41)}\r").contains("from 0 to 40")
}

test "c shows the card" {
  var screen = Screen(team(2, "D"))
  expect screen.press("fc")
    .contains("Kick-off\nD Ann\n\nMinute 10, start of period 2\nD Bo on for Ann")
  expect screen.press(escape).contains("D Ann Bo Ann Bo")
}

test "? explains the figures, the turns and the keeper" {
  var screen = Screen(match_day())
  text = screen.press("?")
  expect text.contains("Owed shortfall from earlier weeks")
  expect text.contains("Owed counts for at most the shortest turn's minutes,")
  expect text.contains("cut each period into turns") and text.contains("The keeper stays in goal")
  expect text.contains("All of it goes in next week's sum") and text.contains("Esc close")
  expect not screen.press("\r").contains("earlier weeks")
}
