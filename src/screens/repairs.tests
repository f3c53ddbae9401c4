// Entering a departure or an arrival, and previewing its repair.
import ../paint
import ../samples {
  Flips, Upto40, empty_with_attendance, halves, match_day, minutes_there, names_at, span, team,
  tigers,
}
import ./screen { Screen, down, escape, just_filled, left }

test "a repair is previewed, and changes nothing until it's accepted" {
  var screen = Screen(match_day())
  text = screen.press("l17\r")
  expect text.contains("Preview: Ann leaves at minute 17; keep the plan")
  expect text.contains("GK Ann Cy Cy Bo Cy\nD Bo Ann Bo Cy Bo")
  expect text.contains("Child Now Was Min") and text.contains("Ann away 30 17 10")
  expect text.contains("Right now: D Bo on for Ann")
  expect screen.press("ufxX").contains("Preview") and screen.app.sheet == match_day()

  expect screen.press(escape).contains("D Bo Ann Cy Bo") and screen.app.sheet == match_day()
  expect screen.press("{left}l17\r\r").contains("played to minute 17")
  expect screen.press("c").contains("Minute 17, during period 2\nD Bo on for Ann")
  expect not screen.press("u").contains("Minute 17") and screen.app.sheet == match_day()
}

test "a child who leaves from the bench cuts the period, and changes nothing on the field" {
  var screen = just_filled(tigers())
  text = screen.preview("Jo", :leaves, 35)
  expect text.contains("No change on the field right now.") and text.contains("P4 30-35 35-40\n")
  expect screen.app.page is :preview(preview)
    and names_at(preview.revised, 30) == names_at(preview.revised, 35)
  expect screen.figures("Min")[9] == 20 and screen.figures("Share")[9] == 25
}

test "undo can't reach behind a preview" {
  var screen = Screen(match_day())
  expect screen.press("t5\rl17\ru").contains("Preview") and screen.app.sheet.played == 5
}

test "a preview marks just the places that it changes" {
  var screen = Screen(match_day())
  _ = screen.press("l17\r")
  expect screen.words_in(paint.changed) == ["Cy", "Bo"]
}

test "r goes round the ways to revise, and the one on the screen is accepted" {
  var screen = Screen(match_day())
  expect screen.press("l17\rrrrr").contains("fill its gaps")
  expect screen.press("rrr").contains("leave the gaps")
  expect screen.press("\r").contains("GK Ann Cy Cy Bo ·\nD Bo Ann · Cy Bo")
}

test "a departure on an empty grid locks nothing, and one on a filled grid moves the clock" {
  var screen = Screen(tigers())
  screen.record("Jo", :leaves, 10)
  expect not screen.press("").contains("played to")
  expect not screen.press("f").contains("open place")
  expect screen.preview("Ava", :leaves, 17).contains("Ava leaves at minute 17")
  expect screen.press("\r").contains("played to minute 17")
}

test "an arrival offers a new plan from the next turn, which with one turn is the next break" {
  (turns, words, minute) = each((1, "break", 20), (2, "turn", 10))
  var screen = Screen(halves(turns: turns))
  screen.record("Jo", :leaves, 0)
  _ = screen.press("f")
  before = copy screen.app.sheet
  expect screen.press("a4\r").contains("Jo arrives at minute 4; plan afresh from the next {words}")
  _ = screen.press("\r")
  lineups = screen.app.sheet.lineups
  expect lineups[..minute].all(lineup => lineup.places == before.lineups[0].places)
  expect lineups[minute].is_playing(9) and screen.figures("Min")[9] == 20
}

test "a repeated arrival is refused, even before the clock has started" {
  var screen = Screen(tigers())
  screen.record("Ava", :leaves, 10)
  screen.record("Ava", :arrives, 20)
  before = copy screen.app.sheet
  expect screen.preview("Ava", :arrives, each(20, 25)).contains("Ava is already here.")
  expect screen.press("\r").contains("Ava is already here.") and screen.app.sheet == before
  _ = screen.press("{escape}f")
  expect screen.figures("Min") == [20] + List.filled(8, 30) + [20]
}

test "with no squad, nobody can leave or arrive" {
  var screen = Screen(team(0), (80, 30))
  text = screen.press("\r{escape}{each("l", "a")}")
  expect text.contains("There's nobody in the squad.") and screen.app.dialog is none
}

test "a minute that's refused can be corrected" {
  var screen = Screen(match_day())
  expect screen.press("l\r").contains("whole number")
  expect screen.press("170\r").contains("from 0 to 39")
  expect screen.press("\x7f\r").contains("Preview")
}

test "the child who is away is suggested as the one who arrives" {
  var screen = Screen(match_day())
  expect screen.press("l{down}{down}0\r\ra").contains("Cy (away)")
  expect screen.press("12\r").contains("Cy arrives at minute 12")
}

// The children whom the open list marks as away.
fn marked_away(edit screen: Screen) -> List<Text> {
  text = screen.press("")
  screen.app.sheet.names().filter(name => text.contains("{name} (away)"))
}

test "a child who is only due to leave isn't marked away, or offered as the one who arrives" {
  var screen = Screen(tigers())
  _ = screen.press("f")
  screen.record("Ivo", :leaves, 30)
  _ = screen.press("t0\r")
  screen.record("Jo", :leaves, 0)
  _ = screen.press("a")
  expect marked_away(edit screen) == ["Jo"]
  expect screen.press("5\r").contains("Jo arrives at minute 5")
  _ = screen.press("\r")
  expect minutes_there(screen.app.sheet, 9) == span(5, 40) and screen.figures("Min")[9] == 20
  expect minutes_there(screen.app.sheet, 8) == span(0, 30)
  _ = screen.press("t40\rl")
  expect marked_away(edit screen) == ["Ivo"]
}

test "a child who is due back is marked away, but one who isn't is offered first" {
  var screen = Screen(tigers())
  screen.record("Ava", :leaves, 0)
  screen.record("Ava", :arrives, 20)
  screen.record("Jo", :leaves, 0)
  _ = screen.press("a")
  expect marked_away(edit screen) == ["Ava", "Jo"] and screen.app.choice == 9
  screen.move_to("Ava")
  _ = screen.press("25\r\r")
  expect minutes_there(screen.app.sheet, 0) == span(25, 40)
}

test "the lists mark just those who are away now, and start on the likeliest to arrive" (
  flips: Flips,
  clock: Upto40,
) {
  var sheet = empty_with_attendance(flips)
  sheet.set_played(clock)
  now = if clock == 40 { 39 } else { clock }
  away = sheet.children().filter(child => not minutes_there(sheet, child).has(now))
  for_good = away.filter(child => minutes_there(sheet, child).all(minute => minute < now))
  due_to_leave = sheet.children().filter(child => not minutes_there(sheet, child).has(39))

  var screen = Screen(sheet)
  for keys in ["l", "{escape}a"] {
    _ = screen.press(keys)
    expect marked_away(edit screen) == away.map(child => sheet.squad[child].name)
  }

  expect screen.app.choice == (for_good + away + due_to_leave + [0])[0]
}
