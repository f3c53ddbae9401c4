// The match setup, and its question before a shorter match.
import ../samples {
  Flips, empty_with_attendance, halves, match_day, minutes_there, placed_by_hand, span, team,
  tigers,
}
import ../setup { Setup }
import ./screen { Screen, down, erase, escape, right }

test "renaming positions keeps the grid, and a new shape empties it" {
  var screen = Screen(match_day())
  expect screen.press("m\t\tEF\r").contains("DEF Bo Ann Cy Bo")
  text = screen.press("l0\r\r{down}{right}{right}{right}m{erase}2\t{erase}7\t{erase}L,R\r")
  expect text.contains("P1 0-7 P2 7-14") and text.contains("L · ·") and text.contains("Ann away")
}

test "putting the positions in another order doesn't send an unwilling child into goal" {
  var sheet = placed_by_hand(team(2, "GK D"), ["Ann Bo", "Ann Bo", "Ann Bo", "Ann Bo"])
  sheet.set_keeps_goal(1, false)
  var screen = Screen(sheet)
  text = screen.press("m\t\t{erase}{each("D GK", "d gk", "F GK")}\r")
  expect screen.app.sheet.lineups.all(lineup => lineup.places[1] is none)
  expect text.contains("8 open places")
}

test "accepting the setup as it stands keeps the grid, even if a file gave a position two words" {
  var sheet = match_day()
  sheet.set_setup(Setup(4, 10, ["GK", each("Left back", "L,B")]))
  var screen = Screen(sheet)
  _ = screen.press("m\r")
  expect screen.app.sheet == sheet and screen.app.dialog is none
}

test "a setup is refused if it's impossible, or the match has begun" {
  var screen = Screen(match_day())
  expect screen.press("m{erase}0\r").contains("A match needs a period")
  expect screen.press("{escape}t5\rm0\r").contains("has been played up to")
  expect screen.app.sheet.setup == match_day().setup
}

test "turns that don't fit are refused with the reason, and the grid stays" {
  var screen = Screen(halves())
  _ = screen.press("f")
  before = copy screen.app.sheet
  (keys, reason) = each(
    ("\t\t\t{erase}0", "from 1 to 20"),
    ("\t\t\t{erase}21", "from 1 to 20"),
    ("\t\t\t{erase}1.5", "whole number"),
    ("\t\t\t{erase}", "whole number"),
    ("\t{erase}1", "from 1 to 1,"),
  )
  text = screen.press("m{keys}\r")
  expect text.contains("Turns each") and text.contains(reason) and screen.app.sheet == before
}

test "new turns empty the grid, can be undone, and are refused once the clock has started" {
  var screen = Screen(halves(), (100, 24))
  _ = screen.press("f")
  before = copy screen.app.sheet
  four_turns = "m\t\t\t{erase}4\r"
  expect screen.press(four_turns).contains("\nGK · · · · · · · ·\n")
  expect screen.app.sheet == halves(turns: 4)
  expect screen.press("u").contains("2 turns each") and screen.app.sheet == before
  expect screen.press("t5\r{four_turns}").contains("has been played up to minute 5")
  expect screen.app.sheet.setup == before.setup and screen.app.sheet.lineups == before.lineups
}

test "a new shape doesn't keep out a child who was only to leave early" {
  var screen = Screen(match_day())
  expect screen.press("l20\r\rt0\rm{erase}2\ry").contains("Ann bench")
  expect screen.app.sheet.lineups.all(lineup => lineup.is_here[0])
}

test "a child who has to leave early isn't picked after that under a new shape" {
  var screen = Screen(match_day())
  expect screen.press("l20\r\rt0\rm\t\t{erase}D\rf").contains("D Ann Bo Cy Bo")
  expect not screen.app.sheet.lineups[20..].any(lineup => lineup.is_here[0])
}

test "a setup that would forget a departure asks first, and n or Esc goes back to the form" {
  var screen = Screen(tigers())
  screen.record("Ava", :leaves, 30)
  before = copy screen.app.sheet
  text = screen.press("m{erase}2\r")
  expect text.contains("Ava leaves at minute 30") and not text.contains("other")
  expect screen.press("\rufq").contains("Ava leaves at minute 30")
  expect screen.press(each("n", escape)).contains("Periods 2 ") and screen.app.sheet == before

  expect screen.press("\t{erase}20\r").contains("2 × 20 min") and screen.app.dialog is none
  _ = screen.press("f")
  expect minutes_there(screen.app.sheet, 0) == span(0, 30) and screen.figures("Min")[0] == 30
}

test "y forgets what falls outside a shorter match, and one undo brings it all back" {
  var screen = Screen(tigers())
  screen.record("Jo", :leaves, 0)
  screen.record("Jo", :arrives, 20)
  screen.record("Ava", :leaves, 30)
  before = copy screen.app.sheet
  text = screen.press("m{erase}2\r")
  expect text.contains("Jo arrives at minute 20") and text.contains("1 other ")
  expect screen.press("y").contains("2 × 10 min") and screen.app.dialog is none
  expect minutes_there(screen.app.sheet, 9) == []
  expect minutes_there(screen.app.sheet, 0) == span(0, 20)
  expect screen.press("u").contains("4 × 10 min") and screen.app.sheet == before

  expect screen.press("m{erase}5\t{erase}7\r").contains("5 × 7 min") and screen.app.dialog is none
  expect minutes_there(screen.app.sheet, 9) == span(20, 35)
  expect minutes_there(screen.app.sheet, 0) == span(0, 30)
}

test "n goes back to the field that Enter was pressed in" {
  var screen = Screen(tigers())
  screen.record("Ava", :leaves, 30)
  expect screen.press("m\t{erase}2\rn0\r").contains("4 × 20 min")
}

test "a shorter setup that's refused anyway asks nothing" {
  var screen = Screen(tigers())
  (clock, fields, reason) = each(
    (5, "", "has been played up to minute 5"),
    (0, "\t\t gk", "already taken"),
    (0, "\t\t\t1", "from 1 to 10"),
  )
  screen.record("Ava", :leaves, 30)
  _ = screen.press("t{clock}\r")
  before = copy screen.app.sheet
  expect screen.press("m{erase}2{fields}\r").contains(reason)
  expect screen.app.dialog is some(:setup(_)) and screen.app.sheet == before
}

// One of the match's stretches of five minutes.
type Fifth = Int where 0 <= it < 8

test "the question names the earliest that would be lost and counts the rest, or isn't asked" (
  flips: Flips,
  last_fifth: Fifth,
  is_a_minute_longer: Bool,
) {
  sheet = empty_with_attendance(flips)
  length = 5 * (last_fifth + 1) + if is_a_minute_longer { 1 } else { 0 }
  var lost = List<Text>()
  for fifth in 0..8 {
    for child, name in sheet.names() {
      if not flips[child][fifth] or 5 * fifth < length { continue }
      verb = if flips[child][..fifth].count(flip => flip) % 2 == 0 { "leaves" } else { "arrives" }
      lost.push("{name} {verb} at minute {5 * fifth}.")
    }
  }

  var screen = Screen(sheet)
  text = screen.press("m{erase}1\t{erase}{length}\r")
  if lost.first() is some(earliest) {
    expect text.contains(earliest) and screen.app.sheet == sheet
    expect text.contains(if lost.size == 1 { "that?" } else { "and {lost.size - 1} other " })
    _ = screen.press("y")
  }

  expect screen.app.dialog is none and screen.app.sheet.lineups.size == length
}
