// The minutes that a fill gives out, and what's carried from week to week.
import ../samples { halves, match_day, names_at, tigers }
import ../sheet { Player }
import ./screen { Screen, escape, just_filled }

test "two turns in each half even out the minutes, and the keeper stays for the half" {
  var screen = Screen(halves(), (80, 50))
  expect screen.press("f").contains("P1 0-10 10-20 P2 20-30 30-40\nGK Ava Ava Eli Eli\n")
  expect screen.figures("Min") == List.filled(8, 30) + [20, 20]
  expect screen.press("c").contains(
    "Minute 10, during period 1\nCM Hana on for Eli\nRM Ivo on for Fay\nST Jo on for Gus\n\n"
  )

  screen = Screen(halves(turns: 1), (60, 30))
  _ = screen.press("f")
  expect screen.figures("Min") == List.filled(4, 40) + List.filled(6, 20)
}

test "twelve children share halves of 25 minutes in unequal turns" {
  var screen = Screen(halves(25, 3, "Kai Lea"), (80, 30))
  expect screen.press("f")
    .contains("P1 0-9 9-17 17-25 P2 25-34 34-42 42-50\nGK Ava Ava Ava Dev Dev Dev\n")
  expect screen.figures("Min") == [33, 25, 25, 34, 26, 26, 26, 33, 33, 25, 32, 32]
  expect screen.figures("Bench")[0] == 2 and screen.figures("Bench")[2] == 1
}

test "a child who can only stay for the first period plays it" {
  var screen = Screen(tigers())
  screen.record("Jo", :leaves, 10)
  _ = screen.press("f")
  expect names_at(screen.app.sheet, 0) == "Jo Ava Ben Cleo Dev Eli Fay"
  expect screen.figures("Min") == List.filled(9, 30) + [10]
}

test "a child who has to miss the last period starts" {
  var screen = Screen(tigers())
  screen.record("Jo", :leaves, 30)
  _ = screen.press("f")
  expect screen.app.sheet.lineups[0].is_playing(9)
  expect screen.figures("Min") == List.filled(8, 30) + [20, 20]
}

test "next week shows the shortfall from this one" {
  var screen = Screen(match_day())
  expect screen.press("n{escape}").contains("GK Ann Cy Bo Ann")
  expect screen.press("n\r").contains("Cy bench 0 0 0 0 7 7")
}

test "ten weeks with one keeper don't keep a newcomer out of the match" {
  var sheet = tigers()
  for name in ["Kai", "Lea"] { sheet.add_player(Player { name }) }
  for child in 1..12 { sheet.set_keeps_goal(child, false) }
  var screen = Screen(sheet, (80, 30))
  text = screen.press("fn\r".repeat(10) + "saMax\r\rg{escape}f")
  expect screen.figures("Min") == [40] + List.filled(12, 20)
  expect not text.contains("Less than half")
}

test "a large shortfall counts for one period, but is shown and carried in full" {
  var sheet = tigers()
  for child in 0..9 { sheet.set_carried(child, 30) }
  var screen = Screen(sheet)
  _ = screen.press("f")
  expect screen.figures("Min") == List.filled(8, 30) + [20, 20]
  expect ["Share", "Owed", "Short"].map(title => screen.figures(title)[8]) == [28, 30, 18]
  _ = screen.press("n\r")
  expect screen.figures("Owed") == List.filled(8, 28) + [38, 8]
}

test "with turns, a large shortfall counts for one turn, and the turns stay for next week" {
  var sheet = halves()
  for child in 0..9 { sheet.set_carried(child, 30) }
  var screen = Screen(sheet)
  _ = screen.press("f")
  expect screen.figures("Min") == List.filled(8, 30) + [20, 20]
  expect ["Share", "Owed", "Short"].map(title => screen.figures(title)[8]) == [28, 30, 18]
  expect screen.press("n\r").contains("2 turns each") and screen.figures("Owed")[8] == 38
}

test "a shortfall of less than a period counts in full" {
  var sheet = tigers()
  sheet.set_carried(9, 5)
  var screen = Screen(sheet)
  _ = screen.press("f")
  expect screen.app.sheet.lineups[0].is_playing(9) and screen.figures("Short")[9] == 3
  expect screen.figures("Min") == List.filled(7, 30) + [20, 20, 30]
}

test "a shortfall isn't repaid in a match that divides evenly, and is carried on" {
  var sheet = tigers()
  for name in ["Kai", "Lea", "Max", "Nia"] { sheet.add_player(Player { name }) }
  sheet.set_carried(13, 30)
  var screen = just_filled(sheet)
  expect screen.press("").contains("\nGK Nia ")
  expect screen.figures("Min") == List.filled(14, 20) and screen.figures("Short")[13] == 10
  squad = screen.press("n\rs")
  expect squad.contains("Nia yes owed 30 min") and squad.count("yes even") == 13
}
