// Where children go by their first names, and where they're named in full.
import extra/tui
import ../samples { halves, team, tigers, with_surnames }
import ../sheet { Player }
import ./screen { Screen, erase, escape }

// The owner's squad under their full names, on a grid that has just been filled.
fn full_names_filled() -> Screen {
  var screen = Screen(with_surnames(halves()))
  _ = screen.press("f")
  screen
}

// Goes to the squad page, and stays there.
fn rename(edit screen: Screen, name: Str, new_name: Str) {
  _ = screen.press("s")
  screen.move_to(name)
  _ = screen.press("r{erase}{new_name}\r")
}

test "first names leave room for the whole match, and the figures have full names" {
  var screen = full_names_filled()
  expect screen.press("").contains("\nEli van der Berg CM 30 20 ")
  expect screen.frame().text().lines()[1..3].map(line => line.trim_end())
    == ["     P1 0-10   10-20     P2 20-30  30-40", " GK  Ava       Ava       Eli       Eli"]
}

test "a preview has first names in its grid and its calls, and the full name in its heading" {
  var screen = full_names_filled()
  text = screen.press("l5\r")
  expect text.contains("\nPreview: Ava Lindqvist leaves at minute 5")
  expect text.contains("\nP1 0-5 5-10 10-20 P2 20-30 30-40\nGK Ava Ivo Ivo Eli Eli\n")
  expect text.contains("\nRight now: GK Ivo on for Ava\nenter accept")
}

test "the lists to pick from and the messages have full names" {
  var screen = full_names_filled()
  text = screen.press("\r")
  expect text.contains("Ivo Petrov bench") and text.contains("Jo Baker bench")
  expect screen.press("{escape}a").contains("│ Hana Kowalczyk-Smith ")
  expect screen.press("0\r").contains("Ava Lindqvist is already here.")
}

test "two children with the same first name are shown in full, until one is renamed" {
  var screen = full_names_filled()
  rename(edit screen, "Ivo Petrov", "Ava Petrov")
  _ = screen.press(escape)
  text = screen.press("l5\r")
  expect text.contains("\nGK Ava Lindqvist Ava Petrov Ava Petrov Eli\n")
  expect text.contains("Right now: GK Ava Petrov on for Ava Lindqvist")
  expect screen.press("{escape}c").contains("RM Ava Petrov on for Fay")
  _ = screen.press(escape)
  rename(edit screen, "Ava Petrov", "Ava-P Petrov")
  expect screen.press(escape).contains("GK Ava Ava Eli Eli\n")
  expect screen.press("u").contains("GK Ava Lindqvist Ava Lindqvist Eli Eli\n")
}

test "a child who isn't in this match isn't taken for one who has her first name" {
  var screen = full_names_filled()
  expect screen.press("saEli Cohen\rn\r{escape}").contains("GK Ava Ava Eli van der Berg ")
}

test "the card follows a rename and an undo" {
  var screen = full_names_filled()
  rename(edit screen, "Jo Baker", "Mary-Ann Baker")
  expect screen.press("{escape}c").contains("ST Mary-Ann on for Gus")
  _ = screen.press(escape)
  rename(edit screen, "Mary-Ann Baker", "Mary Ann Baker")
  expect screen.press("{escape}c").contains("ST Mary on for Gus")
  expect screen.press("uu").contains("ST Jo on for Gus")
}

test "the part of a name that the card leaves out doesn't put it in quotes" {
  var screen = full_names_filled()
  rename(edit screen, "Fay Chen", "Fay (Fei) Chen")
  expect screen.press("").contains("Fay (Fei) Chen yes even")
  expect screen.press("{escape}c").contains("RM Ivo on for Fay ┃\n")
}

test "the list to pick from shows long names whole, with the rest of the row" {
  var sheet = tigers()
  sheet.rename(0, "Muhammad Abdul Rahman Khan")
  sheet.rename(1, "Muhammad Abdul Rahman Ali")
  sheet.rename(2, "Maria Fernanda Rodriguez de la Garza")
  sheet.set_keeps_goal(2, false)
  var screen = Screen(sheet, (each(80, 200), 24))
  text = screen.press("\r")
  expect text.contains("│ Muhammad Abdul Rahman Khan bench 0 0 │")
  expect text.contains("│ Muhammad Abdul Rahman Ali bench 0 0 │")
  expect text.contains("│ Maria Fernanda Rodriguez de la Garza bench, not a keeper 0 0 │")
}

type Letters = Int where 1 <= it <= 70
type Spare = Int where -10 <= it <= 10

// The window has just enough room for the name, with `spare` columns more or fewer. A squad of 30
// needs a scroll bar.
test "each list of children has a name whole if there's room, and always the rest of its row" (
  letters: Letters,
  is_wide: Bool,
  spare: Spare,
  needs_scrolling: Bool,
) {
  set_time_limit(120s)
  name = (if is_wide { "李" } else { "x" }).repeat(letters) + "Z"
  var sheet = team(2, "GK D")
  if needs_scrolling {
    for number in 2..30 { sheet.add_player(Player { name: "Child{number}" }) }
  }

  sheet.rename(0, name)
  sheet.set_keeps_goal(0, false)
  sheet.mark_away(0, from: 20)
  for (clock, keys, needs, rest) in [
    (0, "\r", 39, " bench, not a keeper 0 0"),
    (20, "l", 12, " (away)"),
    (20, "a", 12, " (away)"),
  ] {
    sheet.set_played(clock)
    room = tui.display_width(name) + needs
    columns = max(room + spare, 60)
    var screen = Screen(sheet, (columns, 24))
    expect screen.press(keys).contains(if columns >= room { "│ {name}{rest}" } else { rest })
  }
}
