// The squad page, and adding a child once the grid is planned.
import ../card
import ../samples { match_day, minutes_there, placed_by_hand, span, team, tigers }
import ./screen { Screen, down, erase, escape, just_filled }

test "a new team starts by taking names, until a blank one" {
  var screen = Screen(team(0))
  expect screen.press("Ann\rquinn\rANN\r").contains("The name ANN is already taken.")
  expect not screen.press("a\r").contains("taken")
  expect screen.press("\r").contains("Ann yes even\nquinn yes even\nANNa yes even")
  expect screen.press(escape).contains("GK · · · ·")
}

fn pasted(text: Str) -> Text { "\x1b[200~{text}\x1b[201~" }

test "a pasted name is refused if it only differs from another by what can't be seen" {
  var screen = Screen(team(2))
  opening = each("sa", "s{down}r{erase}", "m\t\t{erase}Ann ")
  expect screen.press(opening + pasted("Ann\u{200b}") + "\r").contains("already taken")
  expect screen.app.sheet == team(2)
}

test "the squad page changes a child's details" {
  var screen = Screen(team(3))
  expect screen.press("s{down}rb\rgo12\r").contains("Bob no owed 12 min")
  expect screen.press("o-3\r").contains("Bob no 3 min ahead")
  expect screen.press("r\r").contains("Bob no") and screen.app.dialog is none
  expect screen.press("ox\r").contains("whole number")
  expect screen.press("\x7f99999999999\r").contains("too large")
}

test "a child can be renamed to her own name in another case, but not to another child's" {
  var screen = just_filled(tigers())
  expect screen.press("sr{erase}AVA\r").contains("AVA yes even") and screen.app.dialog is none
  expect screen.press("r{erase}ben\r").contains("The name ben is already taken.")
  expect screen.app.sheet.squad[0].name == "AVA"
}

test "deleting a child who is only planned asks nothing, opens her places, and can be undone" {
  var screen = just_filled(tigers())
  before = copy screen.app.sheet
  _ = screen.press("s")
  screen.move_to("Jo")
  expect not screen.press("d").contains("Jo") and screen.app.dialog is none
  text = screen.press(escape)
  expect text.contains("\nRM Fay · · Dev\n") and text.contains("\n2 open places\n")
  expect screen.figures("Share") == List.filled(9, 29)
  expect screen.press("u").contains("\nRM Fay Jo Jo Dev\n") and screen.app.sheet == before
}

test "undo takes back one change at a time" {
  var screen = Screen(team(2))
  expect not screen.press("s{down}ddd").contains("Ann")
  expect screen.press("u").contains("Ann") and screen.app.sheet.squad.size == 1
  expect screen.press("uu").contains("nothing to undo") and screen.app.sheet == team(2)
}

test "with an empty grid, a new child is added with no question" {
  var screen = Screen(match_day())
  expect screen.press("XsaKai\r").contains("4 so far")
  expect screen.app.sheet.lineups.all(lineup => lineup.is_here[3])
}

test "the question is asked of each new name that's allowed, and only y, n or Esc answers it" {
  var screen = Screen(placed_by_hand(team(2, "D"), ["-", "-", "-", "Ann"]))
  expect screen.press("saann\r").contains("already taken")
  expect screen.press("{erase} Kai \r\rudq").contains("Is Kai in this match?")
  expect screen.app.sheet.squad.size == 2
  expect screen.press("nLea\r").contains("Is Lea in this match?")
  expect screen.press("y").contains("4 so far") and screen.app.typed == ""
  expect screen.app.sheet.lineups.all(lineup => lineup.is_here == [true, true, false, true])
}

test "a child who isn't in this match is away, and is owed nothing for it" {
  var screen = Screen(tigers(), (80, 30))
  _ = screen.press("f")
  changes = card.changes(screen.app.sheet)
  expect screen.press("saKai\r").contains("Is Kai in this match?")
  text = screen.press("n\r{escape}")
  expect text.contains("Kai away") and screen.figures("Share") == List.filled(10, 28) + [0]
  expect card.changes(screen.app.sheet) == changes and not text.contains("Less than half")

  expect screen.press("n\r").contains("Kai bench")
  squad = screen.press("s")
  expect squad.contains("Ivo yes owed 8 min\nJo yes owed 8 min\nKai yes even")
  expect squad.count("yes 2 min ahead") == 8
}

test "a child who isn't in this match can still arrive, or be taken back with one undo" {
  var screen = Screen(match_day())
  _ = screen.press("t{each(0, 15)}\r")
  before = copy screen.app.sheet
  expect screen.press("saKai\rn\r{escape}a20\r\r").contains("played to minute 20")
  expect screen.figures("Share")[3] == 10 and screen.figures("Min")[3] > 0
  _ = screen.press("uu")
  expect screen.app.sheet == before
}

test "a child who is in this match has a share of it, and undo or Esc adds nobody" {
  var screen = Screen(tigers(), (80, 30))
  expect screen.press("fsaKai\ry\r{escape}").contains("Less than half of today's share: Kai")
  expect screen.figures("Share") == List.filled(11, 25)
  _ = screen.press("u")
  expect screen.app.sheet.squad.size == 10
  expect screen.press("saKai\r").contains("Is Kai in this match?")
  expect not screen.press(escape).contains("Kai") and screen.app.sheet.squad.size == 10
}

test "a child who is in this match is only there from the clock on" {
  var screen = just_filled(tigers())
  expect screen.press("t30\rsaKai\ry\r{escape}")
    .contains("\nLess than half of today's share: Kai\n")
  expect minutes_there(screen.app.sheet, 10) == span(30, 40) and screen.figures("Min")[10] == 0
  expect screen.figures("Share") == List.filled(10, 27) + [6]
}

test "a child who is added during the match has no share of what was played" {
  var screen = Screen(team(1, "D"))
  expect screen.press("ft20\rsaZed\ry\r{escape}").contains("Zed away 0 0 2 10 0 10")
}

test "a child who is added once the match is over has no share of it, even after y" {
  var screen = just_filled(tigers())
  expect not screen.press("t40\rsaKai\ry\r{escape}").contains("Less than half")
  expect minutes_there(screen.app.sheet, 10) == []
  expect screen.figures("Share") == List.filled(10, 28) + [0]
}
