// Each child's figures, and the warnings below them.
import ../paint
import ../referee
import ../samples { Upto40, filled, placed_by_hand, team }
import ../sheet { Sheet }
import ./screen { Screen, page_down }

test "each child's figures are below the grid, or beside it on a wide screen" {
  var sheet = placed_by_hand(team(3, "GK D"), ["Ann Bo", "Bo Ann", "Ann Bo", "Ann Cy"])
  sheet.set_carried(2, 5)
  var screen = Screen(sheet)
  text = screen.press("")
  expect text.contains("\nChild Now Min Goal Bench Share Owed Short\nAnn GK 40 30 0 27 0 -13\n")
  expect text.contains("Cy bench 10 0 3 27 5 22")
  expect text.contains("Less than half of today's share: Cy")
  screen.session.resize((120, 24))
  expect screen.press("").contains("GK Ann Bo Ann Ann Ann GK 40 30 0 27 0 -13")
}

test "Page Down reaches the last child on a short screen" {
  var screen = Screen(team(10), (80, 18))
  expect not screen.press("").contains("Jo")
  expect screen.press(page_down.repeat(2)).contains("Jo bench")
}

test "two periods in a row on the bench stand out, and so does being a period short" {
  var screen = Screen(placed_by_hand(team(2, "D"), ["Ann", "Ann", "Bo", "Ann"]))
  expect screen.words_in(paint.warning) == ["2", "10"]
}

test "two turns in a row on the bench stand out, and so does being short by the shortest turn" {
  var screen =
    Screen(placed_by_hand(team(2, "D", turns: 3), ["Bo", "Ann", "Ann", "Bo", "Ann", "Ann"]))
  expect screen.figures("Bench") == [1, 2] and screen.figures("Short") == [-2, 2]
  expect screen.words_in(paint.warning) == ["2", "6", "open", "places"]

  screen =
    Screen(placed_by_hand(team(2, "D", turns: 3), ["Ann", "Bo", "Ann", "Ann", "Bo", "Bo", "Ann"]))
  expect screen.figures("Short") == [-3, 3]
  expect screen.words_in(paint.warning) == ["2", "2", "3", "5", "open", "places"]
}

test "a child who is squeezed out is named even if an open place can't be given to anyone" {
  var sheet = placed_by_hand(team(3, "GK D"), ["Ann Bo", "Ann Bo", "Ann Bo", "- Bo"])
  if each(true, false) {
    sheet.set_played(40)
  } else {
    sheet.set_keeps_goal(0, false)
    sheet.set_keeps_goal(2, false)
  }

  var screen = Screen(sheet)
  text = screen.press("f")
  expect text.contains("Less than half of today's share: Cy") and text.contains("1 open place")
}

test "the warning names every child who is squeezed out, however long their names" {
  var sheet = placed_by_hand(team(5, "D"), ["Ann", "Ann", "Ann", "Ann"])
  for child in 1..5 {
    sheet.rename(child, "{sheet.squad[child].name} Papadopoulos")
  }

  var screen = Screen(sheet)
  expect screen.press("").replace("\n", " ").contains("Dev Papadopoulos, Eli Papadopoulos")
}

data Member { keeps_goal: Bool, owed: Upto40, leaves_at: Upto40?, has_long_name: Bool }
type Members = List<Member> where 1 <= it.size <= 8

// The grid is filled from one minute, and the clock then set to another.
fn partly_filled(members: [Member], filled_from: Upto40, clock: Upto40) -> Sheet {
  var sheet = team(members.size, "GK D")
  for child, member in members {
    if member.has_long_name {
      sheet.rename(child, "{sheet.squad[child].name} Papadopoulos")
    }

    sheet.set_keeps_goal(child, member.keeps_goal)
    sheet.set_carried(child, member.owed)
    if member.leaves_at is some(minute) { sheet.mark_away(child, minute) }
  }

  sheet.set_played(filled_from)
  sheet = filled(sheet)
  sheet.set_played(clock)
  sheet
}

test "the screen names just those with under half their share, once f has nothing to fill" (
  members: Members,
  filled_from: Upto40,
  clock: Upto40,
) {
  set_time_limit(120s)
  sheet = partly_filled(members, filled_from, clock)
  rows = referee.rows_of(sheet)
  squeezed = sheet.children().filter(child => {
    minutes = F64(rows.count(row => row.places.has(some(child))))
    referee.short_today(rows, child) > minutes + referee.one_second / 2.0
  })

  var screen = Screen(sheet)
  (_, warning) = screen.press("").replace("\n", " ").cut_text("Less than half of today's share:")
  named = sheet.children().filter(child => (warning else "").contains(sheet.squad[child].name))
  is_finished = screen.press("f").contains("There's no open place")
  expect named == if is_finished { squeezed } else { [] }
}
