// Picking a child for a place by hand.
import ../samples { placed_by_hand, team, tigers }
import ./screen { Screen, down, escape, just_filled, right, up }

test "Enter picks a child for a place, and moves down" {
  var screen = Screen(team(3))
  expect screen.press("sg{escape}{right}\r").contains("Ann bench, not a keeper")
  expect screen.press("{down}\r\r\r").contains("GK · Bo · ·")
  expect screen.press("").contains("LB · Ann · ·")
}

test "the picker begins with the child who is furthest below their share" {
  var screen = Screen(placed_by_hand(team(3, "D"), ["Ann", "Bo"]))
  expect screen.press("").contains("2 open places")
  expect screen.press("{right}{right}\r\r").contains("D Ann Bo Cy ·")
}

test "the picker counts a shortfall for one period at most" {
  var sheet = placed_by_hand(team(2, "D"), ["Ann", "Ann"])
  sheet.set_carried(0, 30)
  var screen = Screen(sheet)
  text = screen.press("{right}{right}\r")
  expect text.contains("Bo bench 0 10 │") and text.contains("Ann bench 0 0 │")
  expect screen.press("\r").contains("D Ann Ann Bo ·")
}

test "picking a child who is on the field swaps the two" {
  var screen = Screen(team(2))
  expect screen.press("\r\r\r\r{up}\r").contains("Ann GK")
  _ = screen.press("\r")
  expect screen.app.sheet.lineups[9].places[..2] == [1, 0]
}

test "picking the keeper for an outfield place trades its holder into goal, willing or not" {
  var sheet = tigers()
  for child in 1..10 { sheet.set_keeps_goal(child, false) }
  var screen = just_filled(sheet)
  minutes = screen.figures("Min")
  _ = screen.press(down)
  expect screen.pick("Ava").contains("\nGK Ben Ava Ava Ava\nLB Ava Ben Eli Eli\n")
  expect screen.figures("Min") == minutes
}

test "with no squad, there's nobody to pick" {
  var screen = Screen(team(0))
  expect screen.press("\r{escape}\r").contains("nobody to pick")
}
