// Who keeps goal after a fill or a repair.
import ../samples { halves, keepers, names_at, placed_by_hand, tigers }
import ./screen { Screen, down, right }

test "the child who takes over from a hurt keeper stays in goal, and his later place is filled" {
  var screen = Screen(halves())
  _ = screen.press("f")
  before = copy screen.app.sheet
  expect screen.press("l5\r").contains("Ava leaves at minute 5; keep the plan")
  _ = screen.press("\r")
  sheet = screen.app.sheet
  expect keepers(sheet) == "Ava Ivo Ivo Eli Eli" and sheet.lineups[..5] == before.lineups[..5]
  expect names_at(before, 10) == "Ava Ben Cleo Dev Hana Ivo Jo"
  expect sheet.column_at(10).to == 20 and names_at(sheet, 10) == "Ivo Ben Cleo Dev Hana Eli Jo"
}

test "an arrival doesn't take the goal from the keeper, from the next turn or from that minute" {
  var screen = Screen(halves())
  screen.record("Jo", :leaves, 0)
  _ = screen.press("fa4\r{each("", "r")}\r")
  expect screen.app.sheet.played == 4
  expect screen.app.sheet.lineups[..20].all(lineup => lineup.places[0] == 0)
}

test "a keeper who is picked by hand stays, unless she's down for an outfield place" {
  var screen = Screen(halves())
  _ = screen.pick("Jo")
  expect screen.press("f").contains("GK Jo Jo ")
  _ = screen.press("u{right}{down.repeat(6)}")
  expect screen.pick("Jo").contains("ST · Jo · ·")
  expect screen.press("f").contains("GK Jo Gus ")
  expect names_at(screen.app.sheet, 10).ends_with(" Jo")
}

test "with one turn too, a new plan from this minute leaves the keeper in goal" {
  var screen = Screen(halves(turns: 1, others: "Kai Lea Max Nia"))
  text = screen.press("fl{down}10\rrr")
  expect text.contains("Ben leaves at minute 10; plan afresh from this minute")
  _ = screen.press("\r")
  expect keepers(screen.app.sheet).starts_with("Ava Ava ")
}

// This is the lineup that was picked before there were turns.
test "with one turn, a keeper who would have stayed anyway changes nobody's position" {
  var screen = Screen(halves(turns: 1))
  _ = screen.press("fl{down}10\rrr\r")
  expect names_at(screen.app.sheet, 10) == "Ava Ivo Cleo Dev Eli Hana Jo"
}

// Only Ava keeps goal, and she and Jo are away. The coach picks a keeper for each period, and
// fills.
fn keepers_by_hand() -> Screen {
  var sheet = placed_by_hand(tigers(), ["Ben", "Cleo", "Dev", "Eli"])
  for child in 1..10 { sheet.set_keeps_goal(child, false) }
  var screen = Screen(sheet)
  screen.record("Ava", :leaves, 0)
  screen.record("Jo", :leaves, 0)
  _ = screen.press("f")
  screen
}

test "with no willing keeper there, a new plan keeps the keepers who were picked by hand" {
  var screen = keepers_by_hand()
  text = screen.preview("Jo", :arrives, 5)
  expect text.contains("Jo arrives at minute 5; plan afresh from the next break")
  expect text.contains("\nGK Ben Ben Cleo Dev Eli\n") and not text.contains("open place")
  expect screen.press("r").contains("from this minute")
  expect screen.press("").contains("\nGK Ben Ben Cleo Dev Eli\n")
  _ = screen.press("rrr\r")
  expect screen.figures("Min") == [0, 40] + List.filled(8, 30)
}

test "a willing keeper takes the goal in a new plan, and one who leaves opens only her own" {
  var screen = keepers_by_hand()
  screen.record("Ava", :arrives, 5)
  expect screen.press("").contains("\nGK Ben Ben Ava Ava Ava\n")
  _ = screen.press("u")
  _ = screen.preview("Cleo", :leaves, 5)
  text = screen.press("r")
  expect text.contains("Cleo leaves at minute 5; plan afresh from the next break")
  expect text.contains("\nGK Ben Ben · Dev Eli\n") and text.contains("\n1 open place\n")
}

test "X empties the goal too, even with no willing keeper there" {
  var screen = keepers_by_hand()
  _ = screen.press("X")
  expect screen.app.sheet.has_empty_grid()
}
