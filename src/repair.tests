import ./samples { column_lines, filled, keepers, placed_by_hand, team }
import ./sheet { Player }

fn plan() -> Sheet {
  placed_by_hand(team(4, "GK L R"), ["Ann Bo Cy", "Dev Bo Ann", "Cy Dev Ann", "Bo Dev Cy"])
}

fn after(sheet: Sheet, name: Str, event: Event, minute: Int, scope: Scope? = none) -> Sheet {
  child = sheet.squad.find_where(player => player.name == name) else panic("no {name}")
  usual = Repair(sheet, child, event, minute)
  repaired(sheet, Repair { ..usual, scope: scope else usual.scope })
}

test "a child who is hurt is replaced at that minute, and the rest of the plan stays" {
  sheet = after(plan(), "Ann", :leaves, 17)
  expect column_lines(sheet) == ["Ann Bo Cy", "Dev Bo Ann", "Dev Bo Cy", "Cy Dev Bo", "Bo Dev Cy"]
  expect tally.minutes(sheet, 0) == 17 and sheet.played == 17

  // Her share is three quarters of the 17 minutes that she was there for.
  expect tally.share_seconds(sheet, 0) == 765
}

test "the gap goes to the child who is furthest below their share over the whole match" {
  sheet = after(placed_by_hand(team(4, "D"), ["Ann", "Bo", "Bo", "Cy"]), "Ann", :leaves, 4)
  expect column_lines(sheet) == ["Ann", "Dev", "Bo", "Bo", "Cy"]
}

test "a late child joins at the next break, or at once in the last period" {
  without = after(placed_by_hand(team(2, "D"), ["Ann", "Ann", "Ann", "Ann"]), "Bo", :leaves, 0)
  expect column_lines(after(without, "Bo", :arrives, 13)) == ["Ann", "Ann", "Ann", "Bo", "Ann"]
  expect column_lines(after(without, "Bo", :arrives, 13, :from_now))[2..] == ["Bo", "Ann", "Bo"]
  expect column_lines(after(without, "Bo", :arrives, 33)).last() == "Bo"
}

test "a late child joins at the first turn from then on, or at once in the last turn" {
  without = after(placed_by_hand(team(2, "D", turns: 3), List.filled(12, "Ann")), "Bo", :leaves, 0)
  (arrives, joins) = each((1, 4), (4, 4), (5, 7), (8, 10), (37, 37), (38, 38))
  expect after(without, "Bo", :arrives, arrives).lineups.find_where(lineup => lineup.is_playing(1))
    == joins
}

test "a child who was only on the bench can arrive without being marked away first" {
  sheet = after(plan(), "Dev", :arrives, 8)
  expect not sheet.lineups[7].is_here[3] and sheet.lineups[8].is_here[3]
}

test "a child can go off and come back" {
  sheet = after(after(plan(), "Ann", :leaves, 5), "Ann", :arrives, 20)
  expect sheet.plays_before(0, 5) and not sheet.lineups[19].is_here[0]
  expect tally.minutes(sheet, 0) == 25
}

test "a child who arrives late still has to leave early" {
  var sheet = plan()

  // Her arrival may have been expected later, or not entered at all.
  if each(true, false) {
    sheet = after(after(sheet, "Dev", :leaves, 0), "Dev", :arrives, 10)
  }

  sheet = after(sheet, "Dev", :leaves, 20)
  sheet.set_played(0)

  late = after(sheet, "Dev", :arrives, 8, each(Scope.all))
  expect late.lineups[8..20].all(lineup => lineup.is_here[3])
  expect not late.lineups[20..].any(lineup => lineup.is_here[3] or lineup.is_playing(3))
}

test "arriving twice doesn't erase the time that a child is known to have been there" {
  back = after(after(plan(), "Dev", :leaves, 3), "Dev", :arrives, 6)
  expect after(back, "Dev", :arrives, 9) fails :already_here("Dev")

  late = after(after(plan(), "Dev", :arrives, 4), "Cy", :leaves, 8, :by_hand)
  expect after(late, "Dev", :arrives, 9) fails :already_here("Dev")
}

test "a child who has left and come back can't arrive again, though the clock is before it all" {
  var sheet = team(4, "D")
  if each(true, false) { sheet = after(sheet, "Dev", :arrives, 2) }
  sheet = after(after(sheet, "Dev", :leaves, 10), "Dev", :arrives, 20)
  expect after(sheet, "Dev", :arrives, each(20, 39)) fails :already_here("Dev")

  // She can still be late for the time before she leaves, or come back sooner.
  expect after(sheet, "Dev", :arrives, 9).lineups.count(lineup => lineup.is_here[3]) == 21
  expect after(sheet, "Dev", :arrives, 15).lineups[..15] == sheet.lineups[..15]
}

test "a child who has left and come back is refused as before, if the grid has her playing" {
  var sheet = after(after(plan(), "Ann", :leaves, 5), "Ann", :arrives, 20)
  sheet.set_played(each(0, 20))
  expect after(sheet, "Ann", :arrives, 25) fails :plays_before_arriving("Ann")
}

test "an arrival can be put later, as long as the clock hasn't passed it" {
  corrected = after(after(plan(), "Dev", :arrives, 4), "Dev", :arrives, 6)
  expect corrected.lineups.count(lineup => not lineup.is_here[3]) == 6

  // A child who is added during the match is there from the clock, until she's said to arrive.
  var joined = after(plan(), "Ann", :leaves, 5)
  joined.add_player(Player { name: "Eli" })
  expect after(joined, "Eli", :arrives, 12).lineups.count(lineup => not lineup.is_here[4]) == 12
}

test "a child who was never marked away hands back the share of the minutes that she missed" {
  var sheet = plan()
  sheet.set_played(each(0, 5, 8))
  late = after(sheet, "Dev", :arrives, 8, :by_hand)
  expect [0, 1, 2, 3].map(child => tally.share_seconds(late, child)) == [1920, 1920, 1920, 1440]
}

test "a keeper moves in from the outfield if there's none on the bench" {
  var sheet = placed_by_hand(team(3, "GK D"), ["Ann Bo", "Ann Bo", "Ann Bo", "Ann Bo"])
  sheet.set_keeps_goal(2, false)
  expect column_lines(after(sheet, "Ann", :leaves, 35)).last() == "Bo Cy"
  sheet.set_keeps_goal(1, false)
  expect column_lines(after(sheet, "Ann", :leaves, 35)).last() == "- Bo"
}

test "the keeper who moves in is the one who has had least time in goal" {
  var sheet =
    placed_by_hand(team(4, "GK L R"), ["Bo Ann Cy", "Ann Bo Cy", "Ann Bo Cy", "Ann Bo Cy"])
  sheet.set_keeps_goal(3, false)
  expect column_lines(after(sheet, "Ann", :leaves, 35)).last() == "Cy Bo Dev"
}

test "the child who takes over in goal is moved there for the rest of the period" {
  var sheet = placed_by_hand(team(4, "GK L R", turns: 2), ["Ann Bo Dev", "Ann Bo Cy", "Cy Ann Dev"])

  // If Dev won't keep goal, it's Bo who has had least of it, but Cy carries on all the same.
  sheet.set_keeps_goal(3, each(true, false))
  expect column_lines(after(sheet, "Ann", :leaves, 2))[..3]
    == ["Ann Bo Dev", "Cy Bo Dev", "Cy Bo Dev"]
  expect column_lines(after(sheet, "Ann", :leaves, 2, :by_hand))[1..3] == ["- Bo Dev", "- Bo Cy"]
}

test "a repair keeps a later change of keeper that was made by hand" {
  var sheet = placed_by_hand(team(4, "GK L R", turns: 2), ["Ann Bo Dev", "Ann Bo Cy"])
  sheet.set_keeps_goal(3, false)
  sheet.set_played(8)
  sheet.assign(8, 0, 1)
  sheet.set_played(0)
  expect column_lines(after(sheet, "Ann", :leaves, 2))[1..4]
    == ["Cy Bo Dev", "Cy Bo Dev", "Bo Dev Cy"]
}

test "a keeper who carries on from the outfield isn't also the one to move there after the break" {
  sheet = placed_by_hand(team(3, "GK L R", turns: 2), List.filled(4, "Ann Bo Cy"))
  expect keepers(after(sheet, "Ann", :leaves, 2)).starts_with("Ann Bo Bo Cy Cy")
}

test "attendance can be taken on an empty grid, which stays empty" {
  expect column_lines(after(team(3, "D"), "Bo", :leaves, 0)) == ["-", "-", "-", "-"]
}

test "the clock stays where it was just if the grid is empty both before and after" {
  var empty = team(3, "D")
  empty.set_played(each(0, 5))
  expect after(empty, "Bo", each(Event.all), 12).played == empty.played
  expect after(empty, "Bo", :leaves, 12, :gaps).played == 12
  expect after(placed_by_hand(team(3, "D"), ["-", "-", "Bo"]), "Bo", :leaves, 12, :by_hand).played
    == 12

  // A way of revising that finds nobody to send on leaves the grid empty too.
  expect after(team(1, "D"), "Ann", :leaves, 12, :gaps).played == 0
}

test "a child who has to leave early still gets a share of the first half" {
  sheet = filled(after(team(10), "Jo", :leaves, 20))
  expect tally.minutes(sheet, 9) >= 10
}

test "a repair that makes no sense is refused" {
  hurt = after(plan(), "Ann", :leaves, 17)
  expect after(hurt, "Bo", :leaves, 16) fails :already_played(17)
  expect after(hurt, "Bo", :leaves, each(-1, 40)) fails :minute_outside(39)
  expect after(hurt, "Ann", :leaves, 20) fails :already_away("Ann")
  expect after(plan(), "Bo", :arrives, 0) fails :already_here("Bo")
  expect after(plan(), "Bo", :arrives, 5) fails :plays_before_arriving("Bo")
  expect after(hurt, "Bo", :leaves, each(17, 39)).played >= 17
}
