import ./samples { column_lines, filled, keepers, placed_by_hand, team }
import ./setup { Setup }
import ./sheet { Player }

test "the bench and the goal are passed around, and those who stay on keep their places" {
  expect column_lines(filled(team(4, "GK L R")))
    == ["Ann Bo Cy", "Dev Bo Ann", "Cy Dev Ann", "Bo Dev Cy"]
}

test "the coach's own picks stay, and count against their share from the start" {
  sheet = filled(placed_by_hand(team(4, "D"), ["-", "-", "-", "Ann"]))
  expect column_lines(sheet) == ["Bo", "Cy", "Dev", "Ann"]
}

test "a shortfall from earlier weeks is made up first, by a period at most" {
  var sheet = team(3, "D")
  sheet.set_carried(2, 12)
  expect column_lines(filled(sheet)) == ["Cy", "Ann", "Bo", "Cy"]
}

test "with too few children, the goal is filled and the last places stay open" {
  expect column_lines(filled(team(2, "L R GK")))[..2] == ["Bo - Ann", "Ann - Bo"]
}

test "the keeper stays for the period, however far below their share the others are" {
  var sheet = placed_by_hand(team(3, "GK", turns: 2), ["Ann"])
  sheet.set_carried(1, 30)
  expect keepers(filled(sheet)) == "Ann Ann Bo Bo Cy Cy Bo Bo"
}

test "a keeper who has left or is unwilling doesn't stay, and the one who takes over does" {
  var sheet = placed_by_hand(team(3, "GK", turns: 3), ["Ann"])
  if each(true, false) { sheet.set_keeps_goal(0, false) } else { sheet = with_absence(sheet, 0, 4) }
  expect keepers(filled(sheet)).starts_with("Ann Bo Bo Cy Cy Cy")
}

test "a change of keeper by hand stands, and the new one stays" {
  sheet = placed_by_hand(team(3, "GK", turns: 3), ["-", "Bo"])
  expect keepers(filled(sheet)).starts_with("Ann Bo Bo Cy")
}

type Few = Int where 1 <= it <= 12

test "from an even start, no two children are more than a period apart" (
  period_count: Few,
  places: Few,
  substitutes: Few,
) {
  positions = List.filled_by(places, place => if place == 0 { "GK" } else { "P{place}" })
  var empty = Sheet(Setup(period_count, 2, positions))
  for child in 0..places + substitutes { empty.add_player(Player { name: "C{child}" }) }

  sheet = filled(empty)
  minutes = sheet.children().map(child => tally.minutes(sheet, child))
  expect minutes.sum() == places * period_count * 2
  expect minutes.all(most => minutes.all(least => most - least <= 2))

  // Nobody sits out twice running unless more than half of the squad is on the bench.
  expect substitutes > places or sheet.children().all(child => tally.bench_run(sheet, child) <= 1)
}

// Small numbers of minutes make ties, and `odd_seconds` breaks them.
data Member { keeps_goal: Bool, owed_minutes: i8, odd_seconds: i8? }
type Members = List<Member> where 1 <= it.size <= 14
type Upto6 = Int where 1 <= it <= 6

data Match {
  members: Members,
  all_keep_goal: Bool,
  periods: Upto6,
  period_minutes: Upto6,
  places: Upto6,
  goal: Upto6?,
  periods_gone: u8,
}

// Everyone is there throughout, and the grid is filled from kick-off or a break.
fn freshly_filled(day: Match, turns: Int) -> Sheet {
  positions =
    List.filled_by(day.places, place => if day.goal == place + 1 { "GK" } else { "P{place}" })
  var empty = Sheet(Setup(day.periods, day.period_minutes, positions, turns))
  for child, member in day.members {
    empty.add_player(Player {
      name: "C{child}",
      keeps_goal: day.all_keep_goal or member.keeps_goal,
      carried: i32(60 * Int(member.owed_minutes) + (member.odd_seconds else 0)),
    })
  }

  empty.set_played(day.periods_gone % day.periods * day.period_minutes)
  filled(empty)
}

// How many more minutes the child has than whoever has fewest.
fn lead_of(sheet: Sheet, child: Child) -> Int {
  minutes = sheet.children().map(each => sheet.lineups.count(lineup => lineup.is_playing(each)))
  minutes[child] - (minutes.min() else panic("the squad has this child"))
}

fn goes_in_goal(sheet: Sheet, child: Child) -> Bool {
  goal = sheet.setup.positions.find("GK") else return false
  sheet.lineups.any(lineup => lineup.places[goal] == some(child))
}

test "only a needed keeper, or one in unequal turns, gets more than a period ahead" (day: Match) {
  set_time_limit(120s)
  for turns in 1..=day.period_minutes {
    sheet = freshly_filled(day, turns)
    has_few_keepers =
      sheet.setup.positions.has("GK") and sheet.squad.any(player => not player.keeps_goal)
    for child, player in sheet.squad {
      if has_few_keepers and player.keeps_goal { continue }
      if day.period_minutes % turns > 0 and goes_in_goal(sheet, child) { continue }
      expect lead_of(sheet, child) <= day.period_minutes
    }
  }
}

test "a child who stays out of goal leads by a turn at most, or under two if unequal and owed" (
  day: Match,
) {
  set_time_limit(120s)
  var unowed = day
  for edit member in unowed.members {
    member = Member { ..member, owed_minutes: 0, odd_seconds: none }
  }

  for turns in 1..=day.period_minutes {
    longest = day.period_minutes.ceil_div(turns)
    most = if day.period_minutes % turns > 0 { 2 * longest - 1 } else { longest }
    for (sheet, limit) in [
      (freshly_filled(day, turns), most),
      (freshly_filled(unowed, turns), longest),
    ] {
      expect sheet.children()
        .all(child => goes_in_goal(sheet, child) or lead_of(sheet, child) <= limit)
    }
  }
}

test "the rest of a period that has begun goes by Short too, even if that's over a period ahead" {
  var sheet = team(2, "D")
  sheet.set_carried(1, 10)
  sheet.set_played(25)
  expect column_lines(filled(sheet))[3..] == ["Bo", "Bo"]
}

test "where fairness leaves a choice, the earlier plan says who plays, and where" {
  (size, positions, lines) = each(
    (3, "D", ["Cy", "Bo", "Ann", "Bo"]),
    (2, "L R", ["Bo Ann", "Ann Bo", "Ann Bo", "Bo Ann"]),
    (2, "GK D", ["Bo Ann", "Bo Ann", "Bo Ann", "Ann Bo"]),
  )
  var sheet = team(size, positions)
  earlier = placed_by_hand(sheet, lines)
  fill_gaps(edit sheet, earlier.lineups)
  expect sheet == earlier
}

fn with_absence(take sheet: Sheet, child: Child, from: Minute, to: Minute = 40) -> Sheet {
  sheet.mark_away(child, from)
  sheet.mark_back(child, to)
  sheet
}

test "of those with no minutes, the next to leave goes first, even before the earlier plan" {
  var sheet = with_absence(with_absence(team(3, "D"), 1, 30), 2, 20, to: each(30, 40))
  fill_gaps(edit sheet, placed_by_hand(team(3, "D"), ["Ann", "Ann", "Ann", "Ann"]).lineups)
  expect column_lines(sheet)[..3] == ["Cy", "Bo", "Ann"]
}

test "leaving early only breaks a tie, and only for a child with no minutes" {
  var sheet = with_absence(team(2, "D"), 1, 10)
  sheet.set_carried(0, 1)
  expect column_lines(filled(sheet)) == ["Ann", "Ann", "Ann", "Ann"]
  expect tally.is_squeezed_out(filled(sheet), 1)

  // Each has had a period when the third is filled, and Ann has waited longer.
  sheet = placed_by_hand(with_absence(team(2, "D"), 1, 30), ["Ann", "Bo"])
  expect column_lines(filled(sheet))[2] == "Ann"
}

test "with no earlier plan, a tie goes to the longest off the field, and then to the most owed" {
  expect column_lines(filled(placed_by_hand(team(2, "D"), ["Bo", "Ann"])))
    == ["Bo", "Ann", "Bo", "Ann"]

  var sheet = team(2, "D")
  sheet.set_carried(0, -5)
  expect column_lines(filled(sheet))[0] == "Bo"
}
