import ./samples { placed_by_hand, team }

test "minutes and time in goal are counted from the grid" {
  sheet = placed_by_hand(team(3, "GK D"), ["Ann Bo", "Bo Ann", "Ann Bo", "Ann Cy"])
  expect [0, 1, 2].map(child => minutes(sheet, child)) == [40, 30, 10]
  expect [0, 1, 2].map(child => goal_minutes(sheet, child)) == [30, 10, 0]
  expect goal_minutes(placed_by_hand(team(1, "D"), ["Ann"]), 0) == 0
}

test "a run on the bench ends when the child plays, and empty periods aren't part of one" {
  sheet = placed_by_hand(team(3, "D"), ["Ann", "Ann", "Bo", "Ann"])
  expect [0, 1, 2].map(child => bench_run(sheet, child)) == [1, 2, 4]
  expect bench_run(placed_by_hand(team(2, "D"), ["Ann"]), 1) == 1
}

test "the time that's given out is shared equally" {
  sheet = placed_by_hand(team(3, "GK D"), ["Ann Bo", "Bo Ann", "Ann Bo", "Ann Cy"])
  expect share_seconds(sheet, each(0..3)) == 1600
  expect [0, 1, 2].map(child => seconds_below_share(sheet, child)) == [-800, -200, 1000]
  expect [0, 1, 2].map(child => is_squeezed_out(sheet, child)) == [false, false, true]
  expect share_seconds(placed_by_hand(team(2, "GK D"), ["Ann -"]), 1) == 300
}

test "a shortfall adds to the share, and extra time doesn't take from it" {
  var sheet = placed_by_hand(team(2, "D"), ["Ann", "Bo"])
  sheet.set_carried(0, 7)
  sheet.set_carried(1, -7)
  expect seconds_below_share(sheet, 0) == 420 and seconds_below_share(sheet, 1) == 0
}

test "part of a period ends a run on the bench" {
  var sheet = placed_by_hand(team(2, "D"), ["Ann", "Ann", "Ann", "Ann"])
  sheet.set_played(19)
  sheet.assign(19, 0, 1)
  expect bench_run(sheet, 1) == 2
}

test "a run on the bench counts turns, across a break too, and part of one ends it" {
  var sheet =
    placed_by_hand(team(2, "D", turns: 3), ["Bo", "Ann", "Ann", "Ann", "Ann", "Ann", "Bo"])
  expect [0, 1].map(child => bench_run(sheet, child)) == [1, 5]
  sheet.set_played(16)
  sheet.assign(16, 0, 1)
  expect bench_run(sheet, 1) == 3
}

test "a shortfall counts for the shortest turn at most" {
  var sheet = team(3, "D", turns: 3)
  for child, minutes in [2, 3, 4] { sheet.set_carried(child, minutes) }
  expect [0, 1, 2].map(child => seconds_below_share(sheet, child)) == [120, 180, 180]
}

test "exactly half of a share isn't being squeezed out" {
  var sheet = placed_by_hand(team(2, "D"), ["Ann", "Ann", "Ann", "Bo"])
  expect not is_squeezed_out(sheet, 1)
  sheet.set_played(39)
  sheet.assign(39, 0, 0)
  expect is_squeezed_out(sheet, 1)
}
