import ./samples { column_lines, filled, placed_by_hand, team }

fn carried(sheet: Sheet) -> List<Int> { sheet.squad.map(player => Int(player.carried)) }

test "next week has an empty grid, and each child's shortfall or extra time" {
  var sheet = placed_by_hand(team(3, "D"), ["Ann", "Ann", "Bo", "Cy"])
  sheet.set_carried(2, -5)
  sheet.set_played(40)
  following = next(sheet)
  expect carried(following) == [-400, 200, -100]
  expect column_lines(following) == ["-", "-", "-", "-"] and following.played == 0
}

test "a child who was absent keeps their shortfall, and is expected next week" {
  var sheet = team(2, "D")
  sheet.set_carried(1, 7)
  sheet.mark_away(1, from: 0)
  following = next(placed_by_hand(sheet, ["Ann", "Ann", "Ann", "Ann"]))
  expect carried(following) == [0, 420] and following.lineups[0].is_here == [true, true]
}

test "a shortfall that's too large to keep is refused" {
  var sheet = placed_by_hand(team(2, "D"), ["Ann"])
  sheet.set_carried(1, 35_791_394)
  expect next(sheet) fails :too_large
}

test "over a season of filled grids, nobody falls a period behind or is squeezed out" {
  var sheet = team(each(8..=10))
  for _ in 0..30 {
    sheet = filled(sheet)
    expect not sheet.children().any(child => tally.is_squeezed_out(sheet, child))
    sheet = next(sheet)
    expect carried(sheet).all(seconds => seconds.abs() < 600)
  }
}
