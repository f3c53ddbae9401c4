fn everyone_here(places: Size, children: Size) -> Lineup {
  Lineup(places, List.filled(children, true))
}

fn standings(below_share: [Int]) -> List<Standing> {
  below_share.map(below => Standing { below_share: below })
}

test "those furthest below their share come on, unless they're away or already playing" {
  var lineup = Lineup(3, [true, true, false, true, true])
  lineup.put(1, 4)
  choice = Choice { goal: none, standings: standings([-5, 3, 9, -1, 8]) }
  expect filled(lineup, choice).places == [1, 4, 3]
}

test "the goal goes to a keeper, and stays open if there's none" {
  var choice = Choice { goal: 1, standings: standings([9, 8, 1]) }
  choice.standings[0].keeps_goal = false
  choice.standings[1].keeps_goal = false
  expect filled(everyone_here(2, 3), choice).places == [0, 2]
  choice.standings[2].keeps_goal = false
  expect filled(everyone_here(2, 3), choice).places == [0, none]
}

test "a tie goes by the tie break, and then by the order of the squad" {
  var choice = Choice { goal: none, standings: standings([0, 0, 0]) }
  choice.standings[2].minutes_waiting = 1
  expect filled(everyone_here(2, 3), choice).places == [2, 0]
}

test "of those who come on, the one with the least time in goal keeps it, unless another is wished for" {
  var choice = Choice { goal: 0, standings: standings([9, 8, 1]) }
  choice.standings[0].goal_minutes = 10
  expect filled(everyone_here(2, 3), choice).places == [1, 0]
  choice.wishes = [[1, none], [0, none]]
  expect filled(everyone_here(2, 3), choice).places == [0, 1]
}

test "a wish decides where a child plays, but not whether" {
  choice = Choice { goal: none, standings: standings([9, 8, 7, 1]), wishes: [[2, 3, 0]] }
  expect filled(everyone_here(3, 4), choice).places == [2, 1, 0]
}
