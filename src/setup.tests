fn turn_lengths(setup: Setup) -> List<Int> {
  var lengths = List<Int>()
  for minute in 0..setup.length() {
    if setup.starts_turn(minute) { lengths.push(0) }
    lengths[lengths.size - 1] += 1
  }

  lengths
}

expect turn_lengths(Setup(2, 25, ["D"], 3)) == [9, 8, 8, 9, 8, 8]

test "a period's turns are as equal as possible, with the longer ones first" {
  for minutes in 1..=60 {
    for turns in 1..=minutes {
      setup = Setup(2, minutes, ["D"], turns)
      lengths = turn_lengths(setup)
      expect lengths.size == 2 * turns and lengths[..turns] == lengths[turns..]
      expect lengths[..turns].reversed().is_sorted() and lengths[0] - lengths[turns - 1] <= 1
      expect setup.shortest_turn() == lengths[turns - 1]
    }
  }
}
