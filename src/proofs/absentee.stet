// What adding a child who isn't in the match must never do to the others.
part of week

// **An absentee changes nothing.** The others keep their figures, and carry what they would have.
// The new child carries nothing from this match.
pub proof fn absentee_changes_nothing(before: Sheet, after: Sheet, child: Child) {
  require after.only_adds_absentee(before), child < before.squad.size

  claim tally.minutes(after, child) == tally.minutes(before, child)
  claim tally.share_seconds(after, child) == tally.share_seconds(before, child)
  claim if tally.seconds_below_share(before, child) returns was
      and tally.seconds_below_share(after, child) returns now {
    now == was
  }

  claim owed(after, child) == owed(before, child)
  claim owed(after, before.squad.size) == after.squad[before.squad.size].carried

  same_with_one_away(before.lineups, after.lineups, before.squad.size, child)
}

proof fn same_with_one_away(was: [Lineup], now: [Lineup], absentee: Child, child: Child) {
  require now.size == was.size, child < absentee
  require every minute in 0..was.size {
    was[minute].is_here.size == absentee
      and now[minute].places == was[minute].places
      and now[minute].is_here == was[minute].is_here + [false]
  }

  claim tally.minutes_in(now, child) == tally.minutes_in(was, child)
  claim now.sum(lineup => tally.part_ms(lineup, child))
    == was.sum(lineup => tally.part_ms(lineup, child))
  claim tally.minutes_in(now, absentee) == 0
  claim now.sum(lineup => tally.part_ms(lineup, absentee)) == 0

  if was.is_empty() { return }
  last = was.size - 1
  same_with_one_away(was[..last], now[..last], absentee, child)
  prove tally.part_ms(now[last], child) == tally.part_ms(was[last], child)
}
