// Why fair picks keep the children within a period of each other, whatever they're owed.
part of planner

spec fn lead(lineups: [Lineup], child: Child, other: Child) -> Int {
  tally.minutes_in(lineups, child) - tally.minutes_in(lineups, other)
}

// `after` is a fair fill of a fresh sheet.
spec fn fills_fresh(before: Sheet, after: [Lineup]) -> Bool {
  is_fresh(before) and after.size == before.lineups.size and every minute in 0..after.size {
    after[minute].is_here == before.lineups[minute].is_here
      and if minute < before.played {
        after[minute] == before.lineups[minute]
      } else {
        is_fair_at(before, after, minute)
      }
  }
}

proof fn stays_even(before: Sheet, after: [Lineup]) {
  claim every child in 0..before.squad.size {
    every other in 0..before.squad.size {
      if fills_fresh(before, after) and not is_needed_in_goal(before, child) {
        lead(after, child, other) <= before.setup.period_minutes
      }
    }
  } by {
    leads_by_a_period_at_most(before, after, child, other, before.setup.periods)
  }
}

// At each break, a child leads another by whole periods, and by one at most.
proof fn leads_by_a_period_at_most(
  before: Sheet,
  after: [Lineup],
  child: Child,
  other: Child,
  periods: Size,
) {
  require fills_fresh(before, after), child < before.squad.size, other < before.squad.size
  require not is_needed_in_goal(before, child), periods <= before.setup.periods

  spec length = before.setup.period_minutes
  claim periods * length <= after.size
  claim lead(after[..periods * length], child, other) <= length
  claim lead(after[..periods * length], child, other) % length == 0

  if periods == 0 { return }
  leads_by_a_period_at_most(before, after, child, other, periods - 1)
  start = (periods - 1) * length
  period_has_one_lineup(before, after, child, start, length)
  period_has_one_lineup(before, after, other, start, length)
  so_far = lead(after[..start], child, other)

  // A child who isn't a whole period ahead isn't ahead at all, and so can play one more.
  prove so_far <= 0 or so_far == length
  if so_far == length { leader_waits(before, after, child, other, start) }
}

proof fn period_has_one_lineup(
  before: Sheet,
  after: [Lineup],
  child: Child,
  start: Size,
  count: Size,
) {
  require fills_fresh(before, after), start % before.setup.period_minutes == 0
  require 1 <= count <= before.setup.period_minutes, start + count <= after.size

  claim after[start + count - 1] == after[start]
  claim tally.minutes_in(after[..start + count], child)
    == tally.minutes_in(after[..start], child)
      + if after[start].places.has(some(child)) { count } else { 0 }

  if count == 1 { return }
  period_has_one_lineup(before, after, child, start, count - 1)

  // Nothing cuts a period of a fresh sheet, so it's filled as one column.
  prove before.continues_column(start + count - 1)
}

// A shortfall can at best make up for a lead of one period, and the tie then goes to the other
// child.
proof fn leader_waits(before: Sheet, after: [Lineup], child: Child, other: Child, start: Size) {
  require fills_fresh(before, after), child < before.squad.size, other < before.squad.size
  require not is_needed_in_goal(before, child)
  require start < after.size, start % before.setup.period_minutes == 0
  require lead(after[..start], child, other) == before.setup.period_minutes

  claim if after[start].places.has(some(child)) { after[start].places.has(some(other)) }

  if start < before.played { return }
  so_far = after[..start] + before.lineups[start..]
  prove picks_fairly(before, so_far, before.lineups[start], after[start])
  prove tally.minutes_in(before.lineups[start..], child) == 0
  prove tally.minutes_in(before.lineups[start..], other) == 0
  prove lead(so_far, child, other) == before.setup.period_minutes
  prove every lineup in so_far { tally.part_ms(lineup, child) == tally.part_ms(lineup, other) }
  prove tally.share_in(so_far, child) == tally.share_in(so_far, other)
  prove not is_as_needy(before, so_far, child, other)
}
