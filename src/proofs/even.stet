// Why fair picks keep the children close to each other, whatever they're owed.
part of planner

spec fn lead(lineups: [Lineup], child: Child, other: Child) -> Int {
  tally.minutes_in(lineups, child) - tally.minutes_in(lineups, other)
}

// The most that a child can lead by, and still be picked ahead of the other.
spec fn leeway(sheet: Sheet) -> Int {
  if has_equal_turns(sheet) or owes_nobody(sheet) { 0 } else { sheet.setup.shortest_turn() - 1 }
}

spec fn is_in_goal(sheet: Sheet, lineup: Lineup, child: Child) -> Bool {
  sheet.setup.goal() is some(goal) and lineup.places.get(goal) == some(some(child))
}

// `after` is a fair fill of a fresh sheet.
spec fn fills_fresh(before: Sheet, after: [Lineup]) -> Bool {
  is_fresh(before) and after.size == before.lineups.size and every minute in 0..after.size {
    after[minute].is_here == before.lineups[minute].is_here
      and after[minute].places.size == before.setup.positions.size
      and if minute < before.played {
        after[minute] == before.lineups[minute]
      } else {
        is_fair_at(before, after, minute, :fill) and wastes_no_place(before, after[minute])
      }
  }
}

spec fn is_even(before: Sheet, after: [Lineup], child: Child, other: Child, until: Int) -> Bool {
  if not 0 <= until <= after.size { return false }
  ahead = lead(after[..until], child, other)
  (if stays_out_of_goal(before, after, child) {
    ahead <= leeway(before) + before.setup.longest_turn()
  })
    and if has_equal_turns(before) and not is_needed_in_goal(before, child) {
      ahead <= before.setup.period_minutes
    }
}

proof fn stays_even(before: Sheet, after: [Lineup]) {
  claim every child in 0..before.squad.size {
    every other in 0..before.squad.size {
      if fills_fresh(before, after) { is_even(before, after, child, other, after.size) }
    }
  } by {
    is_even_so_far(before, after, child, other, after.size)
  }

  claim leeway(before) < before.setup.longest_turn()
  claim leeway(before) + before.setup.longest_turn() <= before.setup.period_minutes
}

// A lead only grows in a turn that the child plays and the other doesn't.
proof fn is_even_so_far(before: Sheet, after: [Lineup], child: Child, other: Child, until: Minute) {
  require fills_fresh(before, after), child < before.squad.size, other < before.squad.size
  require until <= after.size
  decreases until

  claim is_even(before, after, child, other, until)

  if until == 0 { return }
  last = until - 1
  start = last - before.setup.minutes_into_turn(last)
  is_even_so_far(before, after, child, other, start)
  turn_has_one_lineup(before, after, child, last)
  turn_has_one_lineup(before, after, other, last)
  if not after[start].is_playing(child) or after[start].is_playing(other) { return }
  if not is_in_goal(before, after[start], child) {
    leader_waits(before, after, child, other, start)
  } else if has_equal_turns(before) and not is_needed_in_goal(before, child) {
    turn_is_picked(before, after, start)
    keeper_leads_by_this_period(before, after, child, other, start)
  }
}

// Nothing cuts a turn of a fresh sheet, so it's filled as one column.
proof fn turn_has_one_lineup(before: Sheet, after: [Lineup], child: Child, minute: Minute) {
  require fills_fresh(before, after), minute < after.size
  decreases minute

  spec gone = before.setup.minutes_into_turn(minute)
  claim gone <= minute and before.setup.starts_turn(minute - gone)
  claim (minute - gone) % before.setup.period_minutes == minute % before.setup.period_minutes - gone
  claim after[minute] == after[minute - gone]
  claim tally.minutes_in(after[..minute + 1], child)
    == tally.minutes_in(after[..minute - gone], child)
      + if after[minute].places.has(some(child)) { gone + 1 } else { 0 }

  if gone == 0 { return }
  setup.turn_goes_on(before.setup, minute)
  turn_has_one_lineup(before, after, child, minute - 1)
}

proof fn plays_whole_turns(before: Sheet, after: [Lineup], child: Child, start: Minute) {
  require fills_fresh(before, after), has_equal_turns(before)
  require start <= after.size, before.setup.starts_turn(start)
  decreases start

  claim tally.minutes_in(after[..start], child) % before.setup.shortest_turn() == 0

  if start == 0 { return }
  setup.equal_turn_ends(before.setup, start)
  turn_has_one_lineup(before, after, child, start - 1)
  plays_whole_turns(before, after, child, start - before.setup.shortest_turn())
}

// At the start of a turn, all but a goal that's carried on is picked from an empty lineup.
proof fn turn_is_picked(before: Sheet, after: [Lineup], start: Minute) {
  require fills_fresh(before, after), before.played <= start < after.size
  require before.setup.starts_turn(start)

  spec so_far = after[..start] + before.lineups[start..]
  claim every place, holder in after[start].places {
    if holder is some(child) {
      may_take(before, place, child) and every other in 0..before.squad.size {
        if not after[start].places.has(some(other))
            and may_take(before, place, other)
            and (before.setup.goal() != some(place) or start % before.setup.period_minutes == 0) {
          is_as_needy(before, so_far, child, other)
        }
      }
    }
  }

  held = settled(before, so_far, start, :fill)
  prove picks_fairly(before, so_far, held, after[start])
  prove held == with_benched_keeper(before, so_far, start, before.lineups[start].places)
  prove every place, holder in held {
    if holder is some(child) {
      before.setup.goal() == some(place)
        and start % before.setup.period_minutes > 0
        and may_take(before, place, child)
    }
  }
}

// A shortfall can at best make up for a lead of the shortest turn, and the tie then goes to the
// other child.
proof fn leader_waits(before: Sheet, after: [Lineup], child: Child, other: Child, start: Minute) {
  require fills_fresh(before, after), child < before.squad.size, other < before.squad.size
  require start < after.size, before.setup.starts_turn(start)
  require after[start].places.has(some(child)), not after[start].places.has(some(other))
  require not is_in_goal(before, after[start], child)
    or (start % before.setup.period_minutes == 0 and before.squad[other].keeps_goal)

  claim lead(after[..start], child, other) <= leeway(before)

  so_far = after[..start] + before.lineups[start..]
  turn_is_picked(before, after, start)
  prove is_as_needy(before, so_far, child, other)
  prove tally.minutes_in(before.lineups[start..], child) == 0
  prove tally.minutes_in(before.lineups[start..], other) == 0
  prove lead(so_far, child, other) == lead(after[..start], child, other)
  prove every lineup in so_far { tally.part_ms(lineup, child) == tally.part_ms(lineup, other) }
  prove tally.share_in(so_far, child) == tally.share_in(so_far, other)
  prove lead(so_far, child, other) < before.setup.shortest_turn()
  prove if owes_nobody(before) { lead(so_far, child, other) <= 0 }
  if has_equal_turns(before) {
    plays_whole_turns(before, after, child, start)
    plays_whole_turns(before, after, other, start)
    prove lead(after[..start], child, other) % before.setup.shortest_turn() == 0
  }
}

// The keeper only leads a child on the bench by what she has played of this period. Those who were
// behind her at the break were all picked then, so there's room for them until they catch up.
proof fn keeper_leads_by_this_period(
  before: Sheet,
  after: [Lineup],
  keeper: Child,
  other: Child,
  start: Minute,
) {
  require fills_fresh(before, after), keeper < before.squad.size, other < before.squad.size
  require has_equal_turns(before), every player in before.squad { player.keeps_goal }
  require start < after.size, before.setup.starts_turn(start)
  require is_in_goal(before, after[start], keeper), not after[start].places.has(some(other))
  decreases start

  spec gone = start % before.setup.period_minutes
  claim lead(after[..start], keeper, other) <= gone

  if gone == 0 {
    // At the break, she was picked as anyone else is.
    leader_waits(before, after, keeper, other, start)
    return
  }

  if lead(after[..start], keeper, other) <= gone { return }
  earlier = start - before.setup.shortest_turn()
  setup.equal_turn_ends(before.setup, start)
  turn_has_one_lineup(before, after, keeper, start - 1)
  kept_goal_before(before, after, keeper, start)

  // Then everyone who plays now played the turn before, and so did `other`, which is one too many.
  crowd = after[start].places + [some(other)]
  prove picking.sits_out(after[start], other) and before.squad[other].keeps_goal
  prove every at in 0..crowd.size { after[earlier].places.has(crowd[at]) } by {
    if crowd[at] is some(child) and child != keeper and not after[earlier].places.has(some(child)) {
      if child != other { leader_waits(before, after, child, other, start) }
      turn_has_one_lineup(before, after, child, start - 1)
      keeper_leads_by_this_period(before, after, keeper, child, earlier)
    }
  }

  pigeonhole(crowd, holder => holder, after[earlier].places)
}

// Where everyone keeps goal, the gloves only change hands at a break.
proof fn kept_goal_before(before: Sheet, after: [Lineup], keeper: Child, minute: Minute) {
  require fills_fresh(before, after), every player in before.squad { player.keeps_goal }
  require minute < after.size, minute % before.setup.period_minutes > 0
  require is_in_goal(before, after[minute], keeper)

  claim is_in_goal(before, after[minute - 1], keeper)

  goal_is_filled(before, after, minute - 1)
}

proof fn goal_is_filled(before: Sheet, after: [Lineup], minute: Minute) {
  require fills_fresh(before, after), every player in before.squad { player.keeps_goal }
  require before.played <= minute < after.size, before.squad.size > 0
  decreases minute

  claim if before.setup.goal() is some(goal) { after[minute].places[goal] is not none }

  if before.continues_column(minute) { goal_is_filled(before, after, minute - 1) }
}
