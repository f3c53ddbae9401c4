// Fills a sheet's open places, one column at a time.
part proofs/even, proofs/picks

import ./lineup { Child, Lineup }
import ./picking { Choice, Standing }
import ./setup { Minute }
import ./sheet { Column, Sheet }
import ./tally

// No place is open while a child who could take it sits on the bench.
pub spec fn wastes_no_place(sheet: Sheet, lineup: Lineup) -> Bool {
  every place in 0..lineup.places.size {
    every child in 0..sheet.squad.size {
      if lineup.places[place] is none and picking.sits_out(lineup, child) {
        sheet.setup.goal() == some(place) and not sheet.squad[child].keeps_goal
      }
    }
  }
}

// Everyone who held a place still does, and nobody has come or gone.
pub spec fn only_adds(before: Lineup, after: Lineup) -> Bool {
  after.is_here == before.is_here
    and after.places.size == before.places.size
    and every place in 0..before.places.size {
      before.places[place] is none or after.places[place] == before.places[place]
    }
}

spec fn may_take(sheet: Sheet, place: Int, child: Child) -> Bool {
  child < sheet.squad.size
    and (sheet.squad[child].keeps_goal or not (sheet.setup.goal() is some(goal) and goal == place))
}

spec fn below_share(sheet: Sheet, grid: [Lineup], child: Child) -> Int {
  opaque
  tally.below_share_in(
    grid,
    child,
    sheet.squad.get(child)?.carried else 0,
    sheet.setup.shortest_turn(),
  )
}

// The child is further below their share than the other, or as far and with no more minutes.
spec fn is_as_needy(sheet: Sheet, grid: [Lineup], child: Child, other: Child) -> Bool {
  gap = below_share(sheet, grid, child) - below_share(sheet, grid, other)
  gap > 0 or (gap == 0 and tally.minutes_in(grid, child) <= tally.minutes_in(grid, other))
}

// Whoever got an open place may take it, and by the figures of the grid `so_far`, is as needy as
// anyone who may take it and was left on the bench.
spec fn picks_fairly(sheet: Sheet, so_far: [Lineup], before: Lineup, after: Lineup) -> Bool {
  opaque
  only_adds(before, after)
    and after.is_here.size == sheet.squad.size
    and fills_goal_first(sheet, before, after)
    and every place in 0..before.places.size {
      if before.places[place] is none and after.places[place] is some(picked) {
        may_take(sheet, place, picked) and every child in 0..sheet.squad.size {
          if picking.sits_out(after, child) and may_take(sheet, place, child) {
            is_as_needy(sheet, so_far, picked, child)
          }
        }
      }
    }
}

// The goal isn't left open because the keepers on the bench were sent on elsewhere.
spec fn fills_goal_first(sheet: Sheet, before: Lineup, after: Lineup) -> Bool {
  before.is_here.size == sheet.squad.size
    and if sheet.setup.goal() is some(goal) and after.places.get(goal) is some(none) {
      every child in 0..sheet.squad.size {
        not (picking.sits_out(before, child) and sheet.squad[child].keeps_goal)
      }
    }
}

// A column is picked when those before it are filled and the rest are as they were, and it's picked
// for all of its minutes.
spec fn is_fair_at(before: Sheet, after: [Lineup], minute: Int) -> Bool {
  opaque
  0 <= minute < after.size
    and after.size == before.lineups.size
    and if before.continues_column(minute) {
      after[minute] == after[minute - 1]
    } else {
      picks_fairly(
        before,
        after[..minute] + before.lineups[minute..],
        before.lineups[minute],
        after[minute],
      )
    }
}

// **Furthest below first,** in every column that hasn't been played.
pub spec fn fills_fairly(before: Sheet, after: Sheet) -> Bool {
  every minute in before.played..before.lineups.size { is_fair_at(before, after.lineups, minute) }
}

// The grid is empty, everyone is there throughout, and the clock is at kick-off or a break.
spec fn is_fresh(sheet: Sheet) -> Bool {
  sheet.has_empty_grid()
    and sheet.played % sheet.setup.period_minutes == 0
    and every lineup in sheet.lineups {
      every is_here in lineup.is_here { is_here }
    }
}

// The child is a keeper, in a match that has a goal and a squad where not everyone keeps it.
spec fn is_needed_in_goal(sheet: Sheet, child: Child) -> Bool {
  sheet.setup.goal() is not none
    and sheet.squad.get(child)?.keeps_goal == some(true)
    and not every player in sheet.squad { player.keeps_goal }
}

// Fills the open places in the minutes that haven't been played. `planned` is an earlier plan for
// the same match, which is followed wherever fairness leaves a choice.
//
// A repair also passes `gaps`, which is this sheet before any keeper was moved into an open goal.
// Who carries on in goal may not be known until the column before is filled, so she's moved here.
pub fn fill(edit sheet: Sheet, planned: [Lineup], gaps: Sheet? = none) {
  claim sheet.differs_only_in_lineups(old sheet)
  claim every minute in 0..sheet.played { sheet.lineups[minute] == (old sheet).lineups[minute] }
  claim every minute in sheet.played..sheet.lineups.size {
    only_adds((old sheet).lineups[minute], sheet.lineups[minute])
      and wastes_no_place(sheet, sheet.lineups[minute])
  }

  claim fills_fairly(old sheet, sheet)

  // **Nobody is squeezed out by what others are owed.**
  claim every child in 0..sheet.squad.size {
    every other in 0..sheet.squad.size {
      if is_fresh(old sheet) and not is_needed_in_goal(old sheet, child) {
        tally.minutes_in(sheet.lineups, child)
          <= tally.minutes_in(sheet.lineups, other) + sheet.setup.period_minutes
      }
    }
  }

  var next = sheet.played
  while next < sheet.lineups.size {
    // The columns so far are fair, and `next` begins another.
    invariant not (old sheet).continues_column(next)
      and every minute in sheet.played..next { is_fair_at(old sheet, sheet.lineups, minute) }
    invariant every minute in 0..sheet.lineups.size {
      if sheet.played <= minute < next {
        only_adds((old sheet).lineups[minute], sheet.lineups[minute])
          and wastes_no_place(sheet, sheet.lineups[minute])
      } else {
        sheet.lineups[minute] == (old sheet).lineups[minute]
      }
    }

    var column = Column { from: next, to: sheet.column_at(next).to }, start = sheet.lineups[next]
    if gaps is some(unmoved)
        and with_last_keeper(sheet, next, unmoved.lineups[next]) is some(moved) {
      column.to = min(column.to, unmoved.column_at(next).to)
      start = moved
    }

    spec so_far = sheet
    sheet.set_lineup(column, picked(sheet, next, start, planned[next]))
    proof column_keeps_it_fair(old sheet, so_far, sheet, column)
    next = column.to
  }

  proof stays_even(old sheet, sheet.lineups)
}

// If a repair left the goal open in `lineup`, and the sheet doesn't have the last keeper in it,
// this is the lineup to fill. She's moved if she's in the outfield, and nobody else is.
fn with_last_keeper(sheet: Sheet, minute: Minute, take lineup: Lineup) -> Lineup? {
  goal = try sheet.setup.goal()
  keeper = try last_keeper(sheet, minute)
  if lineup.places[goal] is not none or sheet.lineups[minute].places[goal] == some(keeper) {
    return none
  }

  if lineup.is_playing(keeper) { lineup.put(goal, keeper) }
  lineup
}

// Fills `start`, which is what's settled of this minute's lineup. If the last keeper is on its
// bench, an open goal is hers.
fn picked(sheet: Sheet, minute: Minute, take start: Lineup, planned: Lineup) -> Lineup {
  choice = choice_at(sheet, minute, planned)
  usual = picking.filled(start, choice)
  goal = choice.goal else return usual
  keeper = last_keeper(sheet, minute) else return usual
  if start.places[goal] is not none or start.is_playing(keeper) { return usual }

  // Placing her first can change where the others stand, which with one turn it mustn't do
  // needlessly.
  if sheet.setup.turns == 1 and usual.places[goal] == some(keeper) { return usual }
  start.put(goal, keeper)
  picking.filled(start, choice)
}

// Whoever kept goal in the minute before, if that was in this period and she's there and willing.
pub fn last_keeper(sheet: Sheet, minute: Minute) -> Child? {
  if sheet.setup.starts_period(minute) { return none }
  keeper = try sheet.lineups[minute - 1].places[try sheet.setup.goal()]
  if sheet.lineups[minute].is_here[keeper] and sheet.squad[keeper].keeps_goal {
    keeper
  } else {
    none
  }
}

fn choice_at(sheet: Sheet, minute: Minute, planned: Lineup) -> Choice {
  claim result.goal == sheet.setup.goal() and result.standings.size == sheet.squad.size
  claim every child in 0..sheet.squad.size {
    result.standings[child].below_share == below_share(sheet, sheet.lineups, child)
      and result.standings[child].tie_break.0 == -tally.minutes_in(sheet.lineups, child)
      and result.standings[child].keeps_goal == sheet.squad[child].keeps_goal
  }

  var standings = List<Standing>()
  for child, player in sheet.squad {
    minutes = tally.minutes(sheet, child)
    standings.push(Standing {
      below_share: tally.seconds_below_share(sheet, child),
      keeps_goal: player.keeps_goal,
      goal_minutes: tally.goal_minutes(sheet, child),
      // Fewer minutes come before the earlier plan, which a late child was never in.
      tie_break: (
        -minutes,
        if minutes == 0 { -next_departure(sheet, child, minute) } else { 0 },
        planned.is_playing(child),
        minutes_waiting(sheet, child, minute),
        player.carried,
      ),
    })
  }

  Choice {
    goal: sheet.setup.goal(),
    standings,
    wishes: [staying_put(sheet, minute), planned.places],
  }
}

// The first minute from now that the child isn't there for, or else the end of the match.
fn next_departure(sheet: Sheet, child: Child, now: Minute) -> Int {
  stay = sheet.lineups[now..].find_where(lineup => not lineup.is_here[child])
    else return sheet.lineups.size
  now + stay
}

fn minutes_waiting(sheet: Sheet, child: Child, now: Minute) -> Int {
  last_played = sheet.lineups[..now].find_last_where(lineup => lineup.is_playing(child)) else -1
  now - 1 - last_played
}

// Those who stay on keep their positions, except that the goal is passed around at a break.
fn staying_put(sheet: Sheet, minute: Minute) -> List<Child?> {
  if minute == 0 { return sheet.lineups[0].places }
  var places = sheet.lineups[minute - 1].places
  if sheet.setup.starts_period(minute) and sheet.setup.goal() is some(goal) { places[goal] = none }
  places
}
