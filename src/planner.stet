// Fills a sheet's open places, one column at a time.
part goalkeeping, proofs/even, proofs/picks

import ./attendance
import ./lineup { Child, Lineup }
import ./picking { Choice, Standing }
import ./setup { Minute, Place }
import ./sheet { Column, Sheet }
import ./tally

// What the places are being filled for. A repair has its `gaps`, which is the sheet before any
// keeper was moved into an open goal.
type Job = fill | repair(gaps: Sheet)

// The sheet as the caller gave it, with no keeper moved.
spec fn as_given(sheet: Sheet, job: Job) -> Sheet {
  if job is :repair(gaps) { gaps } else { sheet }
}

// No place is open while a child who could take it sits on the bench.
pub spec fn wastes_no_place(sheet: Sheet, lineup: Lineup) -> Bool {
  every place in 0..lineup.places.size {
    every child in 0..sheet.squad.size {
      if lineup.places[place] is none and picking.sits_out(lineup, child) {
        sheet.setup.goal() == some(place) and not sheet.squad[child].keeps_goal
      }
    }
  }
}

// Everyone who held a place still does, and nobody has come or gone.
pub spec fn only_adds(before: Lineup, after: Lineup) -> Bool {
  after.is_here == before.is_here
    and after.places.size == before.places.size
    and every place in 0..before.places.size {
      before.places[place] is none or after.places[place] == before.places[place]
    }
}

spec fn may_take(sheet: Sheet, place: Int, child: Child) -> Bool {
  child < sheet.squad.size
    and (sheet.squad[child].keeps_goal or not (sheet.setup.goal() is some(goal) and goal == place))
}

spec fn below_share(sheet: Sheet, grid: [Lineup], child: Child) -> Int {
  opaque
  tally.below_share_in(
    grid,
    child,
    sheet.squad.get(child)?.carried else 0,
    sheet.setup.shortest_turn(),
  )
}

// The child is further below their share than the other, or as far and with no more minutes.
spec fn is_as_needy(sheet: Sheet, grid: [Lineup], child: Child, other: Child) -> Bool {
  gap = below_share(sheet, grid, child) - below_share(sheet, grid, other)
  gap > 0 or (gap == 0 and tally.minutes_in(grid, child) <= tally.minutes_in(grid, other))
}

// The places that were `held` still are. Whoever got another may take it, and by the figures of the
// grid `so_far`, is as needy as anyone who may take it and was left on the bench.
spec fn picks_fairly(sheet: Sheet, so_far: [Lineup], held: [Child?], after: Lineup) -> Bool {
  opaque
  after.places.size == held.size
    and after.is_here.size == sheet.squad.size
    and fills_goal_first(sheet, held, after)
    and every place in 0..held.size {
      if held[place] is not none {
        after.places[place] == held[place]
      } else if after.places[place] is some(picked) {
        may_take(sheet, place, picked) and every child in 0..sheet.squad.size {
          if picking.sits_out(after, child) and may_take(sheet, place, child) {
            is_as_needy(sheet, so_far, picked, child)
          }
        }
      }
    }
}

// The goal isn't left open because the keepers on the bench were sent on elsewhere.
spec fn fills_goal_first(sheet: Sheet, held: [Child?], after: Lineup) -> Bool {
  after.is_here.size == sheet.squad.size
    and if sheet.setup.goal() is some(goal) and after.places.get(goal) is some(none) {
      every child in 0..sheet.squad.size {
        held.has(some(child)) or not (after.is_here[child] and sheet.squad[child].keeps_goal)
      }
    }
}

// A repair's moves into goal can join two columns of its gaps, and the last keeper's can part them
// again.
spec fn may_part(job: Job, minute: Int) -> Bool {
  job is :repair(gaps) and not gaps.continues_column(minute)
}

// A column is picked when those before it are filled and the rest are as they were, and it's picked
// for all of its minutes.
spec fn is_fair_at(before: Sheet, after: [Lineup], minute: Int, job: Job) -> Bool {
  opaque
  if not 0 <= minute < after.size or after.size != before.lineups.size { return false }
  if before.continues_column(minute) {
    if after[minute] == after[minute - 1] { return true }
    if not may_part(job, minute) { return false }
  }

  so_far = after[..minute] + before.lineups[minute..]
  picks_fairly(before, so_far, settled(before, so_far, minute, job), after[minute])
}

// **Furthest below first,** in every column that hasn't been played.
spec fn is_fair_throughout(before: Sheet, after: Sheet, job: Job) -> Bool {
  every minute in before.played..before.lineups.size {
    is_fair_at(before, after.lineups, minute, job)
  }
}

pub spec fn fills_fairly(before: Sheet, after: Sheet) -> Bool {
  is_fair_throughout(before, after, :fill)
}

pub spec fn fills_gaps_fairly(gaps: Sheet, after: Sheet) -> Bool {
  is_fair_throughout(with_cover_penciled_in(gaps), after, :repair(gaps))
}

// Everyone who held a place still does, except that a keeper may have moved into an open goal.
pub spec fn only_moves_keeper(sheet: Sheet, before: [Child?], after: [Child?]) -> Bool {
  after.size == before.size and every place in 0..before.size {
    if before[place] is some(child) and after[place] != some(child) {
      sheet.setup.goal() is some(goal)
        and before.get(goal) is some(none)
        and after[goal] == some(child)
        and may_take(sheet, goal, child)
    }
  }
}

// Nobody has come or gone, and nobody has moved except a keeper in a repair.
spec fn keeps_plan(before: Sheet, after: Lineup, minute: Int, job: Job) -> Bool {
  was = before.lineups.get(minute) else return false
  only_adds(was, after)
    or (after.is_here == was.is_here
      and job is :repair(gaps)
      and gaps.lineups.get(minute) is some(gapped)
      and only_moves_keeper(before, gapped.places, after.places))
}

// The grid is empty, everyone is there throughout, and the clock is at kick-off or a break.
spec fn is_fresh(sheet: Sheet) -> Bool {
  sheet.has_empty_grid()
    and sheet.played % sheet.setup.period_minutes == 0
    and every lineup in sheet.lineups {
      every is_here in lineup.is_here { is_here }
    }
}

// The child is a keeper, in a match that has a goal and a squad where not everyone keeps it.
spec fn is_needed_in_goal(sheet: Sheet, child: Child) -> Bool {
  sheet.setup.goal() is not none
    and sheet.squad.get(child)?.keeps_goal == some(true)
    and not every player in sheet.squad { player.keeps_goal }
}

spec fn stays_out_of_goal(sheet: Sheet, grid: [Lineup], child: Child) -> Bool {
  goal = sheet.setup.goal() else return true
  every lineup in grid { lineup.places.get(goal) != some(some(child)) }
}

spec fn has_equal_turns(sheet: Sheet) -> Bool {
  sheet.setup.period_minutes % sheet.setup.turns == 0
}

spec fn owes_nobody(sheet: Sheet) -> Bool {
  every player in sheet.squad { player.carried <= 0 }
}

// Fills the open places in the minutes that haven't been played, and moves nobody.
pub fn fill(edit sheet: Sheet) {
  claim fills_fairly(old sheet, sheet)
  claim every minute, was in (old sheet).lineups { only_adds(was, sheet.lineups[minute]) }

  // **Nobody is squeezed out by what others are owed.**
  claim every child in 0..sheet.squad.size {
    every other in 0..sheet.squad.size {
      if is_fresh(old sheet)
          and not is_needed_in_goal(old sheet, child)
          and (has_equal_turns(old sheet) or stays_out_of_goal(old sheet, sheet.lineups, child)) {
        tally.minutes_in(sheet.lineups, child)
          <= tally.minutes_in(sheet.lineups, other) + sheet.setup.period_minutes
      }
    }
  }

  // **Turns even out the outfield.**
  claim every child in 0..sheet.squad.size {
    every other in 0..sheet.squad.size {
      if is_fresh(old sheet) and stays_out_of_goal(old sheet, sheet.lineups, child) {
        ahead = tally.minutes_in(sheet.lineups, child) - tally.minutes_in(sheet.lineups, other)
        if has_equal_turns(old sheet) or owes_nobody(old sheet) {
          ahead <= sheet.setup.longest_turn()
        } else {
          ahead < 2 * sheet.setup.longest_turn()
        }
      }
    }
  }

  fill_columns(edit sheet, :fill)
  proof stays_even(old sheet, sheet.lineups)
}

// Fills the gaps that a repair has left, for which a keeper may be moved from the outfield into
// goal. The plan from before the repair is followed wherever fairness leaves a choice.
pub fn fill_gaps(edit sheet: Sheet, earlier_plan: [Lineup]) {
  claim fills_gaps_fairly(old sheet, sheet)

  gaps = copy sheet
  sheet = with_cover_penciled_in(gaps)
  fill_columns(edit sheet, :repair(gaps), earlier_plan)
}

fn fill_columns(edit sheet: Sheet, job: Job, earlier_plan: [Lineup] = []) {
  proved require every minute in 0..sheet.lineups.size { is_ready_for(sheet, minute, job) }

  claim sheet.differs_only_in_lineups(old sheet)
  claim every minute in 0..sheet.played { sheet.lineups[minute] == (old sheet).lineups[minute] }
  claim every minute in sheet.played..sheet.lineups.size {
    keeps_plan(old sheet, sheet.lineups[minute], minute, job)
      and wastes_no_place(sheet, sheet.lineups[minute])
  }

  claim is_fair_throughout(old sheet, sheet, job)

  // **The keeper stays.** Only a repair moves her from the outfield.
  claim every minute in sheet.played..sheet.lineups.size {
    was = as_given(old sheet, job).lineups[minute].places
    if sheet.setup.goal() is some(goal)
        and was[goal] is none
        and carrying_on(sheet, sheet.lineups, minute) is some(keeper)
        and (job is :repair(_) or not was.has(some(keeper))) {
      sheet.lineups[minute].places[goal] == some(keeper)
    }
  } by {
    keeper_stays(old sheet, sheet.lineups, minute, job)
  }

  var next = sheet.played
  while next < sheet.lineups.size {
    // The columns so far are fair, and `next` begins another.
    invariant (not (old sheet).continues_column(next) or may_part(job, next))
      and every minute in sheet.played..next { is_fair_at(old sheet, sheet.lineups, minute, job) }
    invariant every minute in 0..sheet.lineups.size {
      if sheet.played <= minute < next {
        keeps_plan(old sheet, sheet.lineups[minute], minute, job)
          and wastes_no_place(sheet, sheet.lineups[minute])
      } else {
        sheet.lineups[minute] == (old sheet).lineups[minute]
      }
    }

    spec so_far = sheet
    column = fill_column(edit sheet, next, earlier_plan.get(next), job)
    proof column_keeps_it_fair(old sheet, so_far, sheet, column, job)
    next = column.to
  }
}

// Fills the column that begins at this minute, and returns it.
fn fill_column(edit sheet: Sheet, from: Minute, planned: Lineup?, job: Job) -> Column {
  proved require sheet.played <= from < sheet.lineups.size
  proved require is_ready_for(sheet, from, job)

  claim sheet.differs_only_in_lineups(old sheet)
  claim result.from == from and from < result.to <= sheet.lineups.size
  claim every minute in from + 1..result.to { (old sheet).continues_column(minute) }
  claim not (old sheet).continues_column(result.to) or may_part(job, result.to)
  claim every minute in 0..sheet.lineups.size {
    sheet.lineups[minute]
      == if from <= minute < result.to { sheet.lineups[from] } else { (old sheet).lineups[minute] }
  }

  claim every minute in from..result.to { keeps_plan(old sheet, sheet.lineups[from], minute, job) }
  claim wastes_no_place(sheet, sheet.lineups[from])
  claim picks_fairly(
    old sheet,
    (old sheet).lineups,
    settled(old sheet, (old sheet).lineups, from, job),
    sheet.lineups[from],
  )

  choice = choice_at(sheet, from, planned)
  start = with_goal_settled(sheet, from, job, choice)
  var column = Column { from, to: sheet.column_at(from).to }

  // Cover can join two columns of the gaps, which are apart again if the goal goes to another
  // child.
  if job is :repair(gaps) and start != sheet.lineups[from] {
    column.to = min(column.to, gaps.column_at(from).to)
  }

  sheet.set_lineup(column, picking.filled(start, choice))
  column
}

fn choice_at(sheet: Sheet, minute: Minute, planned: Lineup?) -> Choice {
  claim result.goal == sheet.setup.goal() and result.standings.size == sheet.squad.size
  claim every child in 0..sheet.squad.size {
    result.standings[child].below_share == below_share(sheet, sheet.lineups, child)
      and result.standings[child].minutes == tally.minutes_in(sheet.lineups, child)
      and result.standings[child].keeps_goal == sheet.squad[child].keeps_goal
  }

  var standings = List<Standing>()
  for child, player in sheet.squad {
    minutes = tally.minutes(sheet, child)
    standings.push(Standing {
      below_share: tally.seconds_below_share(sheet, child),
      minutes,
      must_play_by: if minutes == 0 {
        attendance.next_departure(sheet, child, minute)
      } else {
        none
      },
      is_in_earlier_plan: planned?.is_playing(child) == true,
      minutes_waiting: minutes_waiting(sheet, child, minute),
      seconds_owed: player.carried,
      keeps_goal: player.keeps_goal,
      goal_minutes: tally.goal_minutes(sheet, child),
    })
  }

  var wishes: List<List<Child?>> = [staying_put(sheet, minute)]
  if planned is some(lineup) { wishes.push(lineup.places) }
  Choice { goal: sheet.setup.goal(), standings, wishes }
}

fn minutes_waiting(sheet: Sheet, child: Child, now: Minute) -> Int {
  last_played = sheet.lineups[..now].find_last_where(lineup => lineup.is_playing(child)) else -1
  now - 1 - last_played
}

// Those who stay on keep their positions, except that the goal is passed around at a break.
fn staying_put(sheet: Sheet, minute: Minute) -> List<Child?> {
  if minute == 0 { return sheet.lineups[0].places }
  var places = sheet.lineups[minute - 1].places
  if sheet.setup.starts_period(minute) and sheet.setup.goal() is some(goal) { places[goal] = none }
  places
}
