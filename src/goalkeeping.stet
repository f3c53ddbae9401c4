// Decides who gets an open goal.
part of planner

// Whoever kept goal in the minute before, if no break has come and she's there and willing.
pub spec fn carrying_on(sheet: Sheet, grid: [Lineup], minute: Int) -> Child? {
  if not 0 < minute < grid.size or minute % sheet.setup.period_minutes == 0 { return none }
  goal = sheet.setup.goal() else return none
  some(some(keeper)) = grid[minute - 1].places.get(goal) else return none
  is_willing = sheet.squad.get(keeper)?.keeps_goal == some(true)
  if is_willing and grid[minute].is_here.get(keeper) == some(true) { keeper } else { none }
}

spec fn with_keeper(places: [Child?], goal: Int, keeper: Child) -> [Child?] {
  if not 0 <= goal < places.size { return places }
  places
    .map(holder => if holder == some(keeper) { none } else { holder })
    .with_item_at(goal, keeper)
}

// An open goal is the last keeper's, if she has no other place.
spec fn with_benched_keeper(
  sheet: Sheet,
  grid: [Lineup],
  minute: Int,
  places: [Child?],
) -> [Child?] {
  goal = sheet.setup.goal() else return places
  keeper = carrying_on(sheet, grid, minute) else return places
  if places.get(goal) is not some(none) or places.has(some(keeper)) { return places }
  places.with_item_at(goal, keeper)
}

// The places that are held before anyone is picked, which include the last keeper's.
spec fn settled(sheet: Sheet, so_far: [Lineup], minute: Int, job: Job) -> [Child?] {
  opaque
  lineup = so_far.get(minute) else return []
  goal = sheet.setup.goal() else return lineup.places
  keeper = carrying_on(sheet, so_far, minute) else return lineup.places
  if job is :repair(gaps)
      and gaps.lineups.get(minute) is some(gapped)
      and gapped.places.get(goal) is some(none)
      and lineup.places.get(goal) != some(some(keeper)) {
    with_keeper(gapped.places, goal, keeper)
  } else {
    with_benched_keeper(sheet, so_far, minute, lineup.places)
  }
}

// Nothing has changed, or else a keeper has moved from the outfield into an open goal.
spec fn at_most_covers_goal(sheet: Sheet, was: [Child?], now: [Child?]) -> Bool {
  if now == was { return true }
  goal = sheet.setup.goal() else return false
  some(some(keeper)) = now.get(goal) else return false
  now.size == was.size
    and was[goal] is none
    and was.has(some(keeper))
    and sheet.squad.get(keeper)?.keeps_goal == some(true)
    and every place in 0..was.size {
      place == goal or now[place] == if was[place] == some(keeper) { none } else { was[place] }
    }
}

// If the goal is open and no keeper is on the bench, one moves there from the outfield. That opens
// a place which anyone can take. The fill takes the move back if another keeper turns out to carry
// on.
fn with_goal_covered(gaps: Sheet) -> Sheet {
  claim result.differs_only_in_lineups(gaps) and result.keeps_attendance(gaps)
  claim result.keeps_places_before(gaps.played, gaps)
  claim every minute in 0..gaps.lineups.size {
    at_most_covers_goal(gaps, gaps.lineups[minute].places, result.lineups[minute].places)
  }

  var sheet = gaps
  goal = sheet.setup.goal() else return sheet
  keepers = sheet.children().filter(child => sheet.squad[child].keeps_goal)
  for column in sheet.columns() {
    lineup = sheet.lineups[column.from]
    if column.from < sheet.played or lineup.places[goal] is not none { continue }
    if keepers.any(child => lineup.is_on_bench(child)) { continue }

    playing = keepers.filter(child => lineup.is_playing(child))
    last = last_keeper(sheet, column.from)
    keeper =
      playing.min_by(child => (last != some(child), tally.goal_minutes(sheet, child))) else continue
    spec so_far = sheet
    sheet.assign(column.from, goal, keeper) catch _ { panic("the column hasn't been played") }

    // The goal was open, so no earlier move has touched this column.
    prove so_far.lineups[column.from].places == gaps.lineups[column.from].places

    // So this move is all that has changed in it.
    prove at_most_covers_goal(
      gaps,
      so_far.lineups[column.from].places,
      sheet.lineups[column.from].places,
    )
  }

  sheet
}

// If a repair left the goal open in `lineup`, and the sheet doesn't have the last keeper in it,
// this is the lineup to fill. She's moved if she's in the outfield, and nobody else is.
fn with_last_keeper(sheet: Sheet, minute: Minute, take lineup: Lineup) -> Lineup? {
  goal = try sheet.setup.goal()
  keeper = try last_keeper(sheet, minute)
  if lineup.places[goal] is not none or sheet.lineups[minute].places[goal] == some(keeper) {
    return none
  }

  if lineup.is_playing(keeper) { lineup.put(goal, keeper) }
  lineup
}

// Whoever kept goal in the minute before, if that was in this period and she's there and willing.
pub fn last_keeper(sheet: Sheet, minute: Minute) -> Child? {
  require minute < sheet.lineups.size

  claim result == carrying_on(sheet, sheet.lineups, minute)

  if sheet.setup.starts_period(minute) { return none }
  keeper = try sheet.lineups[minute - 1].places[try sheet.setup.goal()]
  if sheet.lineups[minute].is_here[keeper] and sheet.squad[keeper].keeps_goal {
    keeper
  } else {
    none
  }
}
