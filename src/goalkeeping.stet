// Decides who gets an open goal. It goes to the first of these that there is:
//
// 1. The last keeper, who carries on until the break. Only a repair moves her from the outfield.
// 2. In a repair, the cover, who is a keeper from the outfield when there's none on the bench.
// 3. One of the keepers who are picked for the column, which is left to picking.stet.
part of planner

// The lineup that the picks for this minute's column start from. The columns before it are filled.
fn with_goal_settled(sheet: Sheet, minute: Minute, job: Job, choice: Choice) -> Lineup {
  proved require minute < sheet.lineups.size, is_ready_for(sheet, minute, job)
  proved require picking.fits(choice, sheet.lineups[minute])

  var lineup = if job is :repair(gaps) { gaps.lineups[minute] } else { sheet.lineups[minute] }
  if sheet.setup.goal() is some(goal)
      and lineup.places[goal] is none
      and keeper_for(sheet, minute, goal, job) is some(keeper)
      and not is_left_to_picks(sheet, lineup, goal, keeper, choice) {
    lineup.put(goal, keeper)
  }

  lineup
}

// Who gets the open goal, or none if the picks decide.
fn keeper_for(sheet: Sheet, minute: Minute, goal: Place, job: Job) -> Child? {
  lineup = sheet.lineups[minute]
  last = last_keeper(sheet, minute)
  match job {
    :fill => if lineup.is_playing(try last) { none } else { last }
    :repair(_) => {
      cover = lineup.places[goal]
      last else cover
    }
  }
}

// Whoever kept goal in the minute before, if that was in this period and she's there and willing.
fn last_keeper(sheet: Sheet, minute: Minute) -> Child? {
  require minute < sheet.lineups.size

  claim result == carrying_on(sheet, sheet.lineups, minute)

  if sheet.setup.starts_period(minute) { return none }
  keeper = try sheet.lineups[minute - 1].places[try sheet.setup.goal()]
  if sheet.lineups[minute].is_here[keeper] and sheet.squad[keeper].keeps_goal {
    keeper
  } else {
    none
  }
}

// Putting the keeper in goal first changes the order in which the others get their places, and so
// where they stand. Matches of one turn were being planned before the keeper had to stay, and are
// to keep the lineups that they had, so there she's left to the picks if those put her in goal
// anyway. Matches of more turns have always had her placed first.
fn is_left_to_picks(
  sheet: Sheet,
  lineup: Lineup,
  goal: Place,
  keeper: Child,
  choice: Choice,
) -> Bool {
  proved require picking.fits(choice, lineup)

  sheet.setup.turns == 1 and picking.filled(lineup, choice).places[goal] == some(keeper)
}

// Wherever the goal is open and no keeper is on the bench, this moves one there from the outfield,
// which opens a place that anyone can take. It's done for the whole match before any column is
// filled, so that the cover's time in goal counts as planned. `keeper_for` has the last word, since
// who carries on isn't known until the column before is filled.
fn with_cover_penciled_in(gaps: Sheet) -> Sheet {
  claim result.differs_only_in_lineups(gaps) and result.keeps_attendance(gaps)
  claim result.keeps_places_before(gaps.played, gaps)
  claim every minute in 0..gaps.lineups.size {
    at_most_covers_goal(gaps, gaps.lineups[minute].places, result.lineups[minute].places)
  }

  var sheet = gaps
  goal = sheet.setup.goal() else return sheet
  keepers = sheet.children().filter(child => sheet.squad[child].keeps_goal)
  for column in sheet.columns() {
    lineup = sheet.lineups[column.from]
    if column.from < sheet.played or lineup.places[goal] is not none { continue }
    if keepers.any(child => lineup.is_on_bench(child)) { continue }

    playing = keepers.filter(child => lineup.is_playing(child))
    last = last_keeper(sheet, column.from)
    keeper =
      playing.min_by(child => (last != some(child), tally.goal_minutes(sheet, child))) else continue
    spec so_far = sheet
    sheet.assign(column.from, goal, keeper) catch _ { panic("the column hasn't been played") }

    // The goal was open, so no earlier move has touched this column.
    prove so_far.lineups[column.from].places == gaps.lineups[column.from].places

    // So this move is all that has changed in it.
    prove at_most_covers_goal(
      gaps,
      so_far.lineups[column.from].places,
      sheet.lineups[column.from].places,
    )
  }

  sheet
}

// The rest is how the claims speak of the goal.

// Whoever kept goal in the minute before, if no break has come and she's there and willing.
pub spec fn carrying_on(sheet: Sheet, grid: [Lineup], minute: Int) -> Child? {
  if not 0 < minute < grid.size or minute % sheet.setup.period_minutes == 0 { return none }
  goal = sheet.setup.goal() else return none
  some(some(keeper)) = grid[minute - 1].places.get(goal) else return none
  is_willing = sheet.squad.get(keeper)?.keeps_goal == some(true)
  if is_willing and grid[minute].is_here.get(keeper) == some(true) { keeper } else { none }
}

spec fn with_keeper(places: [Child?], goal: Int, keeper: Child) -> [Child?] {
  if not 0 <= goal < places.size { return places }
  places
    .map(holder => if holder == some(keeper) { none } else { holder })
    .with_item_at(goal, keeper)
}

// An open goal is the last keeper's, if she has no other place.
spec fn with_benched_keeper(
  sheet: Sheet,
  grid: [Lineup],
  minute: Int,
  places: [Child?],
) -> [Child?] {
  goal = sheet.setup.goal() else return places
  keeper = carrying_on(sheet, grid, minute) else return places
  if places.get(goal) is not some(none) or places.has(some(keeper)) { return places }
  places.with_item_at(goal, keeper)
}

// The places that are held before anyone is picked, which include the last keeper's.
spec fn settled(sheet: Sheet, so_far: [Lineup], minute: Int, job: Job) -> [Child?] {
  opaque
  lineup = so_far.get(minute) else return []
  goal = sheet.setup.goal() else return lineup.places
  keeper = carrying_on(sheet, so_far, minute) else return lineup.places
  if job is :repair(gaps)
      and gaps.lineups.get(minute) is some(gapped)
      and gapped.places.get(goal) is some(none)
      and lineup.places.get(goal) != some(some(keeper)) {
    with_keeper(gapped.places, goal, keeper)
  } else {
    with_benched_keeper(sheet, so_far, minute, lineup.places)
  }
}

// Nothing has changed, or else a keeper has moved from the outfield into an open goal.
spec fn at_most_covers_goal(sheet: Sheet, was: [Child?], now: [Child?]) -> Bool {
  if now == was { return true }
  goal = sheet.setup.goal() else return false
  some(some(keeper)) = now.get(goal) else return false
  now.size == was.size
    and was[goal] is none
    and was.has(some(keeper))
    and sheet.squad.get(keeper)?.keeps_goal == some(true)
    and every place in 0..was.size {
      place == goal or now[place] == if was[place] == some(keeper) { none } else { was[place] }
    }
}

// In a repair, the sheet has this minute as the gaps do, apart from any cover.
spec fn is_ready_for(sheet: Sheet, minute: Int, job: Job) -> Bool {
  :repair(gaps) = job else return true
  gaps.differs_only_in_lineups(sheet)
    and 0 <= minute < sheet.lineups.size
    and gaps.lineups[minute].is_here == sheet.lineups[minute].is_here
    and at_most_covers_goal(gaps, gaps.lineups[minute].places, sheet.lineups[minute].places)
}
