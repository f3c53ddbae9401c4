// Judges a fill or a repair by the words of the spec, README.md and NOTES.md. It works on plain
// lists, with no rounding, and calls none of the code that it judges.
import ./repair { Repair }
import ./sheet { Sheet }

pub data Row { places: List<Size?>, is_here: List<Bool> }

fn Row.has_on_bench(self, child: Size) -> Bool { @is_here[child] and not @places.has(some(child)) }

// The grid, with a row for each minute.
pub fn rows_of(sheet: Sheet) -> List<Row> {
  sheet.lineups.map(lineup => Row { places: lineup.places, is_here: lineup.is_here })
}

pub const one_second = 1.0 / 60.0

// Today's share less today's time, in minutes.
pub fn short_today(rows: [Row], child: Size) -> F64 {
  var short = 0.0
  for row in rows {
    for holder in row.places {
      if holder == some(child) { short -= 1.0 }
      if holder is not none and row.is_here[child] {
        short += 1.0 / F64(row.is_here.count(is_here => is_here))
      }
    }
  }

  short
}

pub fn below_share(sheet: Sheet, rows: [Row], child: Size) -> F64 {
  owed = F64(sheet.squad[child].carried) / 60.0
  shortest = turn_lengths(sheet)[sheet.setup.turns - 1]
  short_today(rows, child) + owed.clamp(0.0, F64(shortest))
}

fn goal_of(sheet: Sheet) -> Size? { sheet.setup.positions.find("GK") }

// A period's minutes are dealt out to its turns like cards.
pub fn turn_lengths(sheet: Sheet) -> List<Int> {
  var lengths = List.filled(sheet.setup.turns, 0)
  for minute in 0..sheet.setup.period_minutes { lengths[minute % lengths.size] += 1 }
  lengths
}

fn begins_turn(sheet: Sheet, minute: Size) -> Bool {
  var left = Int(minute % sheet.setup.period_minutes)
  for length in turn_lengths(sheet) {
    if left > 0 { left -= length }
  }

  left == 0
}

// Checks that `after` is `start` with its open places given out fairly, from left to right. In a
// repair, `start` is `gaps` with keepers moved into goal, and the last keeper's move overrules
// those.
pub fn check_fill(start: [Row], after: Sheet, gaps: [Row] = []) {
  filled = rows_of(after)
  expect filled[..after.played] == start[..after.played]
  var settled = copy start
  for minute in after.played..start.size {
    if not gaps.is_empty()
        and goal_of(after) is some(goal)
        and gaps[minute].places[goal] is none
        and carrying_on(after, filled, minute) is some(keeper) {
      settled[minute] = gaps[minute]
      if gaps[minute].places.find(some(keeper)) is some(place) {
        settled[minute].places.swap(goal, place)
      }
    }

    if begins_turn(after, minute)
        or minute == after.played
        or start[minute] != start[minute - 1]
        or settled[minute] != settled[minute - 1] {
      check_picks(after, filled[..minute] + settled[minute..], minute, filled[minute])
    } else {
      expect filled[minute] == filled[minute - 1]
    }
  }
}

// The keeper of the minute before, unless a break has come or she can't carry on.
fn carrying_on(sheet: Sheet, rows: [Row], minute: Size) -> Size? {
  if minute % sheet.setup.period_minutes == 0 { return none }
  keeper = try rows[minute - 1].places[try goal_of(sheet)]
  if rows[minute].is_here[keeper] and sheet.squad[keeper].keeps_goal { keeper } else { none }
}

// `so_far` is the grid just before this minute's column was filled.
fn check_picks(sheet: Sheet, so_far: [Row], minute: Size, row: Row) {
  was = so_far[minute]
  expect row.is_here == was.is_here
  for place, holder in row.places {
    if was.places[place] is not none {
      expect holder == was.places[place]
      continue
    }

    is_goal = goal_of(sheet) == some(place)
    if is_goal and carrying_on(sheet, so_far, minute) is some(keeper) and was.has_on_bench(keeper) {
      expect holder == some(keeper)
      continue
    }

    if holder is some(picked) { expect not is_goal or sheet.squad[picked].keeps_goal }
    for child, player in sheet.squad {
      if is_goal and not player.keeps_goal { continue }

      // The goal goes first, so it isn't left open by a keeper who is sent on elsewhere.
      if is_goal and was.has_on_bench(child) { expect holder is not none }
      if row.has_on_bench(child) {
        expect holder is some(picked)
          and below_share(sheet, so_far, picked)
            > below_share(sheet, so_far, child) - 2.0 * one_second
          and not has_less_time_left(sheet, so_far, minute, child, picked)
      }
    }
  }
}

// Whether the two are level and have no minutes, and `child` is the first who has to go.
fn has_less_time_left(sheet: Sheet, rows: [Row], minute: Size, child: Size, rival: Size) -> Bool {
  gap = below_share(sheet, rows, child) - below_share(sheet, rows, rival)
  first_gone = rows[minute..].first_where(row => not (row.is_here[child] and row.is_here[rival]))
  gap.abs() < 1.0e-9
    and not rows.any(row => row.places.has(some(child)) or row.places.has(some(rival)))
    and first_gone?.is_here[rival] == true
}

pub fn allows(sheet: Sheet, repair: Repair) -> Bool {
  rows = rows_of(sheet)
  if repair.minute < sheet.played { return false }
  if repair.event is :leaves {
    return rows[repair.minute..].any(row => row.is_here[repair.child])
  }

  if not rows[repair.minute].is_here[repair.child] { return true }
  if next_departure(rows, Repair { ..repair, minute: 0 }) < repair.minute { return false }
  locked = rows[..sheet.played]
  if locked.any(row => row.is_here[repair.child] != rows[0].is_here[repair.child]) { return false }
  repair.minute > 0 and not rows[..repair.minute].any(row => row.places.has(some(repair.child)))
}

pub fn check_repair(before: Sheet, repair: Repair, take after: Sheet) {
  both = rows_of(before) + rows_of(after)
  has_anyone = both.any(row => row.places.any(holder => holder is not none))
  expect after.played == if has_anyone { repair.minute } else { before.played }
  expect after.squad == before.squad

  // Wherever the clock is, only the minutes from the repair on are given out.
  after.set_played(repair.minute)
  var rows = rows_of(before)
  record_event(edit rows, repair)
  if repair.scope is :by_hand {
    expect rows_of(after) == rows
    return
  }

  var is_afresh = repair.scope is :from_now
  for minute in repair.minute..rows.size {
    if repair.scope is :from_turn and begins_turn(before, minute) { is_afresh = true }

    if not is_afresh { continue }
    is_keeper_there = List
      .filled_by(
        before.squad.size,
        child => before.squad[child].keeps_goal and rows[minute].is_here[child],
      )
      .has(true)
    for place, edit holder in rows[minute].places {
      if is_keeper_there or goal_of(before) != some(place) { holder = none }
    }
  }

  gaps = copy rows
  if goal_of(before) is some(goal) { move_keepers(edit rows, goal, after) }
  check_fill(rows, after, gaps)
}

// The first minute after the repair at which its child is due to leave, or else the match's end.
pub fn next_departure(rows: [Row], repair: Repair) -> Int {
  for minute in repair.minute + 1..rows.size {
    if rows[minute - 1].is_here[repair.child] and not rows[minute].is_here[repair.child] {
      return minute
    }
  }

  rows.size
}

fn record_event(edit rows: List<Row>, repair: Repair) {
  was_never_marked_away = repair.event is :arrives and rows[repair.minute].is_here[repair.child]
  departure = next_departure(rows, repair)
  for minute, edit row in rows {
    if minute < repair.minute {
      if was_never_marked_away { row.is_here[repair.child] = false }
    } else if repair.event is :leaves or minute < departure {
      row.is_here[repair.child] = repair.event is :arrives
      if repair.event is :leaves and row.places.find(some(repair.child)) is some(place) {
        row.places[place] = none
      }
    }
  }
}

// With no keeper on the bench, an open goal goes to the one in the outfield who is carrying on,
// or else who has had least of it.
fn move_keepers(edit rows: List<Row>, goal: Size, sheet: Sheet) {
  start = copy rows
  keepers = List
    .filled_by(sheet.squad.size, child => Size(child))
    .filter(child => sheet.squad[child].keeps_goal)
  for minute in sheet.played..rows.size {
    row = start[minute]
    if not begins_turn(sheet, minute) and minute > sheet.played and row == start[minute - 1] {
      rows[minute] = rows[minute - 1]
    } else if row.places[goal] is none and not keepers.any(child => row.has_on_bench(child)) {
      least_used = keepers
        .filter(child => row.places.has(some(child)))
        .min_by(child => rows.count(other => other.places[goal] == some(child)))
      keeper = carrying_on(sheet, rows, minute) else least_used
      if keeper is some(child) and row.places.find(some(child)) is some(place) {
        rows[minute].places.swap(goal, place)
      }
    }
  }
}
