// Revises the rest of a match when a child leaves or arrives.
part proofs/earned

import ./attendance { Event }
import ./lineup { Child, Lineup }
import ./planner
import ./refusal { Refusal }
import ./setup { Minute, Setup }
import ./sheet { Sheet }
import ./tally

// How much of the remaining plan is revised.
pub type Scope = gaps | from_turn | from_now | by_hand

pub fn Scope.description(self, setup: Setup) -> Text {
  match self {
    :gaps => "keep the plan and fill its gaps"
    :from_turn if setup.turns == 1 => "plan afresh from the next break"
    :from_turn => "plan afresh from the next turn"
    :from_now => "plan afresh from this minute"
    :by_hand => "leave the gaps for you to fill"
  }
}

pub data Repair { child: Child, event: Event, minute: Minute, scope: Scope }

pub fn Repair.new(sheet: Sheet, child: Child, event: Event, minute: Int) -> Repair {
  if not 0 <= minute < sheet.lineups.size { fail Refusal.minute_outside(sheet.lineups.size - 1) }
  Repair { child, event, minute, scope: usual_scope(sheet, event, minute) }
}

// A child who leaves only makes gaps. One who arrives makes none, and so needs a new plan to get a
// game. If nothing has been planned yet, the coach is just taking attendance.
fn usual_scope(sheet: Sheet, event: Event, minute: Minute) -> Scope {
  if sheet.has_empty_grid() { return :by_hand }
  if event is :leaves { return :gaps }
  if sheet.setup.next_turn(minute) < sheet.lineups.size { :from_turn } else { :from_now }
}

// The child arrives, though the sheet has had them there.
pub spec fn corrects_attendance(sheet: Sheet, repair: Repair) -> Bool {
  repair.event is :arrives
    and sheet.lineups.get(repair.minute)?.is_here.get(repair.child) == some(true)
}

// Who is there in a minute, once the event is entered. The child is away for the rest of the match,
// or there until they're due to leave. Nobody else comes or goes.
spec fn attendance_after(sheet: Sheet, repair: Repair, minute: Int) -> [Bool] {
  lineup = sheet.lineups.get(minute) else return []
  was = lineup.is_here
  if repair.child >= was.size { return was }
  if minute < repair.minute {
    if corrects_attendance(sheet, repair) { was.with_item_at(repair.child, false) } else { was }
  } else if repair.event is :leaves {
    was.with_item_at(repair.child, false)
  } else if sheet.is_away_during(repair.child, repair.minute, minute) {
    was.with_item_at(repair.child, true)
  } else {
    was
  }
}

spec fn records_event(sheet: Sheet, repair: Repair, revised: Sheet) -> Bool {
  revised.lineups.size == sheet.lineups.size
    and repair.child < sheet.squad.size
    and every minute in 0..sheet.lineups.size {
      revised.lineups[minute].is_here == attendance_after(sheet, repair, minute)
    }
}

// By this minute the child has left, at some time after `since`, and hasn't come back.
spec fn has_left(sheet: Sheet, child: Child, since: Int, minute: Int) -> Bool {
  not sheet.lineups[minute].is_here[child]
    and not every earlier in since..minute { not sheet.lineups[earlier].is_here[child] }
}

// Returns the revised sheet. Its clock is at the repair's minute, unless the coach is only taking
// attendance on an empty grid.
pub fn repaired(sheet: Sheet, repair: Repair) -> Sheet {
  require repair.child < sheet.squad.size, repair.minute < sheet.lineups.size

  claim succeeds == (refusal(sheet, repair) is none)

  // From the clock on, a child who is there can always leave, and one who is away can always
  // arrive.
  claim if sheet.played <= repair.minute
      and sheet.lineups[repair.minute].is_here[repair.child] == (repair.event is :leaves) {
    succeeds
  }

  // **The past stands.** That includes what was played before an earlier repair.
  claim if succeeds {
    sheet.played <= repair.minute
      and result.keeps_places_before(repair.minute, sheet)
      and result.squad == sheet.squad
      and result.setup == sheet.setup
  }

  claim if succeeds {
    result.played
      == if sheet.has_empty_grid() and result.has_empty_grid() {
        sheet.played
      } else {
        repair.minute
      }
  }

  claim if succeeds { records_event(sheet, repair, result) }

  // **Earned shares stand.** Unless it corrects the attendance, it changes nothing at all that came
  // before it.
  claim if succeeds and not corrects_attendance(sheet, repair) {
    result.lineups[..repair.minute] == sheet.lineups[..repair.minute]
  }

  // A correction is only for a child who hasn't played, and it changes the locked minutes only if
  // they have that child on the bench throughout.
  claim if succeeds and corrects_attendance(sheet, repair) {
    tally.minutes_in(sheet.lineups[..repair.minute], repair.child) == 0
      and (result.lineups[..sheet.played] == sheet.lineups[..sheet.played]
        or every minute in 0..sheet.played { sheet.lineups[minute].is_here[repair.child] })
  }

  // **The time before a departure stands,** if the repair comes after it, wherever the clock is.
  claim if succeeds {
    every departure in 1..=repair.minute {
      if sheet.lineups[departure - 1].is_here[repair.child]
          and not sheet.lineups[departure].is_here[repair.child] {
        result.lineups[..departure] == sheet.lineups[..departure]
      }
    }
  }

  // A child who has left is never sent back on.
  claim if succeeds and repair.event is :leaves {
    every minute in repair.minute..result.lineups.size {
      not result.lineups[minute].is_playing(repair.child)
    }
  }

  // Nor is one who is known to leave later, whatever happens to them first.
  claim if succeeds {
    every minute in repair.minute..sheet.lineups.size {
      every child in 0..sheet.squad.size {
        if has_left(sheet, child, repair.minute, minute) {
          not result.lineups[minute].is_here[child]
        }
      }
    }
  }

  claim if succeeds and repair.scope is not :by_hand {
    every minute in repair.minute..result.lineups.size {
      planner.wastes_no_place(result, result.lineups[minute])
    }
  }

  // **Furthest below first.** Every place that the repair opens, or finds open, is given out as in
  // any other fill.
  claim if succeeds {
    if repair.scope is :by_hand {
      result.lineups == opened(sheet, repair).lineups
    } else {
      planner.fills_gaps_fairly(opened(sheet, repair), result)
    }
  }

  // It keeps all of the plan that its scope says, apart from a keeper's move into an open goal.
  claim if succeeds {
    every minute in repair.minute..sheet.lineups.size {
      planner.only_moves_keeper(sheet, kept(sheet, repair, minute), result.lineups[minute].places)
    }
  }

  // **The keeper stays,** even if she was down for an outfield place.
  claim if succeeds and repair.scope is not :by_hand and sheet.setup.goal() is some(goal) {
    every minute in repair.minute..sheet.lineups.size {
      if kept(sheet, repair, minute)[goal] is none
          and planner.carrying_on(sheet, result.lineups, minute) is some(keeper) {
        result.lineups[minute].places[goal] == some(keeper)
      }
    }
  }

  // **The goal isn't emptied** of a child who is still there, while no willing keeper is.
  claim if succeeds and sheet.setup.goal() is some(goal) {
    every minute, lineup in result.lineups {
      if sheet.lineups[minute].places[goal] is some(stand_in)
          and lineup.is_here[stand_in]
          and sheet.lacks_keeper(lineup.is_here) {
        lineup.places[goal] == some(stand_in)
      }
    }
  }

  var revised = opened(sheet, repair)
  if repair.scope is not :by_hand { planner.fill_gaps(edit revised, sheet.lineups) }
  if sheet.has_empty_grid() and revised.has_empty_grid() { revised.set_played(sheet.played) }
  revised
}

// Whether the repair throws away the plan for this minute, which isn't before its own.
spec fn plans_afresh(sheet: Sheet, repair: Repair, minute: Int) -> Bool {
  match repair.scope {
    :gaps | :by_hand => false
    :from_turn => any start in repair.minute..=minute { sheet.setup.starts_turn(start) }
    :from_now => true
  }
}

// What's left of a minute's plan, once the event has made its gaps. A new plan keeps only the goal,
// and only if no willing keeper is there.
spec fn kept(sheet: Sheet, repair: Repair, minute: Int) -> [Child?] {
  lineup = sheet.lineups.get(minute) else return []
  left = lineup.places.map(holder => if repair.event is :leaves and holder == some(repair.child) {
    none
  } else {
    holder
  })

  if not plans_afresh(sheet, repair, minute) { return left }
  emptied = List.filled<Child?>(left.size, none)
  if sheet.setup.goal() is some(goal)
      and goal < left.size
      and sheet.lacks_keeper(attendance_after(sheet, repair, minute)) {
    emptied.with_item_at(goal, left[goal])
  } else {
    emptied
  }
}

// The sheet with the event entered, before anyone is picked for its gaps.
fn opened(sheet: Sheet, repair: Repair) -> Sheet {
  require repair.child < sheet.squad.size, repair.minute < sheet.lineups.size

  claim succeeds == (refusal(sheet, repair) is none)
  claim if succeeds {
    result.played == repair.minute
      and result.squad == sheet.squad
      and result.setup == sheet.setup
      and result.keeps_places_before(repair.minute, sheet)
      and records_event(sheet, repair, result)
  }

  // It sends nobody on, and keeps all of the plan that its scope says.
  claim if succeeds {
    every minute in repair.minute..sheet.lineups.size {
      result.lineups[minute].places == kept(sheet, repair, minute)
    }
  }

  if refusal(sheet, repair) is some(reason) { fail reason }

  var revised = sheet
  revised.set_played(repair.minute)
  match repair.event {
    :leaves => revised.mark_away(repair.child, repair.minute)
    :arrives if sheet.lineups[repair.minute].is_here[repair.child] =>
      revised.mark_late(repair.child, repair.minute)
    :arrives => revised.mark_back(repair.child, repair.minute)
  }

  match repair.scope {
    :gaps | :by_hand => {}
    :from_turn =>
      revised.open_places_from(sheet.setup.next_turn(repair.minute), sparing: :stand_in_keeper)
    :from_now => revised.open_places_from(repair.minute, sparing: :stand_in_keeper)
  }

  revised
}

// A child who is away can always arrive, from the clock on. If the sheet has her there, the arrival
// would mark her away for all the time before it, so it's refused in these cases:
// - It's at kick-off, so there's no such time.
// - The grid has her playing by then. Only the coach knows who really played those minutes.
// - The coach has entered some of that time herself, which mustn't be wiped out. That's any coming
//   or going that the clock has passed, or a departure after kick-off wherever the clock is.
fn refusal(sheet: Sheet, repair: Repair) -> Refusal? {
  if repair.minute < sheet.played { return :already_played(sheet.played) }

  name = sheet.squad[repair.child].name
  match repair.event {
    :leaves => if not attendance.is_expected_from(sheet, repair.child, repair.minute) {
      return :already_away(name)
    }
    :arrives => if sheet.lineups[repair.minute].is_here[repair.child] {
      if repair.minute == 0 { return :already_here(name) }
      if sheet.plays_before(repair.child, repair.minute) { return :plays_before_arriving(name) }
      if attendance.has_come_or_gone(sheet, repair.child)
          or attendance.leaves_before(sheet, repair.child, repair.minute) {
        return :already_here(name)
      }
    }
  }

  none
}
