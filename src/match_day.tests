// Plays random match days, and checks each step against the spec's words. The checks work from the
// grid and the printed card, and call none of the code that they judge.
import ./card
import ./planner
import ./repair { Event, Repair, Scope }
import ./samples { team }
import ./saved
import ./sheet { Player, Sheet }
import ./tally
import ./touchline { fields_of, follow }
import ./week

type When = Int where 0 <= it < 40
type Where = Int where 0 <= it < 3
type Who = Int where 0 <= it < 5
type Owed = Int where -30 <= it <= 30

type Step =
  | assign(When, Where, Who?)
  | fill
  | repair(Who, Event, When, Scope)
  | set_clock(When)
  | set_keeps_goal(Who, Bool)
  | set_carried(Who, Owed)
  | replace_player(Who)
  | next_week

fn apply(edit sheet: Sheet, step: Step) {
  before = copy sheet
  match step {
    :assign(minute, place, holder) => {
      if holder is some(child) and not sheet.lineups[minute].is_here[child] { return }
      sheet.assign(minute, place, holder.map(child => Size(child)))
    }
    :fill => {
      planner.fill(edit sheet, before.lineups)
      check_first_pick(before, sheet)
    }
    :repair(child, event, minute, scope) => {
      proposed = Repair { child, event, minute, scope }
      sheet = repair.repaired(before, proposed)
      check_repair(before, sheet, proposed)
    }
    :set_clock(minute) => sheet.set_played(minute)
    :set_keeps_goal(child, keeps_goal) => sheet.set_keeps_goal(child, keeps_goal)
    :set_carried(child, minutes) => sheet.set_carried(child, minutes)
    :replace_player(child) => {
      sheet.remove_player(child)
      sheet.add_player(Player { name: before.squad[child].name })
    }
    :next_week => {
      sheet = week.next(before)

      // One child's shortfall is another's extra time, apart from each one's rounding.
      expect (total_carried(sheet) - total_carried(before)).abs() <= sheet.squad.size
    }
  }
}

fn total_carried(sheet: Sheet) -> Int { sheet.squad.sum(player => Int(player.carried)) }

// In minutes, with no rounding.
fn exactly_below_share(sheet: Sheet, child: Size) -> F64 {
  var below = F64(max(sheet.squad[child].carried, 0)) / 60.0
  for lineup in sheet.lineups {
    for holder in lineup.places {
      if holder == some(child) { below -= 1.0 }
      if holder is not none and lineup.is_here[child] {
        below += 1.0 / F64(lineup.is_here.count(is_here => is_here))
      }
    }
  }

  below
}

const one_second = 1.0 / 60.0

// The first minute that a fill changes was decided on the figures from before the fill.
fn check_first_pick(before: Sheet, after: Sheet) {
  for minute, lineup in after.lineups {
    was = before.lineups[minute]
    if lineup == was { continue }
    for place, holder in lineup.places {
      if was.places[place] is not none { continue }
      picked = holder else continue
      for child, player in after.squad {
        if lineup.is_here[child]
            and not lineup.places.has(some(child))
            and (place > 0 or player.keeps_goal) {
          expect exactly_below_share(before, picked)
            > exactly_below_share(before, child) - 2.0 * one_second
        }
      }
    }

    return
  }
}

fn check_repair(before: Sheet, after: Sheet, done: Repair) {
  for minute, lineup in after.lineups {
    was = before.lineups[minute]
    if minute < done.minute {
      expect lineup.places == was.places
    } else {
      expect lineup.is_here[done.child] == (done.event is :arrives)
    }

    // Nobody else comes or goes, and nobody else loses time that the coach wanted kept.
    for child in 0..after.squad.size {
      if child == done.child { continue }
      expect lineup.is_here[child] == was.is_here[child]
      if done.scope is :gaps | :by_hand and was.places.has(some(child)) {
        expect lineup.places.has(some(child))
      }
    }
  }
}

test "the rules hold after each step of any match day" (starts_filled: Bool, steps: List<Step>) {
  set_time_limit(120s)
  var sheet = team(5, "GK L R")
  if starts_filled { apply(edit sheet, :fill) }
  for step in steps {
    before = copy sheet
    apply(edit sheet, step) catch _ { expect sheet == before }

    expect follow(card.text(sheet), sheet.setup.positions, 40) == fields_of(sheet)
    expect saved.decode(saved.encode(sheet)) == sheet
    for child in 0..sheet.squad.size {
      below = F64(tally.seconds_below_share(sheet, child)) / 60.0
      expect (below - exactly_below_share(sheet, child)).abs() < one_second
    }
  }
}
