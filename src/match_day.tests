// Plays random match days, and checks each step against the spec's words. The checks work from the
// grid and the printed card, and call none of the code that they judge.
import ./attendance { Event }
import ./card
import ./planner
import ./referee { one_second, rows_of }
import ./repair { Repair, Scope }
import ./samples { team }
import ./saved
import ./setup { Setup }
import ./sheet { Player, Sheet }
import ./tally
import ./touchline { fields_of, follow }
import ./week

type When = Int where 0 <= it < 40
type Where = Int where 0 <= it < 3
type Who = Int where 0 <= it < 5
type Owed = Int where -30 <= it <= 30

type Turns = Int where 1 <= it <= 4

type Step =
  | assign(When, Where, Who?)
  | fill
  | empty_the_rest
  | repair(Who, Event, When, Scope)
  | set_clock(When)
  | set_keeps_goal(Who, Bool)
  | set_carried(Who, Owed)
  | replace_player(Who)
  | next_week

fn apply(edit sheet: Sheet, step: Step) {
  before = copy sheet
  match step {
    :assign(minute, place, holder) => {
      if holder is some(child) and not sheet.lineups[minute].is_here[child] { return }
      sheet.assign(minute, place, holder.map(child => Size(child)))
    }
    :fill => {
      planner.fill(edit sheet)
      referee.check_fill(rows_of(before), sheet)
    }
    :empty_the_rest => sheet.open_places_from(sheet.played)
    :repair(child, event, minute, scope) => {
      proposed = Repair { child, event, minute, scope }
      sheet = repair.repaired(before, proposed) catch refusal {
        expect not referee.allows(before, proposed)
        fail refusal
      }

      expect referee.allows(before, proposed)
      check_harm(before, sheet, proposed)
      referee.check_repair(before, proposed, sheet)
    }
    :set_clock(minute) => sheet.set_played(minute)
    :set_keeps_goal(child, keeps_goal) => sheet.set_keeps_goal(child, keeps_goal)
    :set_carried(child, minutes) => sheet.set_carried(child, minutes)
    :replace_player(child) => {
      sheet.remove_player(child)
      sheet.add_player(Player { name: before.squad[child].name })
    }
    :next_week => {
      sheet = week.next(before)

      // One child's shortfall is another's extra time, apart from each one's rounding.
      expect (total_carried(sheet) - total_carried(before)).abs() <= sheet.squad.size
    }
  }
}

fn total_carried(sheet: Sheet) -> Int { sheet.squad.sum(player => Int(player.carried)) }

fn check_harm(before: Sheet, after: Sheet, done: Repair) {
  departure = referee.next_departure(rows_of(before), done)
  for minute, lineup in after.lineups {
    was = before.lineups[minute]
    if minute < done.minute {
      expect lineup.places == was.places
    } else if done.event is :arrives and minute >= departure {
      expect lineup.is_here == was.is_here
    } else {
      expect lineup.is_here[done.child] == (done.event is :arrives)
    }

    // Nobody else comes or goes, and nobody else loses time that the coach wanted kept.
    for child in 0..after.squad.size {
      if child == done.child { continue }
      expect lineup.is_here[child] == was.is_here[child]
      if done.scope is :gaps | :by_hand and was.places.has(some(child)) {
        expect lineup.places.has(some(child))
      }
    }
  }
}

test "the rules hold after each step of any match day" (
  turns: Turns,
  starts_filled: Bool,
  steps: List<Step>,
) {
  set_time_limit(120s)
  var sheet = team(5, "GK L R", turns)
  for child, name in ["nobody else", "Ann on", "Al for Cy", "Ann Lee", "Al"] {
    sheet.rename(child, name)
  }

  if starts_filled { apply(edit sheet, :fill) }
  for step in steps {
    before = copy sheet
    apply(edit sheet, step) catch _ { expect sheet == before }

    expect follow(card.text(sheet), sheet.names(), sheet.setup.positions, 40) == fields_of(sheet)
    expect saved.decode(saved.encode(sheet)) == sheet
    for child in 0..sheet.squad.size {
      below = F64(tally.seconds_below_share(sheet, child)) / 60.0
      expect (below - referee.below_share(sheet, rows_of(sheet), child)).abs() < one_second
    }
  }
}

// Random match days seldom have several children with no minutes who leave at different times.
test "attendance that's entered before the fill is followed fairly" (
  events: List<(Who, Event, When)>,
  keepers: [Bool; 5],
  turns: Turns,
) {
  set_time_limit(120s)
  var sheet = team(5, "GK D", turns)
  for child, keeps_goal in keepers { sheet.set_keeps_goal(child, keeps_goal) }
  for (child, event, minute) in events {
    apply(edit sheet, :repair(child, event, minute, :by_hand)) catch _ {}
  }

  expect sheet.played == 0
  apply(edit sheet, :fill)
}

// Random match days seldom have a child in goal by hand while every willing keeper is away.
test "repairs are fair when others stand in for the only keeper" (
  stand_ins: List<(When, Who)>,
  repairs: List<(Who, Event, When, Scope)>,
  keeper_leaves_at: When,
  turns: Turns,
) {
  set_time_limit(120s)
  var sheet = team(5, "L GK R", turns)
  for child in 1..5 { sheet.set_keeps_goal(child, false) }
  apply(edit sheet, :repair(0, :leaves, keeper_leaves_at, :by_hand))
  for (minute, child) in stand_ins { apply(edit sheet, :assign(minute, 1, child)) }
  apply(edit sheet, :fill)
  for (child, event, minute, scope) in repairs {
    sheet.set_played(0)
    apply(edit sheet, :repair(child, event, minute, scope)) catch _ {}
  }
}

// Few random repairs are allowed and meet a full grid, so this tries a whole small world.
test "every pair of repairs in a short match makes fair picks" {
  set_time_limit(120s)
  var sheet = Sheet(each(Setup(3, 2, ["D", "GK"]), Setup(2, 3, ["D", "GK"], 2)))
  for name in ["Ann", "Bo", "Cy", "Dev"] { sheet.add_player(Player { name }) }
  for child in each(1..=4)..4 { sheet.set_keeps_goal(child, false) }
  sheet.set_carried(3, each(0, 3))
  apply(edit sheet, :fill)

  for once in after_any_repair(sheet, [0, 1, 4]) { _ = after_any_repair(once, [2, 5]) }
}

fn after_any_repair(sheet: Sheet, minutes: [When]) -> List<Sheet> {
  var outcomes = List<Sheet>()
  for child in 0..4 {
    for event in Event.all {
      for minute in minutes {
        for scope in Scope.all {
          var revised = sheet
          apply(edit revised, :repair(child, event, minute, scope)) catch _ { continue }
          outcomes.push(revised)
        }
      }
    }
  }

  outcomes
}
