// Fills a sheet's open places, one column at a time.
import ./lineup { Child, Lineup }
import ./picking { Choice, Standing }
import ./setup { Minute }
import ./sheet { Column, Sheet }
import ./tally

// No place is open while a child who could take it sits on the bench.
pub spec fn wastes_no_place(sheet: Sheet, lineup: Lineup) -> Bool {
  every place in 0..lineup.places.size {
    every child in 0..sheet.squad.size {
      if lineup.places[place] is none and picking.sits_out(lineup, child) {
        sheet.setup.goal() == some(place) and not sheet.squad[child].keeps_goal
      }
    }
  }
}

// Everyone who held a place still does, and nobody has come or gone.
pub spec fn only_adds(before: Lineup, after: Lineup) -> Bool {
  after.is_here == before.is_here
    and after.places.size == before.places.size
    and every place in 0..before.places.size {
      before.places[place] is none or after.places[place] == before.places[place]
    }
}

// Fills the open places in the minutes that haven't been played. `planned` is an earlier plan for
// the same match, which is followed wherever fairness leaves a choice.
pub fn fill(edit sheet: Sheet, planned: [Lineup]) {
  claim sheet.differs_only_in_lineups(old sheet)
  claim every minute in 0..sheet.played { sheet.lineups[minute] == (old sheet).lineups[minute] }
  claim every minute in sheet.played..sheet.lineups.size {
    only_adds((old sheet).lineups[minute], sheet.lineups[minute])
      and wastes_no_place(sheet, sheet.lineups[minute])
  }

  var next = sheet.played
  while next < sheet.lineups.size {
    invariant every minute in 0..sheet.lineups.size {
      if sheet.played <= minute < next {
        only_adds((old sheet).lineups[minute], sheet.lineups[minute])
          and wastes_no_place(sheet, sheet.lineups[minute])
      } else {
        sheet.lineups[minute] == (old sheet).lineups[minute]
      }
    }

    column = Column { from: next, to: sheet.column_at(next).to }
    fill_column(edit sheet, column, planned[next])
    next = column.to
  }
}

fn fill_column(edit sheet: Sheet, column: Column, planned: Lineup) {
  proved require sheet.played <= column.from < column.to <= sheet.lineups.size

  claim sheet.differs_only_in_lineups(old sheet)
  claim every minute in 0..sheet.lineups.size {
    if column.from <= minute < column.to {
      picking.is_fair_fill(
        (old sheet).lineups[column.from],
        sheet.lineups[minute],
        choice_at(old sheet, column.from, planned),
      )
    } else {
      sheet.lineups[minute] == (old sheet).lineups[minute]
    }
  }

  claim every minute in column.from..column.to {
    only_adds((old sheet).lineups[column.from], sheet.lineups[minute])
      and wastes_no_place(sheet, sheet.lineups[minute])
  }

  choice = choice_at(sheet, column.from, planned)
  sheet.set_lineup(column, picking.filled(sheet.lineups[column.from], choice))
}

fn choice_at(sheet: Sheet, minute: Minute, planned: Lineup) -> Choice {
  claim result.goal == sheet.setup.goal() and result.standings.size == sheet.squad.size
  claim every child in 0..sheet.squad.size {
    result.standings[child].below_share == tally.seconds_below_share(sheet, child)
      and result.standings[child].keeps_goal == sheet.squad[child].keeps_goal
  }

  var standings = List<Standing>()
  for child, player in sheet.squad {
    standings.push(Standing {
      below_share: tally.seconds_below_share(sheet, child),
      keeps_goal: player.keeps_goal,
      goal_minutes: tally.goal_minutes(sheet, child),
      // Fewer minutes come before the earlier plan, which a late child was never in.
      tie_break: (
        -tally.minutes(sheet, child),
        planned.is_playing(child),
        minutes_waiting(sheet, child, minute),
        player.carried,
      ),
    })
  }

  Choice {
    goal: sheet.setup.goal(),
    standings,
    wishes: [staying_put(sheet, minute), planned.places],
  }
}

fn minutes_waiting(sheet: Sheet, child: Child, now: Minute) -> Int {
  last_played = sheet.lineups[..now].find_last_where(lineup => lineup.is_playing(child)) else -1
  now - 1 - last_played
}

// Those who stay on keep their positions, except that the goal is passed around at a break.
fn staying_put(sheet: Sheet, minute: Minute) -> List<Child?> {
  if minute == 0 { return sheet.lineups[0].places }
  var places = sheet.lineups[minute - 1].places
  if sheet.setup.starts_period(minute) and sheet.setup.goal() is some(goal) { places[goal] = none }
  places
}
