// Closes a match, and carries what each child is owed into the next.
part proofs/absentee

import ./lineup { Child, Lineup }
import ./refusal { Refusal }
import ./sheet { Player, Sheet }
import ./tally

spec fn owed(sheet: Sheet, child: Child) -> Int {
  sheet.squad[child].carried
    + tally.share_in(sheet.lineups, child)
    - 60 * tally.minutes_in(sheet.lineups, child)
}

spec fn total_carried(squad: [Player]) -> Int { squad.sum(player => Int(player.carried)) }

// Returns an empty grid for the same squad, with everyone there. The whole grid counts as played,
// wherever the clock stands.
pub fn next(sheet: Sheet) -> Sheet {
  // **Nothing is lost.** Each child carries what they came with, plus their share, less their time.
  claim if succeeds {
    result.squad.size == sheet.squad.size and every child in 0..sheet.squad.size {
      result.squad[child].name == sheet.squad[child].name
        and result.squad[child].keeps_goal == sheet.squad[child].keeps_goal
        and result.squad[child].carried == owed(sheet, child)
    }
  }

  // **Nothing is made up.** The squad's total only moves by the rounding of each child's share.
  claim if succeeds {
    -2 * sheet.squad.size
      <= total_carried(result.squad) - total_carried(sheet.squad)
      <= sheet.squad.size
  }

  // It's only refused if a figure is too large to keep, which takes 68 years of play.
  claim succeeds
    == every child in 0..sheet.squad.size { -(1 << 31) <= owed(sheet, child) < 1 << 31 }

  // No minute is counted again in the following week.
  claim if succeeds {
    result.played == 0 and result.setup == sheet.setup and every lineup in result.lineups {
      (every holder in lineup.places { holder is none })
        and every is_here in lineup.is_here { is_here }
    }
  }

  var squad = List<Player>()
  for child, player in sheet.squad {
    invariant total_carried(squad)
      == total_carried(sheet.squad[..child]) + tally.total_short(sheet.lineups, child)

    seconds = tally.share_seconds(sheet, child) - 60 * tally.minutes(sheet, child) + player.carried
    squad.push(Player { ..player, carried: i32.of(seconds) else fail Refusal.too_large })
  }

  proof tally.shares_add_up(sheet)
  sheet.restarted(squad)
}
