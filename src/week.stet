// Closes a match, and carries what each child is owed into the next.
import ./refusal { Refusal }
import ./sheet { Player, Sheet }
import ./tally

// Returns an empty grid for the same squad, with everyone there. The whole grid counts as played,
// wherever the clock stands.
pub fn next(sheet: Sheet) -> Sheet {
  // **Nothing is lost.** Each child carries what they came with, plus their share, less their time.
  claim if succeeds {
    result.squad.size == sheet.squad.size and every child in 0..sheet.squad.size {
      result.squad[child].name == sheet.squad[child].name
        and result.squad[child].carried
          == sheet.squad[child].carried
            + tally.share_seconds(sheet, child)
            - 60 * tally.minutes(sheet, child)
    }
  }

  var squad = List<Player>()
  for child, player in sheet.squad {
    seconds = tally.share_seconds(sheet, child) - 60 * tally.minutes(sheet, child) + player.carried
    squad.push(Player { ..player, carried: i32.of(seconds) else fail Refusal.too_large })
  }

  sheet.restarted(squad)
}
