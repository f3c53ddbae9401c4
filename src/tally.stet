// What the grid adds up to for each child.
import ./lineup { Child, Lineup }
import ./sheet { Sheet }

pub fn minutes(sheet: Sheet, child: Child) -> Size {
  sheet.lineups.count(lineup => lineup.is_playing(child))
}

pub fn goal_minutes(sheet: Sheet, child: Child) -> Size {
  goal = sheet.setup.goal() else return 0
  sheet.lineups.count(lineup => lineup.places[goal] == some(child))
}

// The most periods in a row that the child is there for and doesn't play in. A period that nobody
// has been picked for isn't counted.
pub fn bench_run(sheet: Sheet, child: Child) -> Size {
  var longest = 0, run = 0
  for period in sheet.lineups.chunks(sheet.setup.period_minutes) {
    sits_out = period.any(lineup => lineup.is_here[child] and lineup.playing_count() > 0)
      and not period.any(lineup => lineup.is_playing(child))
    run = if sits_out { run + 1 } else { 0 }
    longest = max(longest, run)
  }

  longest
}

// An equal part of the playing time that's given out while the child is there. It's added up in
// milliseconds, so that a match's rounding comes to about a second.
//
// Only filled places count. If open ones did too, a child who has to leave early would seem to need
// less than the others while the first periods are filled, and might never play.
pub fn share_seconds(sheet: Sheet, child: Child) -> Int {
  (sheet.lineups.sum(lineup => share_ms(lineup, child)) + 500) / 1000
}

fn share_ms(lineup: Lineup, child: Child) -> Int {
  if not lineup.is_here[child] { return 0 }
  60_000 * lineup.playing_count() / lineup.here_count()
}

// Having had extra in earlier weeks never takes away from today's share.
pub fn shortfall_seconds(sheet: Sheet, child: Child) -> Int { max(sheet.squad[child].carried, 0) }

// How far below their share, with any shortfall, the grid leaves a child. It's negative for one who
// is above it.
pub fn seconds_below_share(sheet: Sheet, child: Child) -> Int {
  share_seconds(sheet, child) + shortfall_seconds(sheet, child) - 60 * minutes(sheet, child)
}

// Whether a child gets less than half of today's share.
pub fn is_squeezed_out(sheet: Sheet, child: Child) -> Bool {
  2 * 60 * minutes(sheet, child) < share_seconds(sheet, child)
}
