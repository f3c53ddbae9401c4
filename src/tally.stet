// What the grid adds up to for each child.
part proofs/shares

import ./lineup { Child, Lineup }
import ./sheet { Sheet }

// The spec functions here say what the figures mean. They take a list of lineups, so that a claim
// can also speak of part of a match, or of a grid that's half filled.

pub spec fn minutes_in(lineups: [Lineup], child: Child) -> Int {
  lineups.count(lineup => lineup.places.has(some(child)))
}

// A minute gives out 60,000 milliseconds for each filled place, in equal parts to those who are
// there.
pub spec fn part_ms(lineup: Lineup, child: Child) -> Int {
  if lineup.is_here.get(child) != some(true) { return 0 }
  60_000 * lineup.places.count(holder => holder is not none)
    / lineup.is_here.count(is_here => is_here)
}

// In seconds, to the nearest.
pub spec fn share_in(lineups: [Lineup], child: Child) -> Int {
  (lineups.sum(lineup => part_ms(lineup, child)) + 500) / 1000
}

pub spec fn below_share_in(
  lineups: [Lineup],
  child: Child,
  carried: Int,
  shortest_turn: Int,
) -> Int {
  share_in(lineups, child)
    + min(max(carried, 0), 60 * shortest_turn)
    - 60 * minutes_in(lineups, child)
}

// Everyone's share less everyone's time, in seconds.
pub spec fn total_short(lineups: [Lineup], squad_size: Size) -> Int {
  range_list(0, squad_size).sum(child => share_in(lineups, child) - 60 * minutes_in(lineups, child))
}

pub fn minutes(sheet: Sheet, child: Child) -> Size {
  claim result == minutes_in(sheet.lineups, child)

  sheet.lineups.count(lineup => lineup.is_playing(child))
}

pub fn goal_minutes(sheet: Sheet, child: Child) -> Size {
  goal = sheet.setup.goal() else return 0
  sheet.lineups.count(lineup => lineup.places[goal] == some(child))
}

// The most turns in a row that the child is there for and doesn't play in. A turn that nobody has
// been picked for isn't counted.
pub fn bench_run(sheet: Sheet, child: Child) -> Size {
  var longest = 0, run = 0
  for from in 0..sheet.lineups.size {
    if not sheet.setup.starts_turn(from) { continue }
    turn = sheet.lineups[from..sheet.setup.next_turn(from + 1)]
    sits_out = turn.any(lineup => lineup.is_here[child] and lineup.playing_count() > 0)
      and not turn.any(lineup => lineup.is_playing(child))
    run = if sits_out { run + 1 } else { 0 }
    longest = max(longest, run)
  }

  longest
}

// An equal part of the playing time that's given out while the child is there. It's added up in
// milliseconds, so that a match's rounding comes to about a second.
//
// Only filled places count. If open ones did too, a child who has to leave early would seem to need
// less than the others while the first periods are filled, and might never play.
pub fn share_seconds(sheet: Sheet, child: Child) -> Int {
  require child < sheet.squad.size

  claim result == share_in(sheet.lineups, child)

  (sheet.lineups.sum(lineup => share_ms(lineup, child)) + 500) / 1000
}

fn share_ms(lineup: Lineup, child: Child) -> Int {
  require child < lineup.is_here.size

  claim result == part_ms(lineup, child)

  if not lineup.is_here[child] { return 0 }
  60_000 * lineup.playing_count() / lineup.here_count()
}

// Having had extra in earlier weeks never takes away from today's share.
pub fn shortfall_seconds(sheet: Sheet, child: Child) -> Int { max(sheet.squad[child].carried, 0) }

// How far below their share the grid leaves a child. It's negative for one who is above it. A
// shortfall counts for the shortest turn at most, so that it can't keep another child out of the
// match.
pub fn seconds_below_share(sheet: Sheet, child: Child) -> Int {
  claim result
    == below_share_in(sheet.lineups, child, sheet.squad[child].carried, sheet.setup.shortest_turn())

  counted = min(shortfall_seconds(sheet, child), 60 * sheet.setup.shortest_turn())
  share_seconds(sheet, child) + counted - 60 * minutes(sheet, child)
}

// Whether a child gets less than half of today's share.
pub fn is_squeezed_out(sheet: Sheet, child: Child) -> Bool {
  2 * 60 * minutes(sheet, child) < share_seconds(sheet, child)
}
