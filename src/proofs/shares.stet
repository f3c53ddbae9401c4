// What a share must never do to a child, whatever its formula.
part of tally

// **Equal shares.** Two children who are there for the same minutes have the same share.
pub proof fn is_equal_for_all(sheet: Sheet, a: Child, b: Child) {
  require a < sheet.squad.size, b < sheet.squad.size
  require every lineup in sheet.lineups { lineup.is_here[a] == lineup.is_here[b] }

  claim share_seconds(sheet, a) == share_seconds(sheet, b)
}

// A share is never negative, and never more than the time that the child is there.
pub proof fn fits_the_time_there(sheet: Sheet, child: Child) {
  require child < sheet.squad.size

  claim share_seconds(sheet, child) >= 0
  claim share_seconds(sheet, child) <= 60 * sheet.lineups.count(lineup => lineup.is_here[child])

  prove every lineup in sheet.lineups {
    0 <= part_ms(lineup, child) <= if lineup.is_here[child] { 60_000 } else { 0 }
  } by {
    field_is_counted_once(lineup)
  }
}

// **The shares add up.** One child's shortfall is another's extra time, apart from under two
// seconds a child that are lost in rounding.
pub proof fn shares_add_up(sheet: Sheet) {
  claim -2 * sheet.squad.size <= total_short(sheet.lineups, sheet.squad.size) <= sheet.squad.size

  match_adds_up(sheet.lineups, sheet.squad.size)
  prove sheet.squad.size * sheet.lineups.size <= sheet.squad.size * 1440
  rounding_adds_up(sheet.lineups, sheet.squad.size)
}

spec fn total_short_ms(lineups: [Lineup], squad_size: Size) -> Int {
  range_list(0, squad_size).sum(child => lineups.sum(lineup => short_ms(lineup, child)))
}

proof fn match_adds_up(lineups: [Lineup], squad_size: Size) {
  require every lineup in lineups { lineup.is_here.size == squad_size }

  claim -squad_size * lineups.size <= total_short_ms(lineups, squad_size) <= 0

  last = lineups.last() else return
  match_adds_up(lineups[..lineups.size - 1], squad_size)
  last_minute_adds(lineups, squad_size)
  minute_adds_up(last)
}

proof fn last_minute_adds(lineups: [Lineup], squad_size: Size) {
  require lineups.size > 0

  claim total_short_ms(lineups, squad_size)
    == total_short_ms(lineups[..lineups.size - 1], squad_size)
      + range_list(0, squad_size).sum(child => short_ms(lineups[lineups.size - 1], child))

  if squad_size > 0 { last_minute_adds(lineups, squad_size - 1) }
}

spec fn short_ms(lineup: Lineup, child: Child) -> Int {
  part_ms(lineup, child) - if lineup.places.has(some(child)) { 60_000 } else { 0 }
}

proof fn rounding_adds_up(lineups: [Lineup], squad_size: Size) {
  claim -500 * squad_size
    <= 1000 * total_short(lineups, squad_size) - total_short_ms(lineups, squad_size)
    <= 500 * squad_size

  if squad_size > 0 {
    rounding_adds_up(lineups, squad_size - 1)
    child = squad_size - 1
    child_adds_up(lineups, child)
    prove total_short(lineups, squad_size)
      == total_short(lineups, child) + share_in(lineups, child) - 60 * minutes_in(lineups, child)
    prove total_short_ms(lineups, squad_size)
      == total_short_ms(lineups, child) + lineups.sum(lineup => short_ms(lineup, child))
    prove -500
      <= 1000 * share_in(lineups, child) - lineups.sum(lineup => part_ms(lineup, child))
      <= 500
  }
}

proof fn child_adds_up(lineups: [Lineup], child: Child) {
  claim lineups.sum(lineup => short_ms(lineup, child))
    == lineups.sum(lineup => part_ms(lineup, child)) - 60_000 * minutes_in(lineups, child)
}

proof fn minute_adds_up(lineup: Lineup) {
  claim -lineup.is_here.size
    <= range_list(0, lineup.is_here.size).sum(child => short_ms(lineup, child))
    <= 0

  field_is_counted_once(lineup)
  playing = lineup.places.count(holder => holder is not none)
  here = lineup.is_here.count(is_here => is_here)
  part = if here == 0 { 0 } else { 60_000 * playing / here }
  prove every n in 0..=lineup.is_here.size {
    range_list(0, n).sum(child => short_ms(lineup, child))
      == part * lineup.is_here[..n].count(is_here => is_here)
        - 60_000 * range_list(0, n).count(child => lineup.places.has(some(child)))
  }
}

// Counting the filled places is counting the children who play, who are all there.
proof fn field_is_counted_once(lineup: Lineup) {
  claim lineup.places.count(holder => holder is not none)
    == range_list(0, lineup.is_here.size).count(child => lineup.places.has(some(child)))
  claim lineup.places.count(holder => holder is not none)
    <= lineup.is_here.count(is_here => is_here)

  first_places_are_counted_once(lineup, lineup.places.size)
}

proof fn first_places_are_counted_once(lineup: Lineup, end: Size) {
  require end <= lineup.places.size

  claim lineup.places[..end].count(holder => holder is not none)
    == range_list(0, lineup.is_here.size).count(child => lineup.places[..end].has(some(child)))

  if end == 0 { return }
  first_places_are_counted_once(lineup, end - 1)
  if lineup.places[end - 1] is some(last) {
    count_differs_at(
      range_list(0, lineup.is_here.size),
      last,
      child => lineup.places[..end].has(some(child)),
      child => lineup.places[..end - 1].has(some(child)),
    )
  }
}
