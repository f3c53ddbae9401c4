// What a repair must never do to the time that the children have had or earned.
part of repair

// No child's minutes so far change, and no other child loses any of the share that they've earned.
pub proof fn takes_nothing_from_others(sheet: Sheet, repair: Repair, child: Child) {
  require repair.child < sheet.squad.size,
    repair.minute < sheet.lineups.size,
    child < sheet.squad.size

  claim if repaired(sheet, repair) returns revised {
    was = sheet.lineups[..repair.minute]
    now = revised.lineups[..repair.minute]
    tally.minutes_in(now, child) == tally.minutes_in(was, child)
      and (child == repair.child or tally.share_in(now, child) >= tally.share_in(was, child))
  }

  if repaired(sheet, repair) returns revised and corrects_attendance(sheet, repair) {
    one_fewer_to_share(
      sheet.lineups[..repair.minute],
      revised.lineups[..repair.minute],
      repair.child,
      child,
    )
  }
}

proof fn one_fewer_to_share(was: [Lineup], now: [Lineup], late: Child, child: Child) {
  require now.size == was.size
  require every minute in 0..was.size {
    late < was[minute].is_here.size
      and now[minute].places == was[minute].places
      and now[minute].is_here == was[minute].is_here.with_item_at(late, false)
  }

  claim tally.minutes_in(now, child) == tally.minutes_in(was, child)
  claim child == late
    or now.sum(lineup => tally.part_ms(lineup, child))
      >= was.sum(lineup => tally.part_ms(lineup, child))

  if was.is_empty() { return }
  last = was.size - 1
  one_fewer_to_share(was[..last], now[..last], late, child)
  prove child == late or tally.part_ms(now[last], child) >= tally.part_ms(was[last], child)
}
