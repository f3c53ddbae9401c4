// Why a grid is fair if each of its columns was fair when it was filled.
part of planner

// `so_far` is `start` filled up to the column, and `filled` has that column too.
proof fn column_keeps_it_fair(start: Sheet, so_far: Sheet, filled: Sheet, column: Column) {
  require so_far.differs_only_in_lineups(start), filled.differs_only_in_lineups(start)
  require start.played <= column.from < column.to <= start.lineups.size
  require not start.continues_column(column.from)
  require every minute in column.from + 1..column.to { start.continues_column(minute) }
  require every minute in start.played..column.from { is_fair_at(start, so_far.lineups, minute) }
  require every minute in column.from..start.lineups.size {
    so_far.lineups[minute] == start.lineups[minute]
  }

  require every minute in 0..column.from { filled.lineups[minute] == so_far.lineups[minute] }
  require every minute in column.from..column.to {
    filled.lineups[minute] == filled.lineups[column.from]
  }

  require picks_fairly(
    so_far,
    so_far.lineups,
    so_far.lineups[column.from],
    filled.lineups[column.from],
  )

  claim every minute in start.played..column.to { is_fair_at(start, filled.lineups, minute) }

  prove every minute in start.played..column.from { is_fair_at(start, filled.lineups, minute) } by {
    prove filled.lineups[..minute] == so_far.lineups[..minute]
  }

  prove so_far.lineups == filled.lineups[..column.from] + start.lineups[column.from..]
  prove picks_fairly(start, so_far.lineups, start.lineups[column.from], filled.lineups[column.from])
  prove is_fair_at(start, filled.lineups, column.from)
  prove every minute in column.from + 1..column.to { is_fair_at(start, filled.lineups, minute) }
}
