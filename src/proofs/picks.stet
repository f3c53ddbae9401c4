// Why a grid is fair if each of its columns was fair when it was filled.
part of planner

// `so_far` is `start` filled up to the column, and `filled` has that column too.
proof fn column_keeps_it_fair(
  start: Sheet,
  so_far: Sheet,
  filled: Sheet,
  column: Column,
  job: Job,
) {
  require so_far.differs_only_in_lineups(start), filled.differs_only_in_lineups(start)
  require start.played <= column.from < column.to <= start.lineups.size
  require not start.continues_column(column.from) or may_part(job, column.from)
  require every minute in column.from + 1..column.to { start.continues_column(minute) }
  require every minute in start.played..column.from {
    is_fair_at(start, so_far.lineups, minute, job)
  }

  require every minute in column.from..start.lineups.size {
    so_far.lineups[minute] == start.lineups[minute]
  }

  require every minute in 0..column.from { filled.lineups[minute] == so_far.lineups[minute] }
  require every minute in column.from..column.to {
    filled.lineups[minute] == filled.lineups[column.from]
  }

  require picks_fairly(
    so_far,
    so_far.lineups,
    settled(so_far, so_far.lineups, column.from, job),
    filled.lineups[column.from],
  )

  claim every minute in start.played..column.to { is_fair_at(start, filled.lineups, minute, job) }

  prove every minute in start.played..column.from {
    is_fair_at(start, filled.lineups, minute, job)
  } by {
    prove filled.lineups[..minute] == so_far.lineups[..minute]
  }

  prove so_far.lineups == filled.lineups[..column.from] + start.lineups[column.from..]
  prove settled(start, so_far.lineups, column.from, job)
    == settled(so_far, so_far.lineups, column.from, job)
  prove picks_fairly(
    start,
    so_far.lineups,
    settled(start, so_far.lineups, column.from, job),
    filled.lineups[column.from],
  )
  prove is_fair_at(start, filled.lineups, column.from, job)
  prove every minute in column.from + 1..column.to {
    is_fair_at(start, filled.lineups, minute, job)
  }
}

// A fair column has the last keeper in any goal that was open for her.
proof fn keeper_stays(before: Sheet, after: [Lineup], minute: Size, job: Job) {
  require minute < after.size, after.size == before.lineups.size
  require is_fair_at(before, after, minute, job)
  require after[minute].is_here == before.lineups[minute].is_here
  require if job is :repair(gaps) { gaps.differs_only_in_lineups(before) }

  spec was = as_given(before, job).lineups[minute].places
  claim if before.setup.goal() is some(goal)
      and was[goal] is none
      and carrying_on(before, after, minute) is some(keeper)
      and (job is :repair(_) or not was.has(some(keeper))) {
    after[minute].places.get(goal) == some(some(keeper))
  }
}
