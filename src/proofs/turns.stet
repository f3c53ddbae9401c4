// How the minutes of a period fall into turns.
part of setup

// A minute either begins a turn, or is one further into it than the minute before.
pub proof fn turn_goes_on(setup: Setup, minute: Minute) {
  require setup.minutes_into_turn(minute) > 0

  claim minute > 0 and setup.minutes_into_turn(minute - 1) == setup.minutes_into_turn(minute) - 1
}

// If the turns divide the period, each lasts as long as the shortest.
pub proof fn equal_turn_ends(setup: Setup, minute: Minute) {
  require setup.period_minutes % setup.turns == 0, minute > 0, setup.starts_turn(minute)

  claim setup.minutes_into_turn(minute - 1) == setup.shortest_turn() - 1
}
