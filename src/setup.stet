// The shape of a match: its periods, the turns that each is cut into, and its positions.
part proofs/turns

import unicode
import ./names
import ./refusal { Refusal }

// The sheet keeps a lineup for each minute, so a match's length needs some bound.
pub const max_minutes = 24 * 60

// A time in a match, as the number of minutes that have been played by then.
pub type Minute = Int where 0 <= it <= max_minutes
pub type Count = Int where 1 <= it <= max_minutes

// An index into a Setup's positions.
pub type Place = Size

pub type Setup {
  pub readonly periods: Count,
  pub readonly period_minutes: Count,
  pub readonly positions: List<Text>,
  // In each period.
  pub readonly turns: Count = 1,
}
  claim @periods * @period_minutes <= max_minutes
  claim @positions.size > 0
  claim @turns <= @period_minutes

pub fn Setup.new(periods: Int, period_minutes: Int, positions: [Text], turns: Int = 1) -> Setup {
  count = Count.of(periods) else fail Refusal.bad_length
  each_lasts = Count.of(period_minutes) else fail Refusal.bad_length
  if count * each_lasts > max_minutes { fail Refusal.bad_length }
  if not 1 <= turns <= each_lasts { fail Refusal.bad_turns(each_lasts) }

  var checked = List<Text>()
  for position in positions { checked.push(names.checked(position, checked)) }
  if checked.is_empty() { fail Refusal.no_positions }
  Setup { periods: count, period_minutes: each_lasts, positions: checked, turns }
}

pub fn Setup.seven_a_side() -> Setup {
  Setup { periods: 4, period_minutes: 10, positions: ["GK", "LB", "RB", "LM", "CM", "RM", "ST"] }
}

pub fn Setup.length(self) -> Count { @periods * @period_minutes }

// Periods are numbered from 1.
pub fn Setup.period_of(self, minute: Minute) -> Int { minute / @period_minutes + 1 }

pub fn Setup.starts_period(self, minute: Minute) -> Bool { minute % @period_minutes == 0 }

pub fn Setup.shortest_turn(self) -> Count { @period_minutes / @turns }

pub spec fn Setup.longest_turn(self) -> Int { @period_minutes.ceil_div(@turns) }

// A period's spare minutes go to its first turns, one each.
pub fn Setup.minutes_into_turn(self, minute: Minute) -> Minute {
  claim result < @longest_turn() and result <= minute % @period_minutes

  short = @shortest_turn()
  in_long_turns = @period_minutes % @turns * (short + 1)
  into_period = minute % @period_minutes
  if into_period < in_long_turns { return into_period % (short + 1) }
  (into_period - in_long_turns) % short
}

pub fn Setup.starts_turn(self, minute: Minute) -> Bool { @minutes_into_turn(minute) == 0 }

// The first minute, at or after this one, at which a turn begins or the match ends.
pub fn Setup.next_turn(self, minute: Minute) -> Minute {
  require minute <= @length()

  claim minute <= result <= @length() and (result == @length() or @starts_turn(result))
  claim every earlier in minute..result { not @starts_turn(earlier) }

  var next = minute
  while next < @length() and not @starts_turn(next) { next += 1 }
  next
}

// The youngest teams play without a goalkeeper.
pub fn Setup.goal(self) -> Place? {
  claim if result is some(place) { place < @positions.size }

  @positions.find_where(position => position.equals_no_case_ascii("GK"))
}

// Whether a position that both have is in a different row here, which is more than renaming.
pub fn Setup.moves_a_position_of(self, other: Setup) -> Bool {
  claim result != every place, name in @positions {
    every was, earlier in other.positions {
      was == place or unicode.name_key(earlier) != unicode.name_key(name)
    }
  }

  for place, name in @positions {
    for was, earlier in other.positions {
      if was != place and unicode.name_key(earlier) == unicode.name_key(name) { return true }
    }
  }

  false
}

expect Setup(2, 25, ["D", "gk"]).goal() == 1 and Setup(2, 25, ["D", "F"]).goal() is none
expect Setup(24, 60, ["D"]).length() == max_minutes
expect Setup(each(0, -1, 145, Int.max_value()), 10, ["D"]) fails :bad_length
expect Setup(4, 0, ["D"]) fails :bad_length
expect Setup(4, 10, ["D"], each(0, -1, 11, Int.max_value())) fails :bad_turns(10)
expect Setup(4, 10, []) fails :no_positions
expect Setup(4, 10, ["D", "d"]) fails :name_taken("d")
