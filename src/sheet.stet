// One match's plan. It's kept as a lineup for each minute, so that a period can be cut anywhere.
// The grid's columns are worked out from that.
import unicode
import ./lineup { Child, Lineup }
import ./names
import ./refusal { Refusal }
import ./setup { Minute, Place, Setup }

pub data Player {
  name: Text,
  keeps_goal: Bool = true,
  // The seconds by which this child was short over all earlier weeks. It's negative for a child who
  // has had extra.
  carried: i32 = 0,
}

pub type Sheet {
  pub readonly setup: Setup,
  pub readonly squad: List<Player>,
  pub readonly lineups: List<Lineup>,
  // The minutes before this one have been played, so their lineups are a record and not a plan.
  pub readonly played: Minute = 0,
}
  claim @played <= @lineups.size
  claim @lineups.size == @setup.length()
  claim every lineup in @lineups {
    lineup.places.size == @setup.positions.size and lineup.is_here.size == @squad.size
  }

  // **One name each.** The card and the saved file tell the children apart by name alone.
  claim has_distinct_names(@squad)

pub spec fn has_distinct_names(squad: [Player]) -> Bool {
  every a in 0..squad.size {
    every b in 0..a { squad[a].name != squad[b].name }
  }
}

// The minutes from `from` up to `to`, which all have the same lineup.
pub data Column { from: Minute, to: Minute }

pub fn Sheet.new(take setup: Setup) -> Sheet {
  lineups = List.filled(setup.length(), Lineup(setup.positions.size, []))
  Sheet { setup, squad: [], lineups }
}

// An empty grid, for the same children with these details.
pub fn Sheet.restarted(self, take squad: List<Player>) -> Sheet {
  proved require has_distinct_names(squad)

  claim result.squad == old squad

  everyone = Lineup(@setup.positions.size, List.filled(squad.size, true))
  Sheet { setup: copy @setup, squad, lineups: List.filled(@setup.length(), everyone) }
}

// Whether the grid still makes sense under another setup, which at most renames positions.
pub fn Sheet.has_shape_of(self, setup: Setup) -> Bool {
  setup.periods == @setup.periods
    and setup.period_minutes == @setup.period_minutes
    and setup.turns == @setup.turns
    and setup.positions.size == @setup.positions.size
    and not setup.moves_a_position_of(@setup)
}

pub fn Sheet.check_setup(self, setup: Setup) {
  if setup != @setup and @played > 0 { fail Refusal.already_played(@played) }
}

// A new shape empties the grid. The children still come and go at those minutes that it has.
pub fn Sheet.set_setup(edit self, take setup: Setup) {
  // **Nobody is moved.** A position that the match already had never goes to a different child.
  claim self == old self or every minute, lineup in @lineups {
    every place, holder in lineup.places {
      every was, name in old @setup.positions {
        if holder is not none
            and unicode.name_key(name) == unicode.name_key(@setup.positions[place]) {
          (old @lineups)[minute].places[was] == holder
        }
      }
    }
  }

  @check_setup(setup)
  if setup == @setup { return }
  if not @has_shape_of(setup) {
    last = @lineups.size - 1
    @lineups = List.filled_by(
      setup.length(),
      minute => Lineup(setup.positions.size, @lineups[min(minute, last)].is_here),
    )
  }

  @setup = setup
}

// Whether nobody has a place in any minute.
pub fn Sheet.has_empty_grid(self) -> Bool {
  claim result == every lineup in @lineups {
    every holder in lineup.places { holder is none }
  }

  @lineups.all(lineup => lineup.places.all(holder => holder is none))
}

// A column is a turn, or the part of one between two changes. What has been played is never in
// the same column as what hasn't.
pub spec fn Sheet.continues_column(self, minute: Int) -> Bool {
  0 < minute < @lineups.size
    and minute != @played
    and @setup.minutes_into_turn(minute) > 0
    and @lineups[minute] == @lineups[minute - 1]
}

fn Sheet.starts_column(self, minute: Minute) -> Bool {
  require minute < @lineups.size

  claim result == not @continues_column(minute)

  @setup.starts_turn(minute) or minute == @played or @lineups[minute] != @lineups[minute - 1]
}

pub fn Sheet.column_at(self, minute: Minute) -> Column {
  require minute < @lineups.size

  claim result.from <= minute < result.to <= @lineups.size
  claim minute < @played or @played <= result.from
  claim every other in result.from..result.to { @lineups[other] == @lineups[minute] }
  claim every other in result.from + 1..result.to { @continues_column(other) }
  claim not @continues_column(result.from) and not @continues_column(result.to)

  var from = minute, to = minute + 1
  while not @starts_column(from) { from -= 1 }
  while to < @lineups.size and not @starts_column(to) { to += 1 }
  Column { from, to }
}

pub fn Sheet.columns(self) -> List<Column> {
  var columns = List<Column>()
  for minute in 0..@lineups.size {
    if @starts_column(minute) { columns.push(@column_at(minute)) }
  }

  columns
}

pub spec fn Sheet.differs_only_in_lineups(self, other: Sheet) -> Bool {
  @setup == other.setup
    and @squad == other.squad
    and @played == other.played
    and @lineups.size == other.lineups.size
}

// The same children held the same positions in every minute before `until`.
pub spec fn Sheet.keeps_places_before(self, until: Int, other: Sheet) -> Bool {
  until <= @lineups.size
    and until <= other.lineups.size
    and every minute in 0..until { @lineups[minute].places == other.lineups[minute].places }
}

pub spec fn Sheet.keeps_attendance(self, other: Sheet) -> Bool {
  @lineups.size == other.lineups.size and every minute in 0..@lineups.size {
    @lineups[minute].is_here == other.lineups[minute].is_here
  }
}

// The same children were there in every minute before `until`. Any who have been added weren't.
pub spec fn Sheet.keeps_attendance_before(self, until: Int, other: Sheet) -> Bool {
  until <= @lineups.size
    and until <= other.lineups.size
    and other.squad.size <= @squad.size
    and every minute in 0..until {
      every child in 0..@squad.size {
        @lineups[minute].is_here[child]
          == (child < other.squad.size and other.lineups[minute].is_here[child])
      }
    }
}

// The children of `other` come and go at the same minutes. If this match is longer, they stay as
// they were at the end of that one.
pub spec fn Sheet.keeps_comings_and_goings(self, other: Sheet) -> Bool {
  other.squad.size <= @squad.size and every minute in 0..@lineups.size {
    every child in 0..other.squad.size {
      @lineups[minute].is_here[child]
        == other.lineups[min(minute, other.lineups.size - 1)].is_here[child]
    }
  }
}

// Nobody in `other` leaves or arrives at or after the end of this match.
pub spec fn Sheet.outlasts_comings_and_goings(self, other: Sheet) -> Bool {
  every minute in @lineups.size..other.lineups.size {
    every child in 0..other.squad.size {
      other.lineups[minute].is_here[child] == other.lineups[minute - 1].is_here[child]
    }
  }
}

pub spec fn Sheet.keeps_carried(self, other: Sheet) -> Bool {
  other.squad.size <= @squad.size and every child in 0..@squad.size {
    @squad[child].carried == if child < other.squad.size { other.squad[child].carried } else { 0 }
  }
}

// This is `other` without a child who hasn't played. The rest have only been renumbered.
pub spec fn Sheet.only_lacks(self, child: Child, other: Sheet) -> Bool {
  child < other.squad.size
    and @squad == other.squad.without(child)
    and @setup == other.setup
    and @played == other.played
    and every minute, was in other.lineups {
      @lineups[minute].is_here == was.is_here.without(child) and every place, holder in was.places {
        now = @lineups[minute].places[place]
        if holder is some(held) and held != child {
          now is some(kept) and kept == if held > child { held - 1 } else { held }
        } else {
          now is none and (holder is none or minute >= @played)
        }
      }
    }
}

// The clock can also be set back, which is how the record of what was played is corrected.
pub fn Sheet.set_played(edit self, minute: Int) {
  if not 0 <= minute <= @lineups.size { fail Refusal.minute_outside(@lineups.size) }
  @played = minute
}

pub fn Sheet.set_lineup(edit self, column: Column, lineup: Lineup) {
  proved require @played <= column.from
  require column.from <= column.to <= @lineups.size
  require lineup.places.size == @setup.positions.size, lineup.is_here.size == @squad.size

  claim @differs_only_in_lineups(old self)
  claim every minute in 0..@lineups.size {
    @lineups[minute]
      == if column.from <= minute < column.to { lineup } else { (old @lineups)[minute] }
  }

  for minute in column.from..column.to { @lineups[minute] = lineup }
}

// Gives a child a place for the whole column that has this minute, or with none, opens the place.
pub fn Sheet.assign(edit self, minute: Minute, place: Place, holder: Child?) {
  claim @differs_only_in_lineups(old self) and @keeps_places_before(@played, old self)
  claim @keeps_attendance(old self)
  claim if minute < @played { fails } else { succeeds and @lineups[minute].places[place] == holder }

  // The minutes that change all had this one's lineup, and all get the same new one.
  claim every other in 0..@lineups.size {
    @lineups[other] == (old @lineups)[other]
      or ((old @lineups)[other] == (old @lineups)[minute] and @lineups[other] == @lineups[minute])
  }

  // A child who held another place trades with this one's holder, and nobody else moves.
  claim if succeeds {
    was = (old @lineups)[minute].places
    every other in 0..was.size {
      other == place
        or @lineups[minute].places[other]
          == if holder is not none and was[other] == holder { was[place] } else { was[other] }
    }
  }

  if minute < @played { fail Refusal.already_played(@played) }
  var lineup = copy @lineups[minute]
  if holder is some(child) { lineup.put(place, child) } else { lineup.open(place) }
  @set_lineup(@column_at(minute), lineup)
}

// None of the children who are there is willing to keep goal.
pub spec fn Sheet.lacks_keeper(self, is_here: [Bool]) -> Bool {
  every child, player in @squad { not player.keeps_goal or is_here.get(child) != some(true) }
}

// Who keeps their place when the others are opened. A stand-in is whoever is down for the goal
// while no willing keeper is there, when a new plan couldn't fill it again.
pub type Spared = nobody | stand_in_keeper

pub fn Sheet.open_places_from(edit self, from: Minute, sparing: Spared = :nobody) {
  proved require @played <= from <= @lineups.size

  claim @differs_only_in_lineups(old self) and @keeps_places_before(from, old self)
  claim @keeps_attendance(old self)
  claim every minute in from..@lineups.size {
    was = (old @lineups)[minute]
    every place, holder in was.places {
      is_spared =
        sparing is :stand_in_keeper and @setup.goal() == some(place) and @lacks_keeper(was.is_here)
      @lineups[minute].places[place] == if is_spared { holder } else { none }
    }
  }

  for minute in from..@lineups.size {
    keeps_stand_in = sparing is :stand_in_keeper and not @has_keeper_at(minute)
    @lineups[minute].open_all_except(if keeps_stand_in { @setup.goal() } else { none })
  }
}

fn Sheet.has_keeper_at(self, minute: Minute) -> Bool {
  require minute < @lineups.size

  claim result == not @lacks_keeper(@lineups[minute].is_here)

  for child, player in @squad {
    if player.keeps_goal and @lineups[minute].is_here[child] { return true }
  }

  false
}

pub spec fn Sheet.is_away_during(self, child: Child, from: Int, to: Int) -> Bool {
  every minute in from..to { not @lineups[minute].is_here[child] }
}

// The child is away for the rest of the match, and their places are opened.
pub fn Sheet.mark_away(edit self, child: Child, from: Minute) {
  require child < @squad.size
  proved require @played <= from <= @lineups.size

  claim @differs_only_in_lineups(old self) and @keeps_places_before(from, old self)
  claim every minute, was in old @lineups {
    @lineups[minute].is_here
      == if minute < from { was.is_here } else { was.is_here.with_item_at(child, false) }
  }

  claim every minute in from..@lineups.size {
    every place, holder in (old @lineups)[minute].places {
      @lineups[minute].places[place] == if holder == some(child) { none } else { holder }
    }
  }

  for minute in from..@lineups.size { @lineups[minute].set_here(child, false) }
}

// Ends the absence that the child is in at this minute. A departure that's entered for later still
// stands.
pub fn Sheet.mark_back(edit self, child: Child, from: Minute) {
  require child < @squad.size
  proved require @played <= from <= @lineups.size

  claim @differs_only_in_lineups(old self) and @keeps_places_before(@lineups.size, old self)
  claim every minute, was in old @lineups {
    is_in_absence = from <= minute and (old self).is_away_during(child, from, minute)
    @lineups[minute].is_here
      == if is_in_absence { was.is_here.with_item_at(child, true) } else { was.is_here }
  }

  for minute in from..@lineups.size {
    if @lineups[minute].is_here[child] { return }
    @lineups[minute].set_here(child, true)
  }
}

// The child was away until this minute, which may correct what has been played.
pub fn Sheet.mark_late(edit self, child: Child, until: Minute) {
  require child < @squad.size, until <= @lineups.size
  proved require not @plays_before(child, until)

  claim @differs_only_in_lineups(old self) and @keeps_places_before(until, old self)
  claim every minute in 0..@lineups.size {
    if minute < until {
      @lineups[minute].is_here == (old @lineups)[minute].is_here.with_item_at(child, false)
    } else {
      @lineups[minute] == (old @lineups)[minute]
    }
  }

  for minute in 0..until { @lineups[minute].set_here(child, false) }
}

pub fn Sheet.children(self) -> List<Child> { List.filled_by(@squad.size, child => child) }

pub fn Sheet.names(self) -> List<Text> { @squad.map(player => player.name) }

pub fn Sheet.short_names(self) -> List<Text> { names.shortened(@names()) }

pub fn Sheet.names_except(self, child: Child) -> List<Text> {
  var others = @names()
  others.remove(child)
  others
}

pub fn Sheet.plays_before(self, child: Child, minute: Minute) -> Bool {
  @lineups[..minute].any(lineup => lineup.is_playing(child))
}

// This is `other` with one more child, who is away for the whole match.
pub spec fn Sheet.only_adds_absentee(self, other: Sheet) -> Bool {
  @squad.size == other.squad.size + 1
    and @squad[..other.squad.size] == other.squad
    and @setup == other.setup
    and @played == other.played
    and every minute, was in other.lineups {
      @lineups[minute].places == was.places and @lineups[minute].is_here == was.is_here + [false]
    }
}

// A child who is in this match is there from the present minute. Any other is away for all of it.
pub fn Sheet.add_player(edit self, take player: Player, is_in_match: Bool = true) {
  name = names.checked(player.name, @names())
  @squad.push(Player { ..player, name })
  for minute, edit lineup in @lineups { lineup.add_child(is_in_match and minute >= @played) }
}

pub fn Sheet.remove_player(edit self, child: Child) {
  require child < @squad.size

  claim if succeeds { @only_lacks(child, old self) }

  if @plays_before(child, @played) { fail Refusal.has_played(@squad[child].name) }
  @squad.remove(child)
  for edit lineup in @lineups { lineup.remove_child(child) }
}

pub fn Sheet.rename(edit self, child: Child, name: Str) {
  require child < @squad.size

  @squad[child].name = names.checked(name, @names_except(child))
}

pub fn Sheet.set_keeps_goal(edit self, child: Child, keeps_goal: Bool) {
  require child < @squad.size

  @squad[child].keeps_goal = keeps_goal
}

pub fn Sheet.set_carried(edit self, child: Child, minutes: Int) {
  require child < @squad.size

  seconds = minutes.checked_mul(60) else fail Refusal.too_large
  @squad[child].carried = i32.of(seconds) else fail Refusal.too_large
}
