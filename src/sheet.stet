// One match's plan. It's kept as a lineup for each minute, so that a period can be cut anywhere.
// The grid's columns are worked out from that.
import ./lineup { Child, Lineup }
import ./names
import ./refusal { Refusal }
import ./setup { Minute, Place, Setup }

pub data Player {
  name: Text,
  keeps_goal: Bool = true,
  // The seconds by which this child was short over all earlier weeks. It's negative for a child who
  // has had extra.
  carried: i32 = 0,
}

pub type Sheet {
  pub readonly setup: Setup,
  pub readonly squad: List<Player>,
  pub readonly lineups: List<Lineup>,
}
  claim @lineups.size == @setup.length()
  claim every lineup in @lineups {
    lineup.places.size == @setup.positions.size and lineup.is_here.size == @squad.size
  }

// The minutes from `from` up to `to`, which all have the same lineup.
pub data Column { from: Minute, to: Minute }

pub fn Sheet.new(take setup: Setup) -> Sheet {
  lineups = List.filled(setup.length(), Lineup(setup.positions.size, []))
  Sheet { setup, squad: [], lineups }
}

// A column is a period, or the part of one between two changes.
fn Sheet.starts_column(self, minute: Minute) -> Bool {
  require minute < @lineups.size

  @setup.starts_period(minute) or @lineups[minute] != @lineups[minute - 1]
}

pub fn Sheet.column_at(self, minute: Minute) -> Column {
  require minute < @lineups.size

  claim result.from <= minute < result.to <= @lineups.size
  claim every other in result.from..result.to { @lineups[other] == @lineups[minute] }

  var from = minute, to = minute + 1
  while not @starts_column(from) { from -= 1 }
  while to < @lineups.size and not @starts_column(to) { to += 1 }
  Column { from, to }
}

pub fn Sheet.columns(self) -> List<Column> {
  var columns = List<Column>()
  for minute in 0..@lineups.size {
    if @starts_column(minute) { columns.push(@column_at(minute)) }
  }

  columns
}

pub spec fn Sheet.differs_only_in_lineups(self, other: Sheet) -> Bool {
  @setup == other.setup and @squad == other.squad and @lineups.size == other.lineups.size
}

pub fn Sheet.set_lineup(edit self, column: Column, lineup: Lineup) {
  require column.from <= column.to <= @lineups.size
  require lineup.places.size == @setup.positions.size, lineup.is_here.size == @squad.size

  claim @differs_only_in_lineups(old self)
  claim every minute in 0..@lineups.size {
    @lineups[minute]
      == if column.from <= minute < column.to { lineup } else { (old @lineups)[minute] }
  }

  for minute in column.from..column.to { @lineups[minute] = lineup }
}

// Gives a child a place for the whole column that has this minute, or with none, opens the place.
pub fn Sheet.assign(edit self, minute: Minute, place: Place, holder: Child?) {
  var lineup = copy @lineups[minute]
  if holder is some(child) { lineup.put(place, child) } else { lineup.open(place) }
  @set_lineup(@column_at(minute), lineup)
}

pub fn Sheet.open_places_from(edit self, from: Minute) {
  for minute in from..@lineups.size { @lineups[minute].open_all() }
}

pub fn Sheet.children(self) -> List<Child> { List.filled_by(@squad.size, child => child) }

pub fn Sheet.names(self) -> List<Text> { @squad.map(player => player.name) }

pub fn Sheet.add_player(edit self, take player: Player) {
  name = names.checked(player.name, @names())
  @squad.push(Player { ..player, name })
  for edit lineup in @lineups { lineup.add_child(true) }
}

pub fn Sheet.remove_player(edit self, child: Child) {
  require child < @squad.size

  @squad.remove(child)
  for edit lineup in @lineups { lineup.remove_child(child) }
}

pub fn Sheet.rename(edit self, child: Child, name: Str) {
  require child < @squad.size

  var others = @names()
  others.remove(child)
  @squad[child].name = names.checked(name, others)
}

pub fn Sheet.set_keeps_goal(edit self, child: Child, keeps_goal: Bool) {
  require child < @squad.size

  @squad[child].keeps_goal = keeps_goal
}

pub fn Sheet.set_carried(edit self, child: Child, minutes: Int) {
  require child < @squad.size

  seconds = minutes.checked_mul(60) else fail Refusal.too_large
  @squad[child].carried = i32.of(seconds) else fail Refusal.too_large
}
