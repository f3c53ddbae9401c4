// Who is where during one minute of a match.
import ./setup { Place }

// An index into the squad.
pub type Child = Size

// `places` has the holder of each position, and `is_here` has an entry for each child.
pub type Lineup { pub readonly places: List<Child?>, pub readonly is_here: List<Bool> }
  // **One position.** No child holds two positions at once.
  claim every a in 0..@places.size {
    every b in 0..@places.size { a == b or @places[a] is none or @places[a] != @places[b] }
  }

  // **Only those here.** A child who isn't there is never on the field.
  claim every holder in @places {
    if holder is some(child) { child < @is_here.size and @is_here[child] }
  }

// Every place is open.
pub fn Lineup.new(place_count: Size, take is_here: List<Bool>) -> Lineup {
  claim result.places.size == place_count and result.is_here == old is_here
  claim every holder in result.places { holder is none }

  Lineup { places: List.filled<Child?>(place_count, none), is_here }
}

pub fn Lineup.place_of(self, child: Child) -> Place? { @places.find(some(child)) }

pub fn Lineup.is_playing(self, child: Child) -> Bool { @places.has(some(child)) }

pub fn Lineup.playing_count(self) -> Size { @places.count(holder => holder is not none) }

pub fn Lineup.here_count(self) -> Size { @is_here.count(is_here => is_here) }

pub fn Lineup.is_on_bench(self, child: Child) -> Bool {
  require child < @is_here.size

  @is_here[child] and not @is_playing(child)
}

// A child who is already on the field trades places with whoever holds this one.
pub fn Lineup.put(edit self, place: Place, child: Child) {
  require place < @places.size, child < @is_here.size, @is_here[child]

  claim @is_here == old @is_here and @places.size == old @places.size
  claim every other in 0..@places.size {
    @places[other]
      == if other == place {
        some(child)
      } else if (old @places)[other] == some(child) {
        (old @places)[place]
      } else {
        (old @places)[other]
      }
  }

  if @place_of(child) is some(held) { @places.swap(held, place) } else { @places[place] = child }
}

pub fn Lineup.open(edit self, place: Place) {
  require place < @places.size

  @places[place] = none
}

pub fn Lineup.open_all_except(edit self, spared: Place?) {
  claim @is_here == old @is_here and @places.size == old @places.size
  claim every place, holder in old @places {
    @places[place] == if spared == some(place) { holder } else { none }
  }

  for place in 0..@places.size {
    if spared != some(place) { @places[place] = none }
  }
}

// The place of a child who leaves is opened.
pub fn Lineup.set_here(edit self, child: Child, is_here: Bool) {
  require child < @is_here.size

  claim @is_here.size == old @is_here.size and @places.size == old @places.size
  claim @is_here == (old @is_here).with_item_at(child, is_here)
  claim every place in 0..@places.size {
    @places[place]
      == if not is_here and (old @places)[place] == some(child) {
        none
      } else {
        (old @places)[place]
      }
  }

  claim if not (old self).is_playing(child) { @places == old @places }

  if not is_here and @place_of(child) is some(place) { @places[place] = none }
  @is_here[child] = is_here
}

pub fn Lineup.add_child(edit self, is_here: Bool) {
  claim @places == old @places and @is_here == old @is_here + [is_here]

  @is_here.push(is_here)
}

// The child's place opens, and the children after that one are renumbered.
pub fn Lineup.remove_child(edit self, child: Child) {
  require child < @is_here.size

  claim @places.size == old @places.size and @is_here.size == old @is_here.size - 1
  claim @is_here == (old @is_here).without(child)
  claim every place, holder in old @places { @places[place] == renumbered(holder, child) }

  @places = @places.map(holder => renumbered(holder, child))
  @is_here.remove(child)
}

fn renumbered(holder: Child?, removed: Child) -> Child? {
  child = try holder
  if child == removed { none } else if child > removed { child - 1 } else { child }
}

test "a child who is put in a second position trades places" {
  var lineup = Lineup(3, [true, true, true])
  lineup.put(0, 0)
  lineup.put(1, 1)
  lineup.put(1, 0)
  expect lineup.places == [1, 0, none]
  lineup.put(2, 0)
  expect lineup.places == [1, none, 0]
}

test "a child from the bench sends the holder there" {
  var lineup = Lineup(1, [true, true, false])
  lineup.put(0, 0)
  lineup.put(0, 1)
  expect lineup.is_playing(1) and lineup.is_on_bench(0) and not lineup.is_on_bench(2)
  lineup.open(0)
  expect lineup.is_on_bench(1)
}

test "removing a child leaves the others where they were" {
  var lineup = Lineup(3, [true, true, false, true])
  for place, child in [3, 1, 0] { lineup.put(place, child) }
  lineup.remove_child(1)
  expect lineup.places == [2, none, 0] and lineup.is_here == [true, false, true]
}
