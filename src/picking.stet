// Fills the open places of one lineup. Who comes on is settled by who is furthest below their
// share. Where they stand is then arranged to keep changes few and to pass the goal around.
import ./lineup { Child, Lineup }
import ./setup { Place }

// What's known about a child when a lineup is filled. `goes_before` says how it's weighed.
pub data Standing {
  // In seconds.
  below_share: Int,
  // On the whole grid, played and planned.
  minutes: Size = 0,
  // When the child next has to leave, or else the match's end. It's none if they have any minutes.
  must_play_by: Int? = none,
  is_in_earlier_plan: Bool = false,
  // Since the child was last on the field, or else since kick-off.
  minutes_waiting: Int = 0,
  // From earlier weeks, in full. It's negative for a child who has had extra.
  seconds_owed: Int = 0,
  keeps_goal: Bool = true,
  goal_minutes: Size = 0,
}

// `standings` has an entry for each child. Each of `wishes` names a child for some of the places,
// and a later one outweighs an earlier one. They never affect who plays.
pub data Choice { goal: Place?, standings: List<Standing>, wishes: List<List<Child?>> = [] }

pub spec fn fits(choice: Choice, lineup: Lineup) -> Bool {
  choice.standings.size == lineup.is_here.size
    and if choice.goal is some(goal) { goal < lineup.places.size }
}

pub spec fn sits_out(lineup: Lineup, child: Child) -> Bool {
  lineup.is_here[child] and every holder in lineup.places { holder != some(child) }
}

// `a` is further below their share, or as far and with no more minutes.
spec fn is_as_needy(a: Standing, b: Standing) -> Bool {
  a.below_share > b.below_share or (a.below_share == b.below_share and a.minutes <= b.minutes)
}

// The place is held by an eligible child, and nobody eligible on the bench is further below their
// share. Or it's open, and nobody on the bench is eligible.
spec fn is_fairly_given(lineup: Lineup, place: Place, choice: Choice) -> Bool {
  is_goal = choice.goal == some(place)
  (if lineup.places[place] is some(picked) { not is_goal or choice.standings[picked].keeps_goal })
    and every child in 0..lineup.is_here.size {
      if sits_out(lineup, child) and (not is_goal or choice.standings[child].keeps_goal) {
        lineup.places[place] is some(picked)
          and is_as_needy(choice.standings[picked], choice.standings[child])
      }
    }
}

// **Furthest below first.** Every place that was open is fairly given, and no other has changed.
pub spec fn is_fair_fill(before: Lineup, after: Lineup, choice: Choice) -> Bool {
  fits(choice, before)
    and after.is_here == before.is_here
    and after.places.size == before.places.size
    and every place in 0..before.places.size {
      if before.places[place] is none {
        is_fairly_given(after, place, choice)
      } else {
        after.places[place] == before.places[place]
      }
    }
}

pub fn filled(before: Lineup, choice: Choice) -> Lineup {
  proved require fits(choice, before)

  claim is_fair_fill(before, result, choice)

  // The goal is never left empty because its only keepers were put elsewhere.
  claim if choice.goal is some(goal) and result.places[goal] is none {
    every child in 0..before.is_here.size {
      not (sits_out(before, child) and choice.standings[child].keeps_goal)
    }
  }

  var lineup = with_neediest(before, choice)
  if choice.goal is some(goal) and before.places[goal] is none {
    choose_keeper(edit lineup, before, goal, choice)
  }

  for wish in choice.wishes { arrange_outfield(edit lineup, before, wish, choice) }

  lineup
}

spec fn has_neediest_keeper(before: Lineup, after: Lineup, goal: Place, choice: Choice) -> Bool {
  every child in 0..before.is_here.size {
    if sits_out(before, child) and choice.standings[child].keeps_goal {
      after.places[goal] is some(keeper)
        and is_as_needy(choice.standings[keeper], choice.standings[child])
    }
  }
}

// The goal is filled first, since fewer children may be eligible for it.
fn with_neediest(before: Lineup, choice: Choice) -> Lineup {
  proved require fits(choice, before)

  claim is_fair_fill(before, result, choice)
  claim if choice.goal is some(goal) and before.places[goal] is none {
    has_neediest_keeper(before, result, goal, choice)
  }

  var lineup = before
  if choice.goal is some(goal) and before.places[goal] is none { give(edit lineup, goal, choice) }
  for place in 0..before.places.size {
    invariant every other in 0..before.places.size {
      if before.places[other] is none and (other < place or choice.goal == some(other)) {
        is_fairly_given(lineup, other, choice)
      } else {
        lineup.places[other] == before.places[other]
      }
    }

    if before.places[place] is none and choice.goal != some(place) {
      give(edit lineup, place, choice)
    }
  }

  lineup
}

// Gives an open place to the eligible child on the bench who goes first, if there is one.
fn give(edit lineup: Lineup, place: Place, choice: Choice) {
  proved require fits(choice, lineup), place < lineup.places.size, lineup.places[place] is none

  claim lineup.is_here == old lineup.is_here and lineup.places.size == old lineup.places.size
  claim every other in 0..lineup.places.size {
    other == place or lineup.places[other] == (old lineup).places[other]
  }

  claim is_fairly_given(lineup, place, choice)

  var first: Child? = none
  for child, standing in choice.standings {
    invariant if first is some(best) {
      best < child
        and sits_out(lineup, best)
        and (choice.goal != some(place) or choice.standings[best].keeps_goal)
    }

    invariant every other in 0..child {
      if sits_out(lineup, other)
          and (choice.goal != some(place) or choice.standings[other].keeps_goal) {
        first is some(best) and is_as_needy(choice.standings[best], choice.standings[other])
      }
    }

    if not lineup.is_on_bench(child) { continue }
    if choice.goal == some(place) and not standing.keeps_goal { continue }
    if first is some(rival) and not goes_before(standing, choice.standings[rival]) { continue }
    first = child
  }

  if first is some(child) { lineup.put(place, child) }
}

// Children who are level in all of these go in the order of the squad.
fn goes_before(a: Standing, b: Standing) -> Bool {
  if a.below_share != b.below_share { return a.below_share > b.below_share }

  // Fewer minutes come before the earlier plan, which a late child was never in.
  if a.minutes != b.minutes { return a.minutes < b.minutes }
  if a.must_play_by is some(a_by) and b.must_play_by is some(b_by) and a_by != b_by {
    return a_by < b_by
  }

  if a.is_in_earlier_plan != b.is_in_earlier_plan { return a.is_in_earlier_plan }
  if a.minutes_waiting != b.minutes_waiting { return a.minutes_waiting > b.minutes_waiting }
  a.seconds_owed > b.seconds_owed
}

// Of the keepers who have just come on, the goal goes to one who was wished for, or else to the one
// who has had least of it.
fn choose_keeper(edit lineup: Lineup, before: Lineup, goal: Place, choice: Choice) {
  proved require is_fair_fill(before, lineup, choice), choice.goal == some(goal)
  proved require before.places[goal] is none, has_neediest_keeper(before, lineup, goal, choice)

  claim is_fair_fill(before, lineup, choice)
  claim (lineup.places[goal] is none) == ((old lineup).places[goal] is none)

  var keeper = lineup.places[goal] else return
  spec var held = goal
  for place, holder in lineup.places {
    invariant 0 <= held < before.places.size and before.places[held] is none
    invariant lineup.places[held] == some(keeper) and choice.standings[keeper].keeps_goal

    child = holder else continue
    if before.places[place] is not none or not choice.standings[child].keeps_goal { continue }
    if goal_rank(child, goal, choice) > goal_rank(keeper, goal, choice) {
      keeper = child
      spec held = place
    }
  }

  lineup.put(goal, keeper)
}

fn goal_rank(child: Child, goal: Place, choice: Choice) -> (Int, Int) {
  wished = choice.wishes.find_last_where(wish => wish[goal] == some(child)) else -1
  (wished, -choice.standings[child].goal_minutes)
}

// Moves the outfield players who have just come on to the places that are wished for them.
fn arrange_outfield(edit lineup: Lineup, before: Lineup, wish: [Child?], choice: Choice) {
  proved require is_fair_fill(before, lineup, choice)

  claim is_fair_fill(before, lineup, choice)
  claim if choice.goal is some(goal) { lineup.places[goal] == (old lineup).places[goal] }

  for place in 0..before.places.size {
    child = wish[place] else continue
    held = lineup.place_of(child) else continue
    is_outfield = choice.goal != some(place) and choice.goal != some(held)
    if is_outfield and before.places[place] is none and before.places[held] is none {
      lineup.put(place, child)
    }
  }
}
