# Notes

## Rules that must always hold
1. No child holds two positions at once.
2. A child who isn't there is never on the field.
3. Departures and arrivals aren't forgotten. A departure that's entered for later stands, unless
   marking the child away before then replaces it. An arrival after a departure never wipes out the
   child's time before that departure. A new setup drops neither unless the coach has agreed to it.
4. Minutes already played never change during a repair, and only undo and next week change who
   played before the clock. Who was there doesn't change either, except that a late arrival, or
   deleting a child who has only been on the bench, may correct it.
5. Open places go first to the eligible children who are furthest below their share, and no place
   is left open while an eligible child sits on the bench.
6. The keeper stays. Inside a period, no fill or repair gives an open goal to another child while
   the last keeper can carry on. She can if she kept it in the minute before, is there and is
   willing, and in a fill, isn't down for an outfield place. While no willing keeper is there, a
   repair leaves the goal with whoever is down for it, unless that child is then away.
7. When everyone is there throughout, filling an empty grid from kick-off or a break keeps the
   children close, whatever they're owed.
   - No child is more than one period ahead of another. The exceptions are a keeper, in a squad
     where not everyone keeps goal, and a child who goes in goal when the turns are unequal. If the
     clock has been set inside a period, rule 5 comes first, and part of a period can come on top.
   - No child who stays out of goal is more than the longest turn ahead of another. If the turns are
     unequal and anyone is owed minutes, the lead is still under two such turns.
8. Following the substitution card reproduces the grid exactly.
9. A shortfall is carried into next week, and isn't lost or made up.
10. Adding a child who isn't in this match changes nothing that any other child has or carries.
11. The coach's work is never lost silently. A preview changes nothing until she accepts it, and
    what she accepts is what she previewed.
12. A sheet.json that was replaced between saves is never destroyed. Only a replacement in the very
    moment of a save may be missed.

## Other rules
- A period has from 1 turn up to one for each of its minutes. Turns last whole minutes, and are as
  equal as possible, with the longer ones first. Every turn begins a column. A new team has one
  turn, and so does a sheet that was saved without the number.
- Each minute of play is divided equally among the children who are there for it. So time away earns
  nothing, and a child who is late, hurt or absent builds up no shortfall for it.
- A share counts only the places that are filled, so it grows as the grid does. It's kept to the
  second, and shown to the nearest minute.
- A shortfall is added to today's share, up to the shortest turn's minutes. That holds in every
  fill, repair and list of children to pick, and in Short. Owed and next week's sum have all of it.
- Extra minutes from earlier weeks never come off today's share. They only cancel a later shortfall.
- A child is eligible for a place if they're there and aren't already on the field. For the goal,
  they also have to be willing to keep it, and while the last keeper can carry on, nobody else is.
- Columns are filled from left to right, and the goal first. Time that's already planned for later
  counts against a child's share.
- Among children equally far below their share, a fill or a repair takes the one with fewer minutes
  today first. Of those who have none, played or planned, it takes whoever is next due to leave
  soonest. Then comes one who was in the plan being repaired, then the longest off the field, then
  the most owed in all, then the order of the squad. The list to pick from by hand leaves its ties
  in the order of the squad.
- The goal is the position called GK, and a match needn't have one. An open goal goes to the first
  of these that there is, and otherwise stays open:
  1. The last keeper, if she can carry on. A repair that fills places moves her from the outfield if
     need be, and fills her place.
  2. In such a repair, if no keeper is on the bench, the one in the outfield who has had least of
     the goal today.
  3. One of the keepers who are picked for that column: the one who was planned there, or else the
     one who has had least of it today.
- A spell on the bench is a turn that a child is there for and plays no part of. Two in a row are
  highlighted, and so is being short by the shortest turn's minutes.
- Once `f` has nothing left to fill, a warning names every child who gets less than half of today's
  share. Open places are counted on a line of their own.
- "Minute 17" means that 17 minutes have been played. A child who leaves is away for the rest of the
  match, until they're entered as arriving. A child who arrives is there until they're next due to
  leave.
- Marking a child away replaces a departure that's entered for later. If they then arrive, that
  departure has to be entered again.
- The lists of who leaves and who arrives mark "(away)" exactly the children who are away at the
  clock's minute, or in the last minute once the match is over. The list of who arrives starts on
  the first of them who isn't due back, or else on the first of them. If nobody is marked, it starts
  on the first child who is away in the last minute, or else at the top.
- When a child leaves, the preview first offers to fill only the gaps. When one arrives, it offers a
  new plan from the first turn that begins at or after that minute, or from that minute if no turn
  is left to begin. With one turn, that's called the next break. On an empty grid it only takes
  attendance.
- Accepting a repair sets the clock to its minute, unless the grid is empty both before and after.
  Then the clock stays where it was. To correct the record, or after entering a departure in
  advance on a grid that has anyone on it, the coach sets the clock back with `t`.
- If the sheet has a child there at the minute of their arrival, and playing before it, the arrival
  is refused with the advice to have them leave at minute 0, since only the coach knows who stood
  in. That includes a child who has left and come back. A child who was only on the bench is marked
  away until then, unless the minutes before the clock show them coming or going, or they have left
  after kick-off and come back by the arrival's minute, wherever the clock is. Then they're "already
  here". So until the clock gets there, a child who is only late may be entered as arriving later.
- Such a late arrival hands the child's share of the earlier minutes to the others, even before the
  clock. So does deleting a child who has only been on the bench.
- A child who is added to an empty grid, or as being in this match, is there from the clock on.
  After `y` or `n` the next name is asked for, and Esc at that question ends the list.
- Once the clock has started, the setup can't change and a child who has played can't be deleted.
  Before that, changing the periods, the turns, or the number or order of the positions, empties
  the grid. The children still come and go at the same minutes.
- If a setup that would otherwise be accepted ends the match at or before a departure or an arrival,
  the coach is asked first. The question names the earliest, with ties in the order of the squad,
  and counts the other departures and arrivals, even the same child's. `y` forgets them all. `n` or
  Esc goes back to the form as it was typed, in the same field.
- Next week counts the whole grid as played, keeps no copy of it, and expects everyone to be there.
- Undo goes back as far as the start of the session.
- Two children, or two positions, can't have names that differ only in case. A name that's typed is
  also refused if it differs only in spacing or in characters that can't be seen.
- Any kind of space ends a first name, even a no-break one. A word with nothing that can be seen
  isn't a first name, so the next is taken.
- Children who share a first name keep their full names, with no initials.
- Two first names are the same if they differ only in case or in characters that can't be seen. The
  whole squad counts, even a child who is away, since she may still arrive.
- The grid's columns are all as wide as the longest heading, or the longest name that anyone in the
  squad goes by there.
- On the card, a name is put in quotes if what's printed of it could be misread: it has the word
  "nobody", "on" or "for", a parenthesis, a semicolon, a quote, or unusual spacing. Its own quotes
  are doubled.
- A match has to fit in a day (1,440 minutes), because a lineup is kept for each minute.
- A team can be open in only one window. A damaged sheet.json is refused and left as it is. If a
  save fails, the screen says so and it's tried again. If it still fails at the end, the sheet is
  printed, and the exit code is 1.
- The latest copy of a replaced sheet.json is named on the screen until the program ends, and all of
  them are then named on standard error. What a failed save tried to write counts as written. If
  nothing changes after the file is replaced, nothing is saved, and that file stays.
