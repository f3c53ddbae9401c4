# Notes

## Rules that must always hold
1. No child holds two positions at once.
2. A child who isn't there is never on the field.
3. Departures and arrivals aren't forgotten. A departure that's entered for later stands, unless
   marking the child away before then replaces it. An arrival after a departure never wipes out the
   child's time before that departure. A new setup drops neither unless the coach has agreed to it.
4. Minutes already played never change during a repair, and only undo and next week change who
   played before the clock. Who was there doesn't change either, except that a late arrival, or
   deleting a child who has only been on the bench, may correct it.
5. Open places go first to the eligible children who are furthest below their share, and no place
   is left open while an eligible child sits on the bench.
6. The keeper stays. Inside a period, no fill or repair gives an open goal to another child while
   the last keeper can carry on. She can if she kept it in the minute before, is there and is
   willing, and in a fill, isn't down for an outfield place. While no willing keeper is there, a
   repair leaves the goal with whoever is down for it, unless that child is then away.
7. When everyone is there throughout, filling an empty grid from kick-off or a break keeps the
   children close, whatever they're owed.
   - No child is more than one period ahead of another. The exceptions are a keeper, in a squad
     where not everyone keeps goal, and a child who goes in goal when the turns are unequal. If the
     clock has been set inside a period, rule 5 comes first, and part of a period can come on top.
   - No child who stays out of goal is more than the longest turn ahead of another. If the turns are
     unequal and anyone is owed minutes, the lead is still under two such turns.
8. Following the substitution card reproduces the grid exactly.
9. A shortfall is carried into next week, and isn't lost or made up.
10. Adding a child who isn't in this match changes nothing that any other child has or carries.
11. The coach's work is never lost silently. A preview changes nothing until she accepts it, and
    what she accepts is what she previewed.
12. A sheet.json that was replaced between saves is never destroyed. Only a replacement in the very
    moment of a save may be missed.

## Other rules
These are the ones that neither SPEC.md nor README.md gives.

### Figures
- A share is rounded down to the millisecond in each minute, kept to the nearest second, and shown
  to the nearest minute.
- Extra minutes from earlier weeks never come off today's share. They only cancel a later shortfall.
- A spell on the bench is a turn that a child is there for and plays no part of. Two in a row are
  highlighted, and so is being short by the shortest turn's minutes.
- Once `f` has nothing left to fill, a warning names every child who gets less than half of today's
  share. Open places are counted on a line of their own.

### Picks
- A child is eligible for a place if they're there and aren't already on the field.
- Columns are filled from left to right, and the goal first. Time that's already planned for later
  counts against a child's share, even a goal that a new plan leaves with its stand-in.
- Among children equally far below their share, a fill or a repair takes the one with fewer minutes
  today first. Of those who have none, played or planned, it takes whoever is next due to leave
  soonest. Then comes one who was in the plan being repaired, then the longest off the field, then
  the most owed in all, then the order of the squad. The list to pick from by hand leaves its ties
  in the order of the squad.
- A match needn't have a goal. An open one goes to the first of these that there is, and nobody else
  is eligible for it:
  1. The last keeper, if she can carry on. A repair that fills places moves her from the outfield if
     need be, and fills her place.
  2. In such a repair, if no keeper is on the bench, the one in the outfield who has had least of
     the goal today.
  3. One of the keepers who are picked for that column: the one who was planned there, or else the
     one who has had least of it today.

### Departures and arrivals
- A child who leaves is away for the rest of the match, until they're entered as arriving. A child
  who arrives is there until they're next due to leave. A departure that was replaced by an earlier
  one has to be entered again.
- The lists of who leaves and who arrives mark "(away)" exactly the children who are away at the
  clock's minute, or in the last minute once the match is over. The list of who arrives starts on
  the first of them who isn't due back, or else on the first of them. If nobody is marked, it starts
  on the first child who is away in the last minute, or else at the top.
- The next turn is the first that begins at or after the repair's minute, and with one turn it's
  called the next break. If none is left to begin, an arrival first offers a new plan from its own
  minute. On an empty grid, a repair first offers only to take attendance.
- If the sheet has a child there at the minute of their arrival, and playing before it, the arrival
  is refused, since only the coach knows who stood in. A child who was only on the bench is marked
  away until then, unless the minutes before the clock show them coming or going, or they have left
  after kick-off and come back by the arrival's minute, wherever the clock is. Then they're "already
  here". So until the clock gets there, a child who is only late may be entered as arriving later.
- Such a late arrival hands the child's share of the earlier minutes to the others, even before the
  clock. So does deleting a child who has only been on the bench.

### The squad and the setup
- A child who is added to an empty grid is there from the clock on. After the question whether a
  child is in this match, `y` or `n` asks for the next name, and Esc ends the list.
- Once the clock has started, the setup can't change and a child who has played can't be deleted.
- Under a new setup, the children come and go at the same minutes. If one that would otherwise be
  accepted ends the match at or before a departure or an arrival, the question names the earliest,
  with ties in the order of the squad, and counts the others, even the same child's. `y` forgets
  them all. `n` or Esc goes back to the form as it was typed, in the same field.
- A new team has one turn, and so does a sheet that was saved without the number.
- Next week keeps no copy of the grid, and expects everyone to be there. It's only refused if a
  figure is too large to keep.

### Names
- Two children, or two positions, can't have names that differ only in case. A name that's typed is
  also refused if it differs only in spacing or in characters that can't be seen.
- Any kind of space ends a first name, even a no-break one. A word with nothing that can be seen
  isn't a first name, so the next is taken.
- Two first names are the same if they differ only in case or in characters that can't be seen. The
  whole squad counts, even a child who is away, since she may still arrive.
- The grid's columns are all as wide as the longest heading, or the longest name that anyone in the
  squad goes by there.
- The lists of children grow to fit the longest name, as far as the window has room. A longer name
  ends in "…", and a wide character, as in Chinese, counts as two.
- On the card, a name is put in quotes if what's printed of it could be misread: it has the word
  "nobody", "on" or "for", a parenthesis, a semicolon, a quote, or unusual spacing. Its own quotes
  are doubled.

### Saving
- A damaged sheet.json is refused and left as it is.
- If a save fails, the screen says so and it's tried again. If it still fails at the end, the sheet
  is printed, and the exit code is 1.
- The latest copy of a replaced sheet.json is named on the screen until the program ends, and all of
  them are then named on standard error. What a failed save tried to write counts as written. If
  nothing changes after the file is replaced, nothing is saved, and that file stays.
