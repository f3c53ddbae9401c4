# Fair playing time sheet
This terminal program helps a youth soccer coach give every child a fair share of each match. You fill a grid of positions against periods, or let the program fill it, and see each child's minutes. When a child arrives late or leaves hurt, it revises the rest of the plan. It also writes a pocket card that says who comes on for whom, and where.

## An example
Build the program, and start it with a folder for your team. The folder is created if it's missing.

    stet build
    tmp/main tigers

These keys plan a match of three a side for five children, in which Ben is hurt after seven minutes.

1. Type `Ava`, `Ben`, `Cleo`, `Dev` and `Eli`, with Enter after each. Press Enter once more to end the list, and Esc to go to the grid.
2. Press `m` for the match setup, Tab twice to reach the positions, and Ctrl-U to erase them. Type `GK DEF FWD` and Enter.
3. Press `f` to fill the grid.
4. Press `l`, and Down to choose Ben. Type `7` and Enter to preview the repair, and press Enter again to accept it.
5. Press `c` to see the card, and `q` to quit.

`tigers/card.txt` is now ready to print:

    SUBSTITUTION CARD, 4 x 10 min

    Kick-off
      GK   Ava
      DEF  Ben
      FWD  Cleo

    Minute 7, during period 1
      DEF  Dev on for Ben

    Minute 10, start of period 2
      GK   Dev (from DEF) for Ava (to FWD)
      DEF  Eli on for Dev (to GK)
      FWD  Ava (from GK) for Cleo

    Minute 20, start of period 3
      GK   Eli (from DEF) for Dev (to FWD)
      DEF  Cleo on for Eli (to GK)
      FWD  Dev (from GK) for Ava

    Minute 30, start of period 4
      DEF  Ava on for Cleo (to FWD)
      FWD  Cleo (from DEF) for Dev

## Planning a match
| Key | On the grid |
|-|-|
| Enter, `x`, `X` | Pick a child, empty a place, or empty all that hasn't been played |
| `f` | Fill the open places |
| `l`, `a` | Enter that a child leaves, or arrives |
| `t` | Set the match clock, which locks the minutes before it |
| `c`, `s`, `m` | Show the card, the squad, or the match setup |
| `n`, `u`, `?`, `q` | Start next week, undo, explain the figures, or quit |

**The match** starts as seven a side, in four periods of ten minutes. For rolling substitutions, set "Turns each" in the setup, from 1 up to the minutes in a period. Each turn begins a column. Turns last whole minutes and are as equal as possible, with the longer ones first, so 25 minutes in three turns is 9, 8 and 8. Any change but renaming a position empties the grid. The setup stays for next week.

**The squad page** has its own keys: `a` adds a child, `r` renames, `d` deletes, `g` says whether they keep goal, and `o` enters the minutes that they're owed. If anyone is on the grid, you're asked whether a new child is in this match. With `y` the child is there from the clock on, and has a share of only those minutes. With `n` they're away for all of it, though they can still arrive, and Esc adds nobody.

**Enter full names.** The card, the grid's cells and a preview's "Right now" line use what comes before the first space, so type "Mary-Ann Baker" if you want both of her first names. Children who have the same first name are shown in full, as everyone is elsewhere.

**Fill the grid** with the arrows and Enter, or press `f`, which gives each open place to the child who is furthest below their share. The goal is the position called GK. The program only picks a willing keeper for it, and she stays until the break if she can. By hand, you may put anyone who is there in goal, in any column.

**The figures** beside each name are their minutes, minutes in goal, longest run of turns on the bench, share, shortfall from earlier weeks, and how far short of those two the grid leaves them. A share is an equal part of the filled places in each minute that the child is there for, so time away earns nothing.

**After the match,** press `n` to carry each child's shortfall into next week. The whole grid counts as played, wherever the clock is.

## Repairing a match
Press `l` when a child leaves, or `a` when one arrives. Choose the child, and type how many minutes have been played. The list only suggests a name, so check it. A preview marks what would change, which Enter accepts and Esc cancels. `r` goes through the four ways to revise:
- Keep the plan and fill its gaps, which is offered first when a child leaves.
- Plan afresh from the next turn or break, which is offered first when one arrives.
- Plan afresh from this minute.
- Leave the gaps for you to fill.

For a late child, enter that they leave at minute 0, and press `a` when they arrive. If they also have to leave early, enter that after their arrival.

Accepting a repair moves the clock to its minute, unless the grid is empty both before and after. So if you know in advance who comes or goes, enter it before you fill the grid, or set the clock back with `t` afterward. Setting it back also lets you correct what was played.

## Saving
Each change is saved at once in the folder's sheet.json. If an editor or a backup replaces that file while the team is open, the next save first keeps it as `sheet-found-1.json`, or under the first number that's free, and the screen names it. If it can't be kept, the file is left alone and the save counts as failed.

## Limits
- Time in goal and starts aren't carried from week to week.
- A shortfall counts for at most the shortest turn's minutes, in Short and in every pick, though all of it is shown and carried. So a large one is repaid slowly, and not at all in a match that divides evenly.
- A late child can get no minutes, with only a warning. So can one who leaves early.
- Filling only the gaps after an injury can leave the minutes uneven, so try `r`.
- Deleting a child who is only planned doesn't ask, and changes the others' shares. After a match, press `n` before you delete anyone.
- Picking the keeper for an outfield place trades its holder into goal, willing or not.
- If no willing keeper is there, you have to choose one by hand.
- A refused arrival may advise you to have the child leave at minute 0. That's only for a child who missed kick-off. One who has left, come back and played gets the same advice, and following it would lose her first minutes.
- Quitting with nothing changed doesn't restore a sheet.json that was removed. A replacement in the very moment of a save may be missed, so quit before you restore a backup.
- In a window of 80 columns, the list to pick from cuts a name of over 41 characters, and the lists of who leaves and arrives one of over 68.
- Letters of different alphabets that look alike aren't caught in names.
- A match has to fit in a day, and a team can be open in only one window.

## What's proved
- **The grid.** No child holds two positions at once or plays while away, and no two have exactly the same name, even in an edited file.
- **Shares.** Children who are there for the same minutes have the same share. Next week, each carries what they came with, plus their share, less their minutes. Rounding moves the squad's total by at most two seconds a child.
- **Picks.** A fill or a repair gives open places to the eligible children who are furthest below their share, by the figures just before each column is filled. In the rest of the match, it leaves none open that a child on the bench could take, unless you chose to fill the gaps yourself. A fill moves nobody.
- **The goal.** Neither puts an unwilling child in goal. Inside a period, a goal that they fill goes to the last keeper if she's there and willing, except that a fill leaves her in an outfield place. While no willing keeper is there, a repair keeps whoever is in goal, unless that child is away.
- **Even minutes.** When everyone is there throughout, filling an empty grid from kick-off or a break leaves no child more than a period ahead of another. The exceptions are a keeper where not everyone keeps goal, and a child who goes in goal when the turns are unequal. A child who stays out of goal leads by the longest turn at most, or by under two if the turns are unequal and anyone is owed minutes.
- **Repairs.** A repair changes nobody's position before its minute, takes no earned share from another child, and keeps the plan that you didn't ask it to revise, apart from a keeper's move into an open goal. An arrival never cancels a later departure, or wipes out the time before an earlier one.
- **Your work.** A preview changes nothing, and accepting it gives exactly the previewed sheet. Only undo and next week change who played before the clock. A new setup drops no departure or arrival unless you agree, and adding a child who isn't in the match changes nobody's minutes or share. Until you quit, undo can take back every change but an undo.
- **The card.** Following its list of changes gives exactly the grid, in every minute.

The proofs are about calls that return, and indexes and sums that aren't proved safe are checked as the program runs. `stet prove --list-claims` lists every claim.

## What's only tested
- **The screens** are tested with examples and random keys. That covers which key runs which action, what's drawn, the warnings, and the figures for the goal and the bench.
- **The finer rules** are tested with examples, and many of them by a separate referee on random match days. They are which position is the goal, how a period is cut into turns, most tie breaks, who stands where, which other keeper moves into goal, and most reasons to refuse a repair.
- **The card's words** are followed by a strict reader, with awkward names such as "nobody" and "Al for Cy". Where a first name ends and which names look alike are only tested too.
- **Saving** is tried with kills, power cuts, disk faults, damaged and replaced files, and two copies at once.
- **The longest match** is filled and repaired in the built program.

`stet test --scripts` runs all of these.
