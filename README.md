# Fair playing time sheet
A lineup grid for a youth soccer coach, in the terminal. It turns positions by period or turn into each child's minutes, repairs the rest of the plan when someone leaves or arrives, and writes a pocket card of substitutions.

    stet build
    tmp/main tigers

`tigers` is the team's folder, which is created if it's missing. Each change is saved at once in `tigers/sheet.json`, and `tigers/card.txt` is the card, ready to print.

If sheet.json is replaced while the team is open, by an editor or a backup, the next save first keeps that file as `sheet-found-1.json`, or under the first number that's free, and the screen names it. If it can't be kept, the file is left alone and the save counts as failed. A replacement in the very moment of a save may be missed, so quit before you restore a backup.

## A first match
1. Type each child's name and Enter. A blank name ends the list, and Esc goes to the grid.
2. The match starts as seven a side, in four periods of ten minutes. `m` changes that, and can cut each period into turns.
3. Pick children with the arrows and Enter, or press `f` to fill every open place.
4. If a child is hurt after 17 minutes, press `l`, choose the child, and type `17` and Enter. The preview marks what would change. Enter accepts it, `r` tries another way to revise, and Esc cancels.
5. `c` shows the card. After the match, `n` carries each child's shortfall into next week. Press it before you delete anyone for that week.

For a late child, enter that they leave at minute 0, and press `a` when they arrive. If they also have to leave early, enter that after their arrival. If you know in advance who comes or goes, enter it before you fill the grid. While the grid is empty, that doesn't move the clock. If a new setup would end the match at or before a departure or an arrival, you're asked whether to forget it.

The lists of who leaves and who arrives mark the children who are away at the clock's minute. The list of who arrives starts on one of them, and prefers one who isn't due back. That's only a suggestion, so check the name before you accept.

Among children who are equally far below their share and have no minutes yet, the next to leave goes first. That only breaks a tie. A child who leaves early can still miss out, as when the others are owed more, and then the sheet only warns you.

| Key | On the grid |
|-|-|
| Enter, `x`, `X` | Pick a child, empty a place, or empty all that hasn't been played |
| `f` | Fill the open places |
| `l`, `a` | A child leaves, or arrives |
| `t` | Set the match clock. The minutes before it are locked |
| `c`, `s`, `m` | The card, the squad, and the match's periods, positions and turns |
| `n`, `u`, `?`, `q` | Next week, undo, what the figures mean, and quit |

On the squad page, `a` adds a child, `r` renames, `d` deletes, `g` says whether they keep goal, and `o` enters the minutes that they're owed from earlier weeks. If anyone is on the grid, you're asked whether a new child is in this match. `y` gives them a share of it, `n` adds them as away for all of it, though they can still arrive, and Esc adds nobody.

The figures beside each name are their minutes, minutes in goal, longest run of turns on the bench, share, shortfall from earlier weeks, and how far short of those two the grid leaves them. A shortfall counts for at most the shortest turn's minutes in a match, in that last figure and in every pick, though all of it is shown and carried. So a large one is repaid slowly, and not at all in a match that divides evenly. NOTES.md says how a share is worked out.

## Turns and the keeper
For rolling substitutions, set "Turns each" in the match setup, from 1 up to the minutes in a period. Turns last whole minutes, with the longer ones first, so 25 minutes in three turns is 9, 8 and 8. Every turn begins a column, and a late child is offered a new plan from the next turn. Changing the number empties the grid, and it stays for next week.

The keeper stays for the period. Inside a period, an open goal goes to whoever kept it in the minute before, if she's there and willing, however far below their share the others are. That includes a child who took over from a hurt keeper. If she's down for an outfield place, a repair moves her into goal and fills her place, but `f` moves nobody, and picks another keeper. You can change the keeper by hand in any column.

The program never picks a child who doesn't keep goal, so if no willing keeper is there, choose one by hand. A repair that plans afresh leaves your choice in goal for those minutes, unless that child is then away.

## First names
Enter full names. The card, the cells of the grid and a preview's "Right now" line go by first names, and everything else has the full name. A first name is what comes before the first space, so a name of one word stays whole. "Mary Ann Baker" is Mary, so type "Mary-Ann Baker" if you want both.

Children who have the same first name are shown in full in those places too, so that the card can't send on the wrong one. To shorten them, rename one, as in "Ava-L Lindqvist".

The list to pick from grows to fit the longest name. The rest of its row takes 39 columns, so a window of 80 shows a name of up to 41 characters whole, and each further column adds one. In the lists of who leaves and who arrives, the limit in 80 columns is 68. A longer name ends in "…", and a wide character, as in Chinese, counts as two.

## What's proved
**The grid**
- No child holds two positions at once, a child who is away is never on the field, and no two children have exactly the same name. That holds for every sheet, even one from an edited file.

**Shares**
- A share is an equal part of the filled places in each minute that the child is there for, rounded down to the millisecond in each minute, and then to the nearest second. Children who are there for the same minutes have the same share, and it's never more than their time there.
- When next week starts, each child carries what they came with, plus their share, less their minutes on the grid. The whole grid counts, wherever the clock stands. The squad's total moves by at most two seconds a child, from rounding. Next week is only refused if a figure is too large to keep.

**Picking.** These cover a fill (`f`) and a repair. By hand, the coach may pick anyone who is there.
- In every column that a fill or a repair fills, no eligible child left on the bench is further below their share than one who got an open place. Each column goes by the figures just before it's filled, from left to right, and a shortfall counts for the shortest turn at most. A tie goes to a child with fewer minutes. The other tie breaks, and who stands where, are only tested.
- Inside a period, an open goal goes to whoever kept it in the minute before, if she's there and willing, and nobody else is eligible for it. That holds in every repair that fills places, and in every fill unless she's down for an outfield place.
- When everyone is there throughout, filling an empty grid from kick-off or a break leaves no child more than one period ahead of another, whatever they're owed. The exceptions are a keeper, in a squad where not everyone keeps goal, and a child who goes in goal when the turns are unequal. If the clock has been set inside a period, this doesn't hold, and part of a period can come on top.
- The same fill from kick-off or a break leaves no child who stays out of goal more than the longest turn ahead of another. If the turns are unequal and anyone is owed minutes, the lead is still under two such turns.
- A fill moves nobody who was already placed. Neither a fill nor a repair puts an unwilling child in goal. After a fill, or a repair that fills its gaps, no place in the rest of the match is open while an eligible child is on the bench.

**Repairs**
- A repair changes nobody's position in any minute before it, and can't be dated before the match clock. The child who left doesn't play in the rest of the revised grid, and no other child is marked as there or away. An arrival never cancels a later departure, but marking the child away before then replaces it.
- A repair doesn't change who was there before its minute, with one exception. A child who arrives while the sheet has them there, and who hasn't played, is marked away until then. No other child loses any of the share that they've earned.
- An arrival after a child's departure never changes the time before that departure, wherever the clock is.
- A repair keeps the rest of the plan, apart from the places of the child who left and any part that the coach chose to plan afresh. It may also move a keeper from the outfield into an open goal. That the last keeper is moved to carry on is proved, as above. When any other keeper is moved, and which one, is only tested.
- In any minute when no willing keeper is there, a repair leaves the goal with whoever was down for it, if that child is still there. That includes both ways of planning afresh.
- A repair moves the clock to its minute, unless the grid is empty both before and after. Then the clock stays where it was.
- From the clock on, a child who is there can always leave, and one who is away can always arrive. The other reasons to refuse or allow a repair are only tested.

**The coach's actions.** These cover every action in src/app.stet, and any that's added. Which key runs which action, and what's drawn, are only tested.
- A preview is always its repair of the sheet as it stands. Making, revising or canceling one leaves the sheet alone, and accepting it gives exactly the previewed sheet.
- Only undo and next week change who played where before the clock. Who was there can also change by the late arrival above, or by deleting a child who hasn't played.
- A child's arrivals and departures are only changed by a repair, undo, next week, or agreeing to a shorter match when you're asked. Agreeing only drops those that no longer fall inside it. What the question says is only tested.
- With anyone on the grid, a child is only added by the answer to whether they're in this match, or by undo. Adding one who isn't changes no other child's places, attendance, minutes, share, Short or what they carry into next week, and earns the new child nothing.
- A new setup may empty the grid, but never hands a position that keeps its name to a different child.
- Apart from undo and next week, the clock only goes back when she sets it, and what a child is owed only changes when she enters it.
- Until the program ends, undo can take back every change to the sheet, including next week. An undo itself can't be taken back.

**The card**
- Following the card's list of changes gives exactly the grid, in every minute, and each change takes off the child who is really in that place. Putting the list into words is only tested.
- A child's name is cut to their first name exactly when no other child in the squad has the same one, and is otherwise left whole. Where a first name ends, which ones count as the same, and where they're shown are only tested.

The proofs are about calls that return. Indexes and sums that aren't proved safe are checked as the program runs. The proofs take it from the code that the goal is the position called GK, and that a period is cut into the right turns, which are only tested.

## What's only tested
- Every way to cut a period of up to an hour has the right number of turns, as equal as possible and with the longer ones first.
- Random match days with up to four turns, and pairs of repairs in a short match, are judged by a plain referee (src/referee.tests). It checks every pick against unrounded shares, that the next to leave wins a tie among children with no minutes, which repairs are refused, and the keeper's move.
- The printed card is followed by a strict reader (src/touchline.tests), on those match days and with names built from the card's own words, such as "nobody" and "Al for Cy". The saved file is read back each time.
- That reader has the squad list, and only takes a first name that one child would answer to. In squads typed with odd spaces, case and unseen characters, no two children may go by names that look alike.
- Typed names with odd spaces and unseen characters are checked as they look on paper. Letters of different alphabets that look alike aren't caught.
- Random keys check that the grid on a preview's screen is the one that Enter accepts, and that the played minutes stay as they are.
- On random squads, the screen warns of exactly the children who get less than half of their share.
- With random attendance, the question before a shorter match has to name the earliest departure or arrival and count the rest, and the lists of who leaves and arrives have to mark and start on the right children.
- The lists of children are drawn with names and windows of many widths.
- The examples from before there were turns still give the same answers with one turn, and an older sheet opens with one.
- Examples cover ties, passing the goal around, time in goal, runs on the bench, the warnings, the setup, and the screens and keys.
- Saving is tried with kills, power cuts and disk faults in the middle of a save, a full disk, a damaged or unreadable file, and two copies at once. Even after a panic, a clean exit leaves a card that matches the saved sheet.
- Between saves, sheet.json is replaced, restored and removed at random, and exactly the right copies have to be kept. A replaced file also has to survive those faults.
- The scripts in test/ type into the built program, and one fills and repairs a match of 1,440 periods, adds a child to it and replaces its file. It also fills and repairs two halves of 720 turns, plans them afresh with no willing keeper, and shortens them.
