# Fair playing time sheet
A lineup grid for a youth soccer coach, in the terminal. It turns positions by period into each child's minutes, repairs the rest of the plan when someone leaves or arrives, and writes a pocket card of substitutions.

    stet build
    tmp/main tigers

`tigers` is the team's folder, which is created if it's missing. Each change is saved at once in `tigers/sheet.json`, and `tigers/card.txt` is the card, ready to print.

## A first match
1. Type each child's name and Enter. A blank name ends the list, and Esc goes to the grid.
2. The match starts as seven a side, in four periods of ten minutes. `m` changes that.
3. Pick children with the arrows and Enter, or press `f` to fill every open place.
4. If a child is hurt after 17 minutes, press `l`, choose the child, and type `17` and Enter. The preview marks what would change. Enter accepts it, `r` tries another way to revise, and Esc cancels.
5. `c` shows the card. After the match, `n` carries each child's shortfall into next week.

For a late child, enter that they leave at minute 0, and press `a` when they arrive.

| Key | On the grid |
|-|-|
| Enter, `x`, `X` | Pick a child, empty a place, or empty all that hasn't been played |
| `f` | Fill the open places |
| `l`, `a` | A child leaves, or arrives |
| `t` | Set the match clock. The minutes before it are locked |
| `c`, `s`, `m` | The card, the squad, and the match's periods and positions |
| `n`, `u`, `?`, `q` | Next week, undo, what the figures mean, and quit |

On the squad page, `a` adds a child, `r` renames, `d` deletes, `g` says whether they keep goal, and `o` enters the minutes that they're owed from earlier weeks.

The figures beside each name are their minutes, minutes in goal, longest run of periods on the bench, share, shortfall from earlier weeks, and how far short of those two the grid leaves them. NOTES.md says how a share is worked out.

## What's proved
- No child holds two positions at once, and a child who is away is never on the field. That holds for every lineup, even one from an edited file.
- A repair changes nobody's position in any minute before it, and can't be dated before the match clock. The child who left doesn't play in the rest of the revised grid.
- When a column is filled, no eligible child left on the bench is further below their share than one who got an open place, by the figures as they stand just before that column is filled. Working out those figures is only tested.
- Filling moves nobody who was already placed. After a fill, or a repair that fills its gaps, no place in the rest of the match is open while an eligible child is on the bench.
- Following the card's list of changes gives exactly the grid, in every minute, and each change takes off the child who is really in that place. Putting the list into words is only tested.
- When next week starts, each child carries what they came with, plus their share, less the minutes that they played.

## What's only tested
Random match days compare the shares with a plain model, follow the printed card, and read the saved file back. Examples cover which repairs are refused, ties, passing the goal around, runs on the bench, the screens and keys, previews and undo. Saving is tried with a kill, a power cut, a full disk and two copies at once. The scripts in test/ type into the built program, and one fills and repairs a match of 1,440 periods.
