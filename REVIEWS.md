# Reviews

## 2027-01-07, of e53ad1e
Two bugs were seen in the built program. Unless a case says otherwise, it starts from an empty grid of seven a side in four periods of ten minutes, with ten children who all keep goal and are owed nothing: Ava Lindqvist, Ben Okafor, Cleo Papadopoulos, Dev Ramaswamy, Eli van der Berg, Fay Chen, Gus O'Neill, Hana Kowalczyk-Smith, Ivo Petrov and Jo Baker.

### Bugs, worst first
**1. Changing the setup in two steps forgets a departure or an arrival, without a word.**
- Input: enter that Ava leaves at minute 30 (`l`, `30`, Enter, Enter). Press `m`, change Periods to 2 and press Enter. Press `m` again, change "Minutes each" to 20 and press Enter. Press `f`.
- Right answer: Ava is away from minute 30, as she is if both fields are changed before Enter. At the least, the coach is told that the departure was dropped. Rule 2 of NOTES.md says that a departure entered for later isn't forgotten, and its rule on the setup says "The children still come and go at the same minutes".
- What it did: Ava is there throughout, and is planned for all 40 minutes, at ST from 20 to 40. Nothing says that the departure is gone.
- An arrival goes the same way. Enter that Ava leaves at 0 and arrives at 20, make the same two changes and fill. She's away for the whole match, with no minutes and no share, so there's no warning either.

**2. The list to pick from cuts off long names, so two children can look the same.**
- Input: in a new team, add "Muhammad Abdul Rahman Khan" and "Muhammad Abdul Rahman Ali". Go to the grid and press Enter.
- Right answer: both names in full. The ticket on first names keeps the full name "in the lists that I pick from", README.md says that everything else has the full name, and the coach has to know whom she's picking.
- What it did: two identical rows, `Muhammad Abdul Rahma… bench`, even in a window of 200 columns. "Maria Fernanda Rodriguez Lopez" and "Maria Fernanda Rodriguez Garcia" are both `Maria Fernanda Rodri…`.

### For the owner to decide
These follow the written rules, or are gaps that README.md or NOTES.md names, but each could hurt a user.
1. **Should a late child be sure of a game?** Add an eleventh child, enter that Ava leaves at 0, fill, and have her arrive at 30. Every way of revising gives her no minutes, while eight others get 30. The screen warns of it.
2. **Should a child who leaves early be sure of one?** Have the first seven children each owed one minute, enter that Jo leaves at 10, and fill. Jo gets no minutes, and Ava gets 40. The screen warns of it.
3. **Should a known departure bring other substitutions inside a turn?** Add an eleventh child, enter that Ava leaves at 13, and fill. At minute 13 the card also takes off Ben and Cleo, though there's one turn to a period.
4. **Should a shortfall be repaid when the match divides evenly?** With 14 children, one who is owed 30 minutes is still owed 30 after ten weeks.
5. **Should deleting a child who is on the grid ask first?** Fill, leave the clock at 0, and after the match delete Jo before pressing `n`. Her 20 minutes vanish from the record, and each of the others carries 53 seconds more than they should.
6. **Should quitting check the folder?** If sheet.json is removed while the team is open, and the coach quits with no further change, the exit code is 0 and the team is gone. If a backup is restored instead, card.txt stays the card of the other sheet until the team is opened again.
7. **Should first names that only look alike count as the same?** "Ava Lindqvist" and "Аva Petrova", pasted with a Cyrillic А, are both "Ava" to the eye on the card, though their full names are easy to tell apart.

### What was tried, and held
- 300 random match days of 14 actions each, in the built program, with a restart after every action. They had 5 to 14 children, namesakes, up to four turns, few keepers and shortfalls. The printed card always gave the saved grid, played minutes never changed, and next week's carry was within a second of an exact sum.
- The ticket's cases 1 to 3 and 6, first names such as "On" and "Nobody", names with commas, accents or Chinese letters, and a pasted list of names, which becomes one name.
- Eleven a side with 18 children in 80 by 24, windows from 1 by 1 to 200 by 60, a card whose lines wrap, and the grid's keys pressed inside dialogs.
- A sheet.json that was empty, cut short, doubled, or had an unknown or repeated field, or a link out of the folder. Each was refused and left alone. A second window through a linked folder was refused, and removing the folder while it was in use was reported.
- The longest match, by test/largest.py, where a fill or a repair took about two seconds.
