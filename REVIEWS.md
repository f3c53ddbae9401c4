# Reviews

The owner has answered the questions in both reviews of 2027-01-07. The second review's questions 1 and 4 are faults, and the others are settled as the program stands.

## 2027-01-07, of e53ad1e
Two bugs were seen in the built program. Unless a case says otherwise, it starts from an empty grid of seven a side in four periods of ten minutes, with ten children who all keep goal and are owed nothing: Ava Lindqvist, Ben Okafor, Cleo Papadopoulos, Dev Ramaswamy, Eli van der Berg, Fay Chen, Gus O'Neill, Hana Kowalczyk-Smith, Ivo Petrov and Jo Baker.

### Bugs, worst first
**1. Changing the setup in two steps forgets a departure or an arrival, without a word.**
- Input: enter that Ava leaves at minute 30 (`l`, `30`, Enter, Enter). Press `m`, change Periods to 2 and press Enter. Press `m` again, change "Minutes each" to 20 and press Enter. Press `f`.
- Right answer: Ava is away from minute 30, as she is if both fields are changed before Enter. At the least, the coach is told that the departure was dropped. Rule 2 of NOTES.md says that a departure entered for later isn't forgotten, and its rule on the setup says "The children still come and go at the same minutes".
- What it did: Ava is there throughout, and is planned for all 40 minutes, at ST from 20 to 40. Nothing says that the departure is gone.
- An arrival goes the same way. Enter that Ava leaves at 0 and arrives at 20, make the same two changes and fill. She's away for the whole match, with no minutes and no share, so there's no warning either.

**2. The list to pick from cuts off long names, so two children can look the same.**
- Input: in a new team, add "Muhammad Abdul Rahman Khan" and "Muhammad Abdul Rahman Ali". Go to the grid and press Enter.
- Right answer: both names in full. The ticket on first names keeps the full name "in the lists that I pick from", README.md says that everything else has the full name, and the coach has to know whom she's picking.
- What it did: two identical rows, `Muhammad Abdul Rahma… bench`, even in a window of 200 columns. "Maria Fernanda Rodriguez Lopez" and "Maria Fernanda Rodriguez Garcia" are both `Maria Fernanda Rodri…`.

### For the owner to decide
These follow the written rules, or are gaps that README.md or NOTES.md names, but each could hurt a user.
1. **Should a late child be sure of a game?** Add an eleventh child, enter that Ava leaves at 0, fill, and have her arrive at 30. Every way of revising gives her no minutes, while eight others get 30. The screen warns of it.
2. **Should a child who leaves early be sure of one?** Have the first seven children each owed one minute, enter that Jo leaves at 10, and fill. Jo gets no minutes, and Ava gets 40. The screen warns of it.
3. **Should a known departure bring other substitutions inside a turn?** Add an eleventh child, enter that Ava leaves at 13, and fill. At minute 13 the card also takes off Ben and Cleo, though there's one turn to a period.
4. **Should a shortfall be repaid when the match divides evenly?** With 14 children, one who is owed 30 minutes is still owed 30 after ten weeks.
5. **Should deleting a child who is on the grid ask first?** Fill, leave the clock at 0, and after the match delete Jo before pressing `n`. Her 20 minutes vanish from the record, and each of the others carries 53 seconds more than they should.
6. **Should quitting check the folder?** If sheet.json is removed while the team is open, and the coach quits with no further change, the exit code is 0 and the team is gone. If a backup is restored instead, card.txt stays the card of the other sheet until the team is opened again.
7. **Should first names that only look alike count as the same?** "Ava Lindqvist" and "Аva Petrova", pasted with a Cyrillic А, are both "Ava" to the eye on the card, though their full names are easy to tell apart.

### What was tried, and held
- 300 random match days of 14 actions each, in the built program, with a restart after every action. They had 5 to 14 children, namesakes, up to four turns, few keepers and shortfalls. The printed card always gave the saved grid, played minutes never changed, and next week's carry was within a second of an exact sum.
- The ticket's cases 1 to 3 and 6, first names such as "On" and "Nobody", names with commas, accents or Chinese letters, and a pasted list of names, which becomes one name.
- Eleven a side with 18 children in 80 by 24, windows from 1 by 1 to 200 by 60, a card whose lines wrap, and the grid's keys pressed inside dialogs.
- A sheet.json that was empty, cut short, doubled, or had an unknown or repeated field, or a link out of the folder. Each was refused and left alone. A second window through a linked folder was refused, and removing the folder while it was in use was reported.
- The longest match, by test/largest.py, where a fill or a repair took about two seconds.

## 2027-01-07, a second review, of b38bf0c
This looked where the first didn't, and saw one more bug in the built program, a small one. The code hasn't changed, so the two above still stand. Cases start from the same empty grid and ten children.

### The bug
**The list of who arrives calls a child away who is there, and offers them as the one arriving.**
- Input: fill, enter that Ivo leaves at 30, and set the clock back to 0, as NOTES.md says to do after a departure that's entered in advance. Enter that Jo leaves at 0. When she turns up, press `a`, `5`, Enter, Enter.
- Right answer: only Jo is marked "(away)", and she's the one offered. Ivo is there until minute 30, and the figures have him on the bench.
- What it did: the list started on "Ivo Petrov (away)". He was recorded as away for the first five minutes, and Jo stayed away for the whole match, with no minutes and no warning. The preview does name Ivo, so a coach who reads it can cancel.
- Enter the same two departures before filling, and Ivo is "(away)" while he's in goal. The same keys are then refused, with the advice "First have Ivo Petrov leave at minute 0".

### For the owner to decide
These follow the written rules, but each could hurt a user.
1. **Should a new plan keep the coach's own keepers when no willing one is there?** Let only Ava keep goal, and enter that she and Jo leave at 0. Pick a keeper by hand for each period, fill, and have Jo arrive at 5. The plan that's offered leaves the goal empty from minute 10 to the end, and the card has "GK  nobody for Ben (to ST)". The only warning is "3 open places".
2. **Should the child who is owed most be repaid first?** Take 15 children, only the first of whom keeps goal, in two periods of 25 minutes with three turns, and fill each week. After 20 weeks, two outfield children have had 377 minutes and two others 457. In week 20, one who is owed 84 minutes gets 18, and one who is owed 11 gets 25.
3. **Should the goal be passed around from week to week?** With 14 children who all keep goal, in two periods of 20 minutes, the same two kept it for 20 weeks. Neither ever played in the outfield.
4. **Should entering an arrival twice be refused before the match, too?** Enter that Ava leaves at 10 and arrives at 20, and then enter the arrival again. She's now away from minute 0, with no message, and a fill gives her 10 minutes instead of 20.
5. **Should `y` say when a new child's share begins?** Fill, enter in advance that Ava leaves at 30, and add Kai as being in this match. He's away until minute 30, even once the clock is set back, and a new fill gives him nothing. The screen warns of that. With the clock at 40, `y` gives him no share at all, though README.md says that it gives one.
6. **Should an unwilling child in goal be pointed out?** Let only Ava keep goal, fill, and pick her for LB. Ben is traded into goal, and "not a keeper" is never shown. Turning off "Keeps goal" for a child who is already planned there shows nothing either.
7. **Should a long name push Short off the screen?** With "Maria Fernanda Rodriguez Lopez" in the squad, a preview in 80 columns shows "…" for every child's Short.

### What was tried, and held
- 160 random sessions of 25 actions each, in a terminal, with picks by hand, all four ways of revising, the clock set back, renames, deletions and next week. At the end of each, every child's six figures on the screen agreed with a separate sum from sheet.json, the card on the screen matched card.txt, and undoing everything gave the first sheet back.
- 224 seasons of 20 weeks, with 8 to 15 children, seven setups, and one, two, three or all of them keeping goal. Where all keep it, no two children's totals ended more than 20 minutes apart.
- Five signals during a preview, a closed terminal, Ctrl-C straight after a change, and no terminal at all. Nothing was lost, and no preview was saved.
- The whole folder replaced while in use, odd folder names, and a sheet.json that's private or links inside the folder. If card.txt is a folder or links outside, the sheet is still saved, though the exit code is 1 and the message says that it can't be.
- Persian, Hindi, Thai and emoji names, a name of 3,000 letters, text pasted on the grid, and scrolling the lists of a squad of 24.
