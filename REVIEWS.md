# Reviews

The four bugs below have since been fixed, and the owner has answered the questions.

## 2027-01-09, at 0fda66b

Two bugs, both seen in the built program on a terminal.

### 1. It quits on "Not saved" without printing the junction, and the work is lost
**Input.** Open a copy of the example crossroads. Press `3`, and `+` five times, so that stage 1 has
25 s, and wait a second. From another shell, copy the example over the file again. Press `+`, and the
screen says "Not saved: another program has changed the file". Press `u`. Stage 1 has 25 s, and the
screen still says that. Press `q`.

**Right answer.** The junction is printed, and the exit code is 1, as happens without the `u`.
README.md says that after "Not saved" it's printed when you quit. NOTES.md says the same of a save that
still fails at the end, and its rule 6 says that work isn't lost.

**What it did.** It printed nothing, and exited with 0. The file has 20 s, and the 25 s are nowhere.

### 2. A proposal makes the wait much longer, and the queues grow no less
**Input.** In a new junction, add vehicles A and B, each with 1000 an hour and otherwise as they come.
Make them cross, and give each a stage of 33 s to itself. The cycle is 76 s. Press `p`.

**Right answer.** "No better division". NOTES.md says that a proposal has the queues grow as little as
it can in all, and then cuts the total wait. While both roads are overloaded, every division lets the
same number through, so the queues grow by 2000 − 1800 × 66 / 76 = 436.84 an hour in all. The even
division has the least wait.

**What it did.** It offered 25 and 41 s for the two identical roads. A's wait goes from 535 s to
1273 s, and the average on the Plans screen from 535 s to 691 s. The growth is still 436.84 an hour,
though the rounded figures on the screen add up to 437 in place of 438. Of 270 such pairs of roads, with
800 to 1000 an hour and equal stages, 33 were offered a longer wait and no less growth.

The example crossroads has it too. In plan Even, a proposal for 81 s gives 26, 5 and 18 s, with an
average wait of 125 s, and 1195 s at North turn. With 26, 7 and 16 s the queues grow by the same 88.89
an hour, and the average is 108 s.

### For the owner to decide
- **Should quitting check that the junction's file still holds the work?** If another program replaces
  or deletes it after your last edit, nothing is said, nothing is printed, and the exit code is 0.
- **Should there be a recovery file?** README.md says that there's none, so work that's "Not saved" is
  lost if the terminal is closed. A new junction in a folder that doesn't exist opens as usual, and is
  in that state from its first edit.
- **Should `s` follow a link?** If a plan's file is a symbolic link, `s` says that it holds other
  lights, even if it leads nowhere. Enter then fails with "access is denied", and the reason is only
  printed after you quit. Nothing is overwritten. A linked junction file or plans folder works.
- **Should a refusal name the crossing that a hold leaves too short?** Hold the crossroads' stage 3 at
  14 s, and every proposal is refused, as NOTES.md says. The refusal names the held stages, but not
  North crossing or the 15 s that it needs. Only the table's "too short" points to it.

### What else was tried, with nothing found
- 66,000 proposals for generated junctions of three to five stages, with holds and marks, each beside a
  search through the divisions one by one. No cycle that had a division was refused, so the miss that
  README.md allows for didn't show up. Every named cycle could be had, and no nearer one was found. No
  proposal's queues grew by more than 2 an hour above the least.
- Files that are empty, cut short, doubled or have an unknown field, a stage with two movements that
  cross, two copies at once, and signals or a closed terminal straight after an edit.
- Names with commas, quotes, accents and Japanese, oddly written numbers, keys typed behind a dialog,
  undo and redo of a kept proposal, and terminals from 1 by 1 to 300 by 80.
- 60 movements with every green marked, with a hold and without. A proposal or refusal took up to 0.5 s
  with 12 stages, 1.4 s with 20, and 11 s with 30.

## 2027-01-09, at d03c35d

Two small bugs, both seen in the built program on a terminal. The code is as it was at the review
above, so its bugs and questions still stand.

### 1. A signal during a long proposal loses the unsaved work
**Input.** Open a junction of 60 vehicles as they come, all crossing one another, each with a stage of
20 s to itself. Press `3`, `O` and `E`, and wait a second. From another shell, add a line break to the
junction's file. Press `+` five times, and the screen says "Not saved". Press `c`, type `60` and press
Enter, and the program searches for about 14 s. A second into that, send it SIGTERM.

**Right answer.** The junction is printed. NOTES.md says so of a save that still fails at the end, and
its rule 6 says that work isn't lost. With 40 stages the search takes 3 s, and it is printed.

**What it did.** After 5 s it said "stopped: the grace period after a signal ran out", and printed no
junction. The file has 20 s in stage 1, and the 25 s are nowhere.

With nothing wrong with the file, only an edit made just before the proposal is lost. Press `+`, ask
for the same proposal 0.1 s later, and close the terminal during the search: the file still has 20 s.
Both need a search of over 5 s. That took 30 stages or more, and none with 12 took a second.

### 2. A proposal offers a division that's no better
**Input.** In a new junction, add vehicles A, B and C as they come. Make each cross the other two, and
give them a stage each, of 8, 8 and 9 s. Press `p`.

**Right answer.** "No better division of these 40 s was found". The roads are identical, so it makes no
difference which has the odd second.

**What it did.** It offered 9, 8 and 8 s. A and C just swap their figures, and the total wait is the
same. No queue grows in either, unlike in bug 2 above. Of 1,320 such plans, with two to six identical
roads and one odd second, 173 were offered a change though no queue grew.

### For the owner to decide
- **Should `s` ask before a copied junction replaces the original's plan?** Save Even from
  north/main.json, quit, and copy that file to south/main.json. Open the copy, press `3`, `+` three
  times and `s`. North's 92 s in plans/main-Even.csv become South's 95 s, with no question. Rule 7
  allows it, though README.md gives these very names as the reason for asking.
- **Should a renamed or deleted plan's old file be reported?** Save the crossroads' Even, rename it
  Peak, make North crossing 30 m, save and quit. Even's file stays, with 15 s of clearance for a walk
  of 27 s, and nothing mentions it. A scenario that names that file goes on using it.
- **Should quitting look at the plans' files again?** Save Even, cut its file short from another shell,
  and quit. Nothing is said to be out of date.
- **Should a proposal try changing more than two stages at once?** Give A, B, C and D two lanes and 1620
  an hour, and E 540 an hour. A crosses C, and B crosses D. Four stages of 20 s have A B E, B C, C D and
  D A. E's queue grows by 180 an hour, and `p` finds no better division. With 30, 10, 30 and 10 s no
  queue grows, E's wait falls from 955 s to 112 s, and the others' figures stay the same. NOTES.md
  allows the miss. In this layout it was common at full load, and never seen at 95%.
- **Should a proposal be allowed to jam a road that was flowing?** At the crossroads, give South ahead
  3000 an hour and press `p`. North turn goes from a wait of 35 s to 1595 s. NOTES.md allows it, and
  the proposal shows it.
- **Should the all-red be the least in all?** Give A to F a stage of 5 s each, in that order. A, C and E
  are vehicles, and B, D and F are crossings of 30 m. A crosses D, B crosses E, C crosses D and F, and E
  crosses F. The cycle is 69 s, but 67 s if the same sequence starts at C. All-reds of 0, 7, 2, 5, 2 and
  7 s would keep every clearance in 62 s. It errs on the safe side, and needs very short stages.

### What else was tried, with nothing found
- 600 sessions of 500 random keys and answers in the built program. In half, undoing everything gave
  back the junction that was opened. In the rest, every plan was saved, and a separate model agreed
  with each CSV's headings, length, `stage` column and clearances.
- Proposals for junctions of up to 12 stages, for cycles from 1 to 99,999 s, with no panic. Of 12,000
  that were built to have a division with loads of 97 to 100%, 15 were left with a growing queue.
- Files written by hand, with a repeated key, id or conflict, two decimals, a byte-order mark, control
  characters or the largest id. Odd paths and plan names, and a pipe or a folder in place of a plan's file.
- Ctrl-Z straight after an edit, and then `fg`, `kill` or closing the terminal. Pasted text, a long
  proposal on a short screen, 20,000 edits all undone, and 50 saved plans of 60 movements.
