# Reviews

## 2027-01-09, at 0fda66b

Two bugs, both seen in the built program on a terminal.

### 1. It quits on "Not saved" without printing the junction, and the work is lost
**Input.** Open a copy of the example crossroads. Press `3`, and `+` five times, so that stage 1 has
25 s, and wait a second. From another shell, copy the example over the file again. Press `+`, and the
screen says "Not saved: another program has changed the file". Press `u`. Stage 1 has 25 s, and the
screen still says that. Press `q`.

**Right answer.** The junction is printed, and the exit code is 1, as happens without the `u`.
README.md says that after "Not saved" it's printed when you quit. NOTES.md says the same of a save that
still fails at the end, and its rule 6 says that work isn't lost.

**What it did.** It printed nothing, and exited with 0. The file has 20 s, and the 25 s are nowhere.

### 2. A proposal makes the wait much longer, and the queues grow no less
**Input.** In a new junction, add vehicles A and B, each with 1000 an hour and otherwise as they come.
Make them cross, and give each a stage of 33 s to itself. The cycle is 76 s. Press `p`.

**Right answer.** "No better division". NOTES.md says that a proposal has the queues grow as little as
it can in all, and then cuts the total wait. While both roads are overloaded, every division lets the
same number through, so the queues grow by 2000 − 1800 × 66 / 76 = 436.84 an hour in all. The even
division has the least wait.

**What it did.** It offered 25 and 41 s for the two identical roads. A's wait goes from 535 s to
1273 s, and the average on the Plans screen from 535 s to 691 s. The growth is still 436.84 an hour,
though the rounded figures on the screen add up to 437 in place of 438. Of 270 such pairs of roads, with
800 to 1000 an hour and equal stages, 33 were offered a longer wait and no less growth.

The example crossroads has it too. In plan Even, a proposal for 81 s gives 26, 5 and 18 s, with an
average wait of 125 s, and 1195 s at North turn. With 26, 7 and 16 s the queues grow by the same 88.89
an hour, and the average is 108 s.

### For the owner to decide
- **Should quitting check that the junction's file still holds the work?** If another program replaces
  or deletes it after your last edit, nothing is said, nothing is printed, and the exit code is 0.
- **Should there be a recovery file?** README.md says that there's none, so work that's "Not saved" is
  lost if the terminal is closed. A new junction in a folder that doesn't exist opens as usual, and is
  in that state from its first edit.
- **Should `s` follow a link?** If a plan's file is a symbolic link, `s` says that it holds other
  lights, even if it leads nowhere. Enter then fails with "access is denied", and the reason is only
  printed after you quit. Nothing is overwritten. A linked junction file or plans folder works.
- **Should a refusal name the crossing that a hold leaves too short?** Hold the crossroads' stage 3 at
  14 s, and every proposal is refused, as NOTES.md says. The refusal names the held stages, but not
  North crossing or the 15 s that it needs. Only the table's "too short" points to it.

### What else was tried, with nothing found
- 66,000 proposals for generated junctions of three to five stages, with holds and marks, each beside a
  search through the divisions one by one. No cycle that had a division was refused, so the miss that
  README.md allows for didn't show up. Every named cycle could be had, and no nearer one was found. No
  proposal's queues grew by more than 2 an hour above the least.
- Files that are empty, cut short, doubled or have an unknown field, a stage with two movements that
  cross, two copies at once, and signals or a closed terminal straight after an edit.
- Names with commas, quotes, accents and Japanese, oddly written numbers, keys typed behind a dialog,
  undo and redo of a kept proposal, and terminals from 1 by 1 to 300 by 80.
- 60 movements with every green marked, with a hold and without. A proposal or refusal took up to 0.5 s
  with 12 stages, 1.4 s with 20, and 11 s with 30.
