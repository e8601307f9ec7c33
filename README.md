# Green, Amber and Red

This is a full-screen terminal program for timing the traffic lights of one invented road junction in a
driving simulator. You say which movements of vehicles and pedestrians cross, how far each travels to
clear and how much traffic arrives, and then you give them green in stages. The program inserts the
amber and all-red, shows whose queue grows, proposes a better division of green, and saves a
second-by-second plan for the simulator.

    Stage             1      2      3     Load Queue   Wait
    North ahead     green  green    ·      47%    11   14 s
    South ahead     green    ·      ·     147%   201  888 s  grows 368/h
    North turn        ·    green    ·      46%     4   35 s
    East ahead        ·      ·    green   108%    28  217 s  grows 29/h
    West ahead        ·      ·    green    77%     8   48 s
    North crossing    ·      ·    green    11%     5   29 s
    East crossing   green    ·      ·       8%     2   29 s
    Green            20     20     20    =  60 s
    then amber        3      3      3    =   9 s
    then all-red      6      5     12    =  23 s
    Whole cycle      29     28     35    =  92 s

## Running it

These commands build the program, and open a copy of the example crossroads.

    stet build
    cp examples/crossroads.json tmp/crossroads.json
    tmp/main tmp/crossroads.json --out tmp/plans

1. Press `3` for the table above, in which two queues grow.
2. Press `c`, type `110` and press Enter. The program proposes stages for that longer cycle.
3. Press Enter to take them. The stages last 38, 12 and 28 s, and no queue grows.
4. Press `s` to save the plan as tmp/plans/crossroads-Even.csv, and `q` to quit.

To start a new junction, name a file that isn't there, and work through the screens in order.

| Screen | Keys, beside the arrows |
|-|-|
| `1` Movements | `v` adds vehicles, `c` adds a crossing, Enter edits a number, `n` renames, `d` deletes |
| `2` Conflicts | Space says that two movements cross, or that they don't |
| `3` Stages | Space gives or takes green. Enter, `+` and `-` set the seconds, and `=` works as `+`. `a` adds a stage, `d` deletes it, `<` and `>` move it. `p` proposes a division of this cycle, and `c` of one that you type. `h` holds a stage's seconds in those proposals. `o` lets a green run on, `e` lets it start early, and `O` and `E` do that for every green |
| A proposal | Enter takes it, `a` keeps it as a new plan, Esc leaves it |
| `4` Lights | It shows every second of the cycle. `<` and `>` move by ten |
| `5` Plans | It compares the plans' queues. `a` adds a copy, `n` renames, `d` deletes, Enter opens |
| All | Tab changes screen, `[` and `]` change plan, `s` saves it for the simulator, `u` undoes, `r` redoes, `q` quits |

**Load** is the arrivals as a share of what the green can let through. **Queue** is how many are
waiting at the worst moment of the cycle, and **Wait** is for how long, both averaged over an hour. A
figure shows as `…` if the row needs its room for a warning.

## Proposals

A proposal divides a cycle among the plan's stages. Of two divisions, the better is the one whose
queues grow less in all, or else has less total wait. For the plan's own cycle, you're only offered one
that's better, or that gives a crossing the walking time that it lacks, even if the queues then get
worse. If no division fits, the program says what limits a proposal keeps, and names the nearest cycle
that it found. With dozens of stages, the search can take many seconds. Keys wait until it's over, but
a signal or a closed terminal ends the program as usual.

## Running on and starting early

A change lasts for as long as its slowest movement needs. Above, East ahead clears in 6 s, but sits
through the 15 s after stage 3. Select its green there and press `o`, and it runs on for the other 9 s.

    Stage              1       2       3      Load Queue   Wait
    East ahead         ·       ·    green+9    75%     9   37 s

It now has green in seconds 57 to 85 and amber in 86 to 88, and its queue no longer grows. `e` lets a
green start early, in the change before its stage, and shows as `9+green`. A green may have both
marks, as in `2+green+4`, and the same key takes one away. `O` and `E` give a mark to every green of
the plan, or take it from all if all have it.

The seconds are worked out again after every edit, and may be 0.
1. Running on comes first. The green goes on for as long as its whole amber still ends within the
   change, and it still clears before anything that it crosses gets green.
2. Starting early takes what's left, from the first second of the change at which everything that it
   crosses has cleared. So `e` on East crossing in stage 1 shows `9+green`, but `0+green` while East
   ahead runs on.
3. A mark gives nothing while its movement has green on both sides of that change.

The stages, the changes and the cycle last as long as without marks, so the four rows under the table
and the simulator's `stage` column stay the same. The lights, the queues and the waits count the extra
seconds, and so does a crossing's walking time. A proposal keeps the marks, and judges each division
with the seconds that they'd give in it.

A mark belongs to one plan, moves with its stage, is copied with its plan, and goes when its green
goes. In the junction's file, marks are a stage's `runs_on` and `starts_early`.

## Holding a stage

If a stage's length is already settled, select it and press `h`. Its seconds are then in brackets, and
`h` again lets it go. Any number of stages may be held.

    Green            20    [20]    20    =  60 s

A proposal leaves each held stage at exactly the seconds it has, and divides the rest of the cycle
among the others. At the crossroads, `p` now offers 25, 20 and 15 s in place of 30, 9 and 21 s. If it
finds no division, it says which stages are held, and names the nearest cycle that it found with them
held. A crossing still has to get its walking time, so if a hold leaves one too short, there may be no
cycle to name. Lengthen that stage, or let it go.

A hold only binds proposals. Enter, `+` and `-` still set the stage's seconds, and it stays held at the
new length. A hold belongs to one plan, moves with its stage, is copied with its plan, and stays through
every other edit. A new stage isn't held. In the junction's file, a hold is a stage's `is_held`.

## The junction's file

Each change is saved in the junction's file as you work. If that fails, the screen says "Not saved",
and the junction is printed when you quit. There's no recovery file, so if the terminal is closed while
it says that, the unsaved work is lost.

If you've edited anything, the program looks at the file once more as it ends. If it's gone, it's
written again. If another program has changed it, it's left alone, and the junction is printed. If
you've edited nothing, the junction is neither written nor printed.

## The simulator's file

`s` writes JUNCTION-PLAN.csv in the `--out` folder, or else in ./plans. It has a row for each second
of one cycle, and after the last row comes the first. `1>2` is the change from stage 1 to stage 2.

    second,stage,North ahead,South ahead,North turn,East ahead,West ahead,North crossing,East crossing
    0,1,green,green,red,red,red,red,green
    …
    38,1>2,green,amber,red,red,red,red,red

Two junctions can have the same file, such as north/main.json and south/main.json. So `s` saves at
once only if there's no such file, or it contains exactly what `s` is about to write, what this run last
wrote there, or what `s` would have written there when the junction was opened. Otherwise, or if it
can't be read, `s` asks. Enter replaces it, and Esc leaves it. The program doesn't know whose file it
is, so it also asks about your own if you left that out of date in an earlier run.

Only `s` writes a plan's file, and only the selected plan's, so an edit can leave a file behind. A
plan is out of date when its file exists and can't be read, or doesn't contain exactly what `s` would
write now. Every screen then names it, and the same line goes to standard error when you quit.

    Out of date for the simulator: Even, Short

If another program changes a plan's file, that may not be noticed until you next press `s` on that
plan or open the junction. A renamed or deleted plan's old file stays, and isn't reported.

## Limits

- A copy of a junction, with the same name and folder for its plans, replaces the original's plan
  without asking. Give the copy another name, or another `--out` folder.
- `s` doesn't write through a plan's file that's a symbolic link.
- If another program puts a named pipe in place of the junction's file, saving and quitting wait on it.
- The program looks at a file just before it replaces it, and may miss a change that's made after that.
- With very short stages, the all-red may not be the least possible in all.
- The search may miss a better division, and the cycle that a refusal names may not be the nearest.
  Where an all-red or a mark's seconds depend on how long a stage is, it may refuse a cycle that has a
  division.

## What's proved

These hold for any junction, unless the program crashes or a search never ends.

**Edits**
- No edit puts two movements that cross in one stage, and a file that does so is refused.
- Changing one conflict changes no other. Deleting a movement leaves the stages' holds, and the other
  movements' conflicts, greens and marks.
- Holding a stage, or letting it go, changes no light and no length.

**Lights and queues**
- Nothing has green together with a movement that it crosses, or until that movement has had its amber
  and the time to cover its distance. That's so with any marks, and across the end of the cycle.
- The stages keep the seconds they're given, and with the amber and all-red add up exactly to the cycle.
- A movement has green just in its stages, in the change from one of them straight to another, and in
  the seconds that its marks give. Each green that ends is followed by its whole amber, by the rule in
  NOTES.md, and then red.
- Each mark gives exactly the seconds of the three rules above, and a green with no mark gets none.
  Marks change the length of no stage, change or cycle, and take no green from any movement.
- A queue is found to grow exactly when more arrives in a cycle than its green can let through. A
  crossing whose green is shorter than its walking time is always found.

**Proposals**
- A proposal changes only the seconds of stages that aren't held, and shortens none to less than 5 s.
- A plan whose crossings have their walking time is never refused for its own cycle. With no stage held,
  a refusal always names a cycle.
- Taking a proposal gives the selected plan exactly its stages, and keeping it adds a plan with them.
  The movements, the conflicts and the other plans stay as they were.

**Files**
- `s` saves the selected plan. It reads back as CSV, with a numbered row for each second, each
  movement's light under its name, and no two columns of one name.
- Unless its question is answered yes, `s` replaces only a file in which it finds what it's about to
  write, what it last wrote there, or the plan of the junction that it remembers opening.
- The junction's file is replaced only if the program finds in it what it remembers reading or trying to
  write there.
- If the program knows of an edit when the screen is left, it then judges the junction to be in its
  file, saves it or prints it. Otherwise it neither saves nor prints it then.

## What's checked as it runs

The program checks each of these on every call.

- A proposal fills exactly the cycle that was asked for, and each of a crossing's greens lasts for its
  walking time. A division that misses either is refused.
- If a plan's crossings have their walking time, what's offered for its own cycle is better than the
  plan.
- A proposal is only put in a plan that still has the same greens, marks and holds.
- A junction's file that has a mark without its green is refused.
- The finished lights are checked once more for their clearance, and a proposal's for their walking
  times. These two checks are proved never to fail.

## What's only tested

The generated junctions have up to twelve stages and any numbers that can be entered, with marks and
without.

- **Lights.** The CSV's `stage` column is right, and no single second of all-red could be left out.
  Nobody meets when a junction is played from its CSV, with someone entering at every second.
- **Queues.** The flows, loads and growth are right, and the lengths and waits match the lights played
  second by second.
- **Judging a proposal.** The growth and the wait that decide which division is better are added up
  correctly. At the crossroads and with equal roads, no second can be moved to make a proposal better.
  Marks don't make the queues grow more under a proposal, or have a cycle refused that's found without
  them.
- **Finding a cycle.** A cycle that a refusal names can be had, with the same stages held. A cycle that
  has a division is found, with up to eight stages whose all-red is fixed, any holds and crossings that
  overlap.
- **Keys and screens.** The keys make just the edits that they should, undo takes them back, and marks
  and holds move with their stage. The screens show the results and their whole warnings from 80
  columns. The plan can't change while a proposal is on offer or `s` is asking.
- **The simulator's files.** Only Enter is a yes, the junction is remembered as it was opened, `s`
  doesn't ask when it needn't, and just the plans that are out of date are named.
- **The junction's file.** The program remembers and judges the file correctly, and still knows of an
  edit after an undo. Your work is saved or printed through signals, a full disk, a second copy and
  other programs' changes, and a power cut leaves a whole junction.
- **Ending a search.** A signal or a closed terminal ends a search of 60 stages within 5 s.

## The code

| In src/ | What it does |
|-|-|
| movement, junction | These keep what the designer enters. |
| timing, marks | These insert the clearance, and work out what each mark gives. |
| schedule, safety, plan_csv | These work out the lights second by second, check them, and put them in CSV. |
| queue | It estimates the queues. |
| search, spans, proposal | The first two look for a division, and proposal checks it and settles ties. |
| junction_file, plan_folder | These read and write the files, which no other module of the program may do. |
| out_of_date, outline | These compare the plans with their files. |
| main, app, view, prompt, sheet, styles, figures, screens/ | Only these know about the screen. |
| proofs/ | It has the lemmas, and the terms that they use. |

A module's tests are beside it, in a .tests file. src/driver.tests types into the view,
src/machine.tests runs the whole program on a simulated machine, and src/sketches.tests generates
junctions. test/ has the scripts that run the built program, and the keys and sample junctions that
they share with the tests. These commands run all of the proofs and tests.

    stet prove --thorough
    stet test --thorough --scripts
