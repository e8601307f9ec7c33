# Green, Amber and Red

A timing table for one simulated road junction, in a full-screen terminal program. You say which
movements cross, how far each travels to clear and how much traffic arrives, and then give them green
in stages. The program inserts the amber and all-red, shows whose queue grows, proposes a better
division of green, and saves a second-by-second plan for the simulator.

    Stage             1      2      3     Load Queue   Wait
    North ahead     green  green    ·      47%    11   14 s
    South ahead     green    ·      ·     147%   201  888 s  grows 368/h
    North turn        ·    green    ·      46%     4   35 s
    East ahead        ·      ·    green   108%    28  217 s  grows 29/h
    West ahead        ·      ·    green    77%     8   48 s
    North crossing    ·      ·    green    11%     5   29 s
    East crossing   green    ·      ·       8%     2   29 s
    Green            20     20     20    =  60 s
    then amber        3      3      3    =   9 s
    then all-red      6      5     12    =  23 s
    Whole cycle      29     28     35    =  92 s

## Running it

    stet build
    cp examples/crossroads.json tmp/crossroads.json
    tmp/main tmp/crossroads.json --out tmp/plans

Press `3` for the table above. Press `c`, type `110` and press Enter for a proposal with a longer
cycle, and Enter again to take it. No queue grows now. `s` saves the plan, and `q` quits.

To start a new junction, name a file that isn't there. Each change is saved in it as you work.
If that fails, the screen says "Not saved", and the junction is printed when you quit. There's no
recovery file, so if the terminal is closed while it says that, the unsaved work is lost.

If you've edited anything, the program looks at the file once more as it ends. If it's gone, it's
written again. If another program has changed it, it's left alone, and the junction is printed. If
you've edited nothing, the junction is neither written nor printed.

| Screen | Keys, beside the arrows |
|-|-|
| `1` Movements | `v` adds vehicles, `c` adds a crossing, Enter edits a number, `n` renames, `d` deletes |
| `2` Conflicts | Space says that two movements cross, or that they don't |
| `3` Stages | Space gives or takes green. Enter, `+` and `-` set the seconds. `a` adds a stage, `d` deletes it, `<` and `>` move it. `p` proposes a division of this cycle, and `c` of one that you type. `h` holds a stage's seconds in those proposals. `o` lets a green run on, `e` lets it start early, and `O` and `E` do that for every green |
| A proposal | Enter takes it, `a` keeps it as a new plan, Esc leaves it |
| `4` Lights | Shows every second of the cycle. `<` and `>` move by ten |
| `5` Plans | Compares the plans' queues. `a` adds a copy, `n` renames, `d` deletes, Enter opens |
| All | Tab changes screen, `[` and `]` change plan, `s` saves it for the simulator, `u` undoes, `r` redoes, `q` quits |

**Load** is the arrivals as a share of what the green can let through. **Queue** is how many are
waiting at the worst moment of the cycle, and **Wait** is for how long, both averaged over an hour. A
figure shows as `…` if the row needs its room for a warning.

Of two divisions, the better is the one whose queues grow less in all, or else has less total wait.
For the plan's own cycle, you're only offered one that's better, or that gives a crossing the walking
time that it lacks, even if the queues then get worse. If no division fits, the program says what
limits a proposal keeps, and names the nearest cycle that it found. With dozens of stages, the search
can take many seconds. Keys wait until it's over, but a signal or a closed terminal ends the program
as usual.

## Running on and starting early

A change lasts for as long as its slowest movement needs. Above, East ahead clears in 6 s, but sits
through the 15 s after stage 3. Select its green there and press `o`, and it runs on for the other 9 s.

    Stage              1       2       3      Load Queue   Wait
    East ahead         ·       ·    green+9    75%     9   37 s

It now has green in seconds 57 to 85 and amber in 86 to 88, and its queue no longer grows. `e` lets a
green start early, in the change before its stage, and shows as `9+green`. A green may have both
marks, as in `2+green+4`, and the same key takes one away. `O` and `E` give a mark to every green of
the plan, or take it from all if all have it.

The seconds are worked out again after every edit, and may be 0.
1. Running on comes first. The green goes on for as long as its whole amber still ends within the
   change, and it still clears before anything that it crosses gets green.
2. Starting early takes what's left, from the first second of the change at which everything that it
   crosses has cleared. So `e` on East crossing in stage 1 shows `9+green`, but `0+green` while East
   ahead runs on.
3. A mark gives nothing while its movement has green on both sides of that change.

The stages, the changes and the cycle last as long as without marks, so the four rows under the table
and the simulator's `stage` column stay the same. The lights, the queues and the waits count the extra
seconds, and so does a crossing's walking time. A proposal keeps the marks, and judges each division
with the seconds that they'd give in it.

A mark belongs to one plan, moves with its stage, is copied with its plan, and goes when its green
goes. In the junction's file, marks are a stage's `runs_on` and `starts_early`.

## Holding a stage

If a stage's length is already settled, select it and press `h`. Its seconds are then in brackets, and
`h` again lets it go. Any number of stages may be held.

    Green            20    [20]    20    =  60 s

A proposal leaves each held stage at exactly the seconds it has, and divides the rest of the cycle
among the others. At the crossroads, `p` now offers 25, 20 and 15 s in place of 30, 9 and 21 s. If it
finds no division, it says which stages are held, and names the nearest cycle that it found with them
held. A crossing still has to get its walking time, so if a hold leaves one too short, there may be no
cycle to name. Lengthen that stage, or let it go.

A hold only binds proposals. Enter, `+` and `-` still set the stage's seconds, and it stays held at the
new length. A hold belongs to one plan, moves with its stage, is copied with its plan, and stays through
every other edit. A new stage isn't held. In the junction's file, a hold is a stage's `is_held`.

## The simulator's file

`s` writes JUNCTION-PLAN.csv in the `--out` folder, or else in ./plans. It has a row for each second
of one cycle, and after the last row comes the first. `1>2` is the change from stage 1 to stage 2.

    second,stage,North ahead,South ahead,North turn,East ahead,West ahead,North crossing,East crossing
    0,1,green,green,red,red,red,red,green
    …
    38,1>2,green,amber,red,red,red,red,red

Two junctions can have the same file, such as north/main.json and south/main.json. So `s` saves at
once only if there's no such file, or it holds exactly what `s` is about to write, what this run last
wrote there, or what `s` would have written there when the junction was opened. Otherwise, or if it
can't be read, `s` asks. Enter replaces it, and Esc leaves it. The program doesn't know whose file it
is, so it also asks about your own if you left that out of date in an earlier run.

Only `s` writes a plan's file, and only the selected plan's, so an edit can leave a file behind. A
plan is out of date when its file exists and can't be read, or doesn't hold exactly what `s` would
write now. Every screen then names it, and the same line goes to standard error when you quit.

    Out of date for the simulator: Even, Short

If another program changes a plan's file, that may not be noticed until you next press `s` on that
plan or open the junction. A renamed or deleted plan's old file stays, and isn't reported.

## Limits

- A copy of a junction, with the same name and folder for its plans, replaces the original's plan
  without asking. Give the copy another name, or another `--out` folder.
- `s` doesn't write through a plan's file that's a symbolic link.
- With very short stages, the all-red may not be the least possible in all.

## How sure it is

**Proved,** for any junction. The proofs don't rule out a crash or a search that never ends.

*Edits*
- No edit can put two movements that cross in one stage. A file that does so is refused.
- Saying that two movements cross, or that they don't, changes no other pair. Deleting a movement
  leaves the others' conflicts, greens and marks as they were, and the stages' holds.
- Holding a stage, or letting it go, changes no light, and no stage's or change's length.

*Lights and queues*
- Nothing has green together with a movement that it crosses, or until that movement has had its
  clearance, with any marks, and also across the end of the cycle.
- A movement's clearance leaves time for its amber, by the rule in NOTES.md, and then for its travel
  time. That's the fewest whole seconds that cover its distance.
- The stages, amber and all-red add up exactly to the cycle, and each stage keeps the seconds it was
  given.
- A movement has green in its stages, in the change from one of them straight to another, and in the
  seconds that its marks give, and at no other time. Each green that ends is followed by the movement's
  whole amber, and then by red.
- Each mark gives exactly the seconds of the three rules under "Running on and starting early", and a
  green with no mark gets none.
- Marks never change how long a stage, a change or the cycle lasts, and never take a second of green
  from any movement.
- A queue is found to grow exactly when more arrives in a cycle than its green can let through. A
  crossing whose green is shorter than its walking time is always found.

*Proposals*
- A proposal changes nothing but the seconds of stages that aren't held, and shortens no stage to less
  than 5 s.
- It fills exactly the cycle that was asked for, and each of a crossing's greens lasts for at least its
  walking time. Both are checked on every call, and a division that misses either is refused.
- A plan whose crossings have their walking time is never refused for its own cycle, though the answer
  may be that nothing better was found. Whatever it's offered for that cycle is better than the plan,
  which is checked on every call. Adding up the growth and the wait for that check is only tested.
- With no stage held, a refusal always names a cycle.
- Taking a proposal gives the selected plan exactly its stages, and keeping it adds a plan with them.
  The movements, the conflicts and the other plans stay as they were.

It isn't proved that a better division is found whenever there is one, that another cycle is found
whenever it has a division, or that the cycle which a refusal names is the nearest or can be had.

*Files.* The program looks at a file just before it replaces it, and may miss a change made after that.
- What's saved for the simulator is the selected plan. It reads back as CSV, with a numbered row for
  each second and each movement's light under its name. No two columns have the same name.
- Without your yes, `s` replaces a file only if it holds what `s` is about to write, what this run last
  wrote there, or what `s` would have written when the junction was opened. That only Enter is a yes,
  that the junction is remembered as it was opened, and that `s` doesn't ask when it needn't, are only
  tested.
- The junction's file is replaced only if it holds what the program remembers reading or trying to
  write there. That it remembers this correctly, and that your work reaches the file, are only tested.
- However the screen is left, if the program knows of an edit, it then finds the junction in its file,
  saves it or prints it. Otherwise it neither saves nor prints it then. That it still knows of an edit
  after an undo, and that it judges the file correctly, are only tested.

**Checked at run time**
- A proposal is only put in a plan that still has the same movements, marks and hold in each stage.
- A junction's file that has a mark without its green is refused as it's opened.
- The finished lights are checked once more for their clearance, and a proposal's for their walking
  times. These last two checks are proved never to fail.

**Only tested.** The generated junctions have up to twelve stages, and any numbers that can be entered.
They're tried both with marks and without.
- The CSV's `stage` column, and that no second of all-red could be left out. Junctions are also played
  from their CSV with someone entering at every second, and nobody meets.
- The flow of a lane, the loads, how fast a queue grows, and the lengths and waits. Lengths and waits
  are compared with the lights played second by second, however many greens a movement has.
- That a proposal is judged by the exact growth in the simulator's lights. At the crossroads and with
  equal roads, no second can be moved to make a proposal better.
- That marks don't make the queues grow more under a proposal, or have a cycle refused that's found
  without them.
- That the shortest cycle which a refusal names can be had, and so can one a little longer.
- That a cycle which is named with stages held can be had without letting them go.
- That a cycle which has a division isn't refused, with up to eight stages, any holds and crossings that
  overlap. Where an all-red or a mark's seconds depend on how long a stage is, the search may still
  miss one.
- That the keys give and take just the marks that they should, that `h` holds just the selected stage,
  and that marks and holds move with their stage.
- The screens and keys: that they show these results and warnings, and that the plan can't change
  while a proposal is on offer or `s` is asking.
- That just the plans which are out of date are named. Generated sessions of edits, saves and other
  programs' changes are compared with the files, byte for byte, after each step.
- That from 80 columns each row has its whole warnings, and each figure on the Stages screen is exact
  or left out.
- Undo, and saving through signals, power cuts, a full disk and a second copy. Generated sessions of
  edits and other programs' changes end with the junction saved or printed, and no change overwritten.
- That a signal or a closed terminal ends a search within 5 s, with the built program and 60 stages.

## The code

In src/, movement and junction hold what the designer enters. timing inserts the clearance, marks works
out what each mark gives, schedule checks and writes the seconds, queue estimates, and proposal
searches, with the help of spans.
out_of_date compares the plans with their files, with the help of outline. None of those knows about
the screen, which is in app, view, prompt, sheet, styles and screens/. Only junction_file and plan_folder use files. The
lemmas are in src/proofs/.
