# Notes

## Rules that must always hold
1. Two movements that cross never have green together in a plan that I save, whatever its marks.
2. When a green ends, its whole amber follows, and nothing that crosses it gets green until it has had
   time to clear, even if that's several stages later or in the next cycle, and whatever the marks.
3. The stages, the amber and the all-red add up exactly to the cycle length, and the simulator's
   plan has that many seconds.
4. A proposal never gives a crossing less green than it takes to walk across, in the lights that the
   simulator gets.
5. I'm told that a queue grows exactly when more arrives in a cycle than its green can let through.
6. My work isn't lost. After any edit, the program ends with my junction saved, or else printed unless
   the terminal was closed. A junction's file that the program can't read, or that someone else has
   changed, is never overwritten.
7. A simulator's file is never replaced until I've said yes, unless it contains exactly what `s` is
   about to write, what this run last wrote there, or what `s` would have written there when the
   junction was opened.
8. Apart from what other programs do meanwhile, I'm told that a plan is out of date exactly when it
   has a file, and that isn't what `s` would write.
9. Marks never change the cycle's length, and never take from any movement a second of green that it
   has without marks.
10. A proposal never changes a held stage's seconds.
11. Holding a stage, or letting it go, changes no light in the simulator's file.
12. If my crossings have their walking time, a proposal for my own cycle is always better than my plan.

## Other rules
These are the ones that neither SPEC.md nor README.md gives.

### What can be entered
- Distances are 0.1 to 1000 m, speeds 1 to 200 km/h, lanes 1 to 100, arrivals 0 to 100,000 an hour
  and stages 1 to 3600 s. There's no limit on the number of movements, stages or plans.
- Two movements, or two plans, can't have names that differ only in case. A plan's name has no `/`.
- Green for a movement is refused while one that it crosses has green in that stage. A conflict is
  refused while any plan has both movements in one stage.
- Undo goes back to the start of the session. Undo and redo return to the screen and the plan where
  the change was made.

### Lights and queues
- Amber is 1 s and another for each 25.2 km/h or part of that, and at least 3 s. A crossing has none.
- A vehicle's clearance is its amber and then its distance at its speed. Its length isn't added. A
  crossing's clearance is its whole walking time, for whoever stepped out last, however short its
  green was.
- A change lasts at least for the longest amber that starts in it. The movements that get green in the
  next stage start together when it ends, unless they're marked to start early.
- A stage in between counts toward a clearance, so shortening it can lengthen an all-red.
- A lane lets 1800 vehicles through in an hour of green, and a metre of crossing 3600 people. Nobody
  is counted as leaving during amber.
- A load is rounded up. Above 90% it's called busy, unless the movement has another warning.

### Proposals
- Growth is compared exactly, and a vehicle and a pedestrian count the same. The screens round each
  queue's growth up, so a better division's figures may add up to slightly more. If the junction is
  overloaded, a queue that didn't grow may start to.
- A total wait that's shorter by no more than a millionth is a tie, and a tie keeps the plan.
- A proposal's queues are the best that moving seconds between two stages at a time finds.
- A stage that's held at less than 5 s stays at that length.
- However long a search would take, a signal or a closed terminal ends the program within 5 s. Keys that
  are typed during a search, even Ctrl-C, take effect after it. If it's cut short, they're dropped.

### The simulator's files
- A plan in which a crossing's green is too short, or a movement never has green, can be saved, with a
  warning.
- `s` is refused while there are no movements, or one is named exactly `second` or `stage`, like the
  file's own columns. A refusal comes before any question.
- While `s` is refused, it would write nothing, so every plan that has a file is out of date. So is
  every plan whose file can't be looked for, as in a folder that may not be entered.
- When `s` asks, Enter replaces whatever the file contains by then. A save that was reported as failed
  doesn't count as written.

### The junction's file
- A save that fails is tried again. If another program changed the file, saving resumes once that's
  moved away. If it still fails at the end, the exit code is 1, or the signal's if one ended it.
- An edit that was undone still counts as an edit at the end. A key that changed nothing doesn't, such
  as `O` or `E` in a plan that has no green.

### The screen
- From 80 columns, every row that's shown has its whole warnings. To make room on the Stages screen, a
  row leaves out its wait, then its load and then its queue. No figure is cut in two.
- The screen names as many plans that are out of date as fit on one row, and always the first. The
  line that's printed at the end names them all, also after Ctrl-C or a signal.
