# Notes

## Open questions
None.

## Rules that must always hold
1. Two movements that cross never have green together in a plan that I save, whatever its marks.
2. When a green ends, its whole amber follows, and nothing that crosses it gets green until it has had
   time to clear, even if that's several stages later or in the next cycle, and whatever the marks.
3. The stages, the amber and the all-red add up exactly to the cycle length, and the simulator's
   plan has that many seconds.
4. A proposal never gives a crossing less green than it takes to walk across, in the lights that the
   simulator gets.
5. I'm told that a queue grows exactly when more arrives in a cycle than its green can let through.
6. My work isn't lost. After any edit, the program ends with my junction saved, or else printed unless
   the terminal was closed. A junction's file that the program can't read, or that someone else has
   changed, is never overwritten.
7. A simulator's file is never replaced until I've said yes, unless it holds exactly what `s` is about
   to write, what this run last wrote there, or what `s` would have written there when the junction
   was opened.
8. Apart from what other programs do meanwhile, I'm told that a plan is out of date exactly when it
   has a file, and that isn't what `s` would write.
9. Marks never change the cycle's length, and never take from any movement a second of green that it
   has without marks.
10. A proposal never changes a held stage's seconds.
11. Holding a stage, or letting it go, changes no light in the simulator's file.
12. If my crossings have their walking time, a proposal for my own cycle is always better than my plan.

## Other rules
- The cycle's length is a result: the stages and the clearance between them. A proposal keeps that
  length, or fits the stages to one that the designer asks for.
- A crossing's walking time counts twice. A proposal gives each of its greens at least that long, and
  conflicting traffic waits that long again after the green, for whoever stepped out last.
- The designer herself may make a crossing's green too short, and save it. She's warned, and the
  clearance after it is still given in full.
- The simulator reads CSV, with a row for each second.
- Amber is 1 s and another for each 25.2 km/h or part of that, and at least 3 s. A crossing has none.
- A vehicle's clearance is its amber and then its distance at its speed. Its length isn't added.
- A change lasts at least for the longest amber that starts in it. Movements that are in both stages
  keep their green through it. All others of the next stage start together when it ends, unless
  they're marked to start early.
- A green that's marked to run on does so for the most whole seconds that let its amber end within the
  change, and let it clear before anything that it crosses gets green, as if nothing started early.
- A green that's marked to start early does so at the first second of the change at which all that it
  crosses has cleared, counting any running on.
- A mark gives 0 s, but is kept, while its movement has green on both sides of that change.
- The rows under the Stages table and the simulator's stage column are as without marks. All else goes
  by the lights as they're shown, and a mark's seconds count toward a crossing's walking time.
- A proposal keeps the marks, and judges each division with the seconds that they'd give in it. Its
  queues grow no more in all than they would under the proposal without marks.
- A mark moves with its stage, is copied with its plan, and goes with its green. A junction's file that
  has a mark without its green is refused.
- `O` and `E` do nothing in a plan that has no green.
- A stage in between counts toward a clearance, so shortening it can lengthen an all-red.
- Green for a movement is refused while one that it crosses has green in that stage. A conflict is
  refused while any plan has both movements in one stage.
- A lane lets 1800 vehicles through in an hour of green, and a metre of crossing 3600 people. Nobody
  is counted as leaving during amber. A load above 90% is marked as busy.
- A proposal first gives crossings their walking time, then has the queues grow as little as it can in
  all, and then cuts the total wait. A vehicle and a pedestrian count the same. If the junction is
  overloaded, a queue that didn't grow may start to.
- Of two divisions, the better is the one whose queues grow less in all, exactly. If they grow equally,
  it's the one with less total wait. The screens round each queue's growth up, so a better division's
  figures may add up to slightly more.
- A tie keeps the plan, and says that no better division was found. So does a total wait that's shorter
  by no more than a millionth. A division that gives a crossing the walking time that it lacks is
  offered even if the queues get worse.
- A proposal's queues are the best that moving seconds between two stages at a time finds, which
  needn't be the best of all. It shortens no stage to less than 5 s. If it finds nothing that fits, it
  says what limits it keeps and which stages are held, and names the nearest cycle that it found.
- A hold doesn't outrank a walking time. If the held stages leave a crossing too short in every
  division that's tried, the proposal is refused and names no cycle.
- A cycle that a refusal names can be had with the same stages held.
- A hold only binds proposals, even at less than 5 s. It moves with its stage, is copied with its plan,
  and stays through every other edit. A new stage isn't held.
- A plan in which a movement never has green can be saved, with a warning.
- Distances are 0.1 to 1000 m, speeds 1 to 200 km/h, lanes 1 to 100, arrivals 0 to 100,000 an hour
  and stages 1 to 3600 s. There's no limit on the number of movements, stages or plans.
- Two movements, or two plans, can't have names that differ only in case. A plan's name has no `/`.
- The refusals of `s` come before its question. Enter replaces whatever the file holds by then. A save
  that was reported as failed doesn't count as written.
- `s` is refused while a movement is named exactly `second` or `stage`, like the file's own columns.
- While `s` is refused, it would write nothing, so every plan that has a file is out of date. So is
  every plan whose file can't be looked for, as in a folder that may not be entered.
- From 80 columns, every row that's shown has its whole warnings. To make room on the Stages screen, a
  row shows `…` for its wait, then for its load and then for its queue. No figure is cut in two.
- The screen names as many plans that are out of date as fit on one row, and always the first. The
  whole line is also printed after Ctrl-C or a signal.
- If the junction can't be saved, the screen says so and it's tried again. If another program changed
  the file, saving resumes once that's moved away. If it still fails at the end, the junction is
  printed and the exit code is 1, or the signal's if one ended it. No recovery file is left.
- However long a search would take, a signal or a closed terminal ends the program within 5 s. Keys that
  are typed during a search, even Ctrl-C, take effect after it. If it's cut short, they're dropped.
- An edit that was undone still counts as an edit at the end, but a key that changed nothing doesn't.
- Undo goes back to the start of the session, and returns to the screen where the change was made.
