# Notes

## Open questions
- **Is the cycle length an input or a result?** Here it's a result: the stages and the clearance
  between them. A proposal keeps that length, or fits the stages to one that the designer asks for.
- **What is a crossing's walking time for?** Here it counts twice. A proposal gives each of the
  crossing's greens at least that long, and conflicting traffic waits that long again after the
  green, for whoever stepped out last.
- **May the designer herself make a crossing's green too short?** The spec only binds proposals, so
  she may. She's warned, and the clearance after it is still given in full.
- **What does the simulator read?** The spec doesn't say, so it gets CSV with a row for each second.

## Rules that must always hold
1. Two movements that cross never have green together in a plan that I save.
2. When a green ends, nothing that crosses it gets green until it has had time to clear, even if
   that's several stages later or in the next cycle.
3. The stages, the amber and the all-red add up exactly to the cycle length, and the simulator's
   plan has that many seconds.
4. A proposal never gives a crossing less green than it takes to walk across.
5. I'm told that a queue grows exactly when more arrives in a cycle than its green can let through.
6. My work isn't lost, and a file that the program can't read, or that someone else has changed, is
   never overwritten.
