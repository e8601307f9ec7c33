import ./junction { Mark }
import ./proposal { propose }
import /test/samples { crossroads, holding, marked, stages_of }

fn proposed_seconds(junction: Junction, cycle: Size) -> List<StageSeconds> {
  seconds_of(propose(junction, stages_of(junction), cycle))
}

test "at the crossroads, no division of the cycle is better" {
  marks: List<Mark> = each([], [:run_on], [:start_early], [:run_on, :start_early])
  junction = marked(crossroads(), marks)
  cycle = each(61, 75, 80, 92, 120)
  search = Search(junction, stages_of(junction), cycle)
  found = search.cost(proposed_seconds(junction, cycle))

  green = cycle - 32  // Its changes take 32 s.
  for first in 5..=green - 10 {
    for second in 5..=green - 5 - first {
      expect not search.cost([first, second, green - first - second]).is_below(found)
    }
  }
}

test "a held stage keeps its seconds, and no division of the rest is better" {
  marks: List<Mark> = each([], [:run_on, :start_early])
  (held, cycle) = (each(0..3), each(77, 92, 120))
  junction = holding(marked(crossroads(), marks), [held + 1])
  proposed = proposed_seconds(junction, cycle)
  expect proposed[held] == 20

  search = Search(junction, stages_of(junction), cycle)
  found = search.cost(proposed)
  rest = cycle - 32 - 20  // Its changes take 32 s.
  for first in 5..=rest - 5 {
    var seconds: List<StageSeconds> = [first, rest - first]
    seconds.insert(held, 20)
    expect not search.cost(seconds).is_below(found)
  }
}
