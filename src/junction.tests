import /test/samples { stages_of }

// North (1) crosses East (2), and has green in the first stage. South (3) crosses nothing.
fn three_roads() -> Junction {
  var junction = Junction()
  for name in ["North", "East", "South"] { junction.add_movement(name, :vehicle) }
  junction.toggle_conflict(1, 2)
  junction.toggle_green(0, 0, 1)
  junction
}

test "green is refused only beside a movement that crosses" {
  var junction = three_roads()
  expect junction.toggle_green(0, 0, 2) fails Refusal.crosses_green(other: "North")
  junction.toggle_green(0, 0, 3)
  expect stages_of(junction)[0].green == [1, 3]

  junction.toggle_green(0, 0, 1)
  junction.toggle_green(0, 0, 2)
  expect stages_of(junction)[0].green == [3, 2]
}

test "a conflict is refused while any plan has both movements in one stage" {
  var junction = three_roads()
  junction.copy_plan(0, "Night")
  junction.insert_stage(1, 0)
  junction.toggle_green(1, 1, 3)
  expect junction.toggle_conflict(3, 1) fails Refusal.green_together(plan: "Night", stage: 1)

  junction.remove_plan(1)
  junction.toggle_conflict(3, 1)
  expect junction.crosses(1, 3) and junction.crosses(3, 1)
}

test "a conflict is taken away from either side, and nothing crosses itself" {
  var junction = three_roads()
  junction.toggle_conflict(2, 1)
  expect junction.conflicts.is_empty()
  expect junction.toggle_conflict(2, 2) fails Refusal.crosses_itself
}

test "the other conflicts stay when one is taken away, or a movement is" {
  var junction = three_roads()
  junction.toggle_conflict(2, 3)
  if each(true, false) { junction.toggle_conflict(1, 2) } else { junction.remove_movement(0) }
  expect junction.conflicts == [(2, 3)]
}

test "a new movement inherits nothing from one that was removed" {
  var junction = three_roads()
  junction.remove_movement(0)
  junction.add_movement("West", :vehicle)
  expect junction.movement(1).name == "West"
  expect junction.conflicts.is_empty() and stages_of(junction)[0].green.is_empty()
}

test "names differ by more than their case" {
  var junction = three_roads()
  expect junction.add_movement("north", :pedestrian) fails Refusal.name_is_taken("north")
  expect junction.replace_movement(1, Movement(2, "NORTH", :vehicle)) fails Refusal.name_is_taken(_)
  junction.replace_movement(0, Movement(1, "NORTH", :vehicle))

  expect junction.copy_plan(0, "main") fails Refusal.name_is_taken("main")
  junction.copy_plan(0, "Night")
  expect junction.rename_plan(1, "MAIN") fails Refusal.name_is_taken("MAIN")
  junction.rename_plan(0, "MAIN")
}

test "the last stage and the last plan stay" {
  var junction = three_roads()
  expect junction.remove_stage(0, 0) fails Refusal.last_stage
  expect junction.remove_plan(0) fails Refusal.last_plan
}

test "a green may have either mark or both, and a cell without green has none" {
  var junction = three_roads()
  expect junction.toggle_mark(0, 0, 3, each(Mark.all)) fails Refusal.no_green_to_mark
  expect junction == three_roads()

  for mark in Mark.all { junction.toggle_mark(0, 0, 1, mark) }
  expect stages_of(junction) == [Stage { ..new_stage, green: [1], runs_on: [1], starts_early: [1] }]
  junction.toggle_mark(0, 0, 1, :run_on)
  expect stages_of(junction) == [Stage { ..new_stage, green: [1], starts_early: [1] }]
}

test "a mark is given to every green of one plan, and taken away only if all have it" {
  var junction = three_roads()
  junction.insert_stage(0, 1)
  for id in [2, 3] { junction.toggle_green(0, 1, id) }
  junction.copy_plan(0, "Night")
  plain = copy junction
  (mark, other) = each((Mark.run_on, Mark.start_early), (Mark.start_early, Mark.run_on))

  junction.toggle_mark(0, 0, 1, mark)
  junction.toggle_mark(0, 1, 2, mark)
  junction.toggle_all_marks(0, mark)
  for stage in stages_of(junction) {
    expect stage.marked(mark) == stage.green and stage.marked(other).is_empty()
  }

  expect junction.plans[1] == plain.plans[1]
  junction.toggle_all_marks(0, mark)
  expect junction == plain
}

test "marks go with their green or their movement, and the others stay" {
  var junction = three_roads()
  junction.toggle_green(0, 0, 3)
  for mark in Mark.all { junction.toggle_all_marks(0, mark) }
  if each(true, false) {
    junction.toggle_green(0, 0, 1)
  } else {
    junction.remove_movement(0)
    junction.add_movement("West", :vehicle)
  }

  junction.toggle_green(0, 0, 1)
  expect stages_of(junction)
    == [Stage { ..new_stage, green: [3, 1], runs_on: [3], starts_early: [3] }]
}

test "marks move with their stage, and are copied with their plan" {
  var junction = three_roads()
  junction.toggle_mark(0, 0, 1, :run_on)
  junction.insert_stage(0, 1)
  junction.swap_stages(0, 0, 1)
  junction.copy_plan(0, "Night")
  expect junction.plans[each(0, 1)].stages.map(stage => stage.runs_on) == [[], [1]]
}

fn holds(junction: Junction) -> List<List<Bool>> {
  junction.plans.map(plan => plan.stages.map(stage => stage.is_held))
}

test "a hold belongs to one plan, moves with its stage, and is copied with its plan" {
  var junction = three_roads()
  junction.toggle_hold(0, 0)
  junction.insert_stage(0, 1)
  expect holds(junction) == [[true, false]]

  junction.swap_stages(0, 0, 1)
  junction.copy_plan(0, "Night")
  expect holds(junction) == [[false, true], [false, true]]

  junction.toggle_hold(1, 0)
  junction.toggle_hold(0, 1)
  expect holds(junction) == [[false, false], [true, true]]
}

test "a stage stays held through edits of its seconds, its greens and its marks" {
  var junction = three_roads()
  junction.toggle_hold(0, 0)
  match each(0..6) {
    0 => junction.set_seconds(0, 0, 7)
    1 => junction.toggle_green(0, 0, 1)
    2 => junction.toggle_green(0, 0, 3)
    3 => junction.toggle_mark(0, 0, 1, :run_on)
    4 => junction.toggle_all_marks(0, :start_early)
    else => junction.remove_movement(0)
  }

  expect holds(junction) == [[true]]
}
