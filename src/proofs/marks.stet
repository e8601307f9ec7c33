// The rules for marks in terms of the movements' roles, and why those are the junction's rules.
part of marks

spec fn Role.is_among(self, movements: Int, stages: Int) -> Bool {
  @runs_on.size == stages
    and @starts_early.size == stages
    and every at in @stages { at < stages }
    and every rival in @rivals { rival < movements }
}

spec fn Role.describes(self, movement: Movement, junction: Junction, stages: [Stage]) -> Bool {
  id = movement.id
  @is_among(junction.movements.size, stages.size)
    and @amber == movement.amber_seconds()
    and @clearance == movement.clearance_seconds()
    and every at, stage in stages {
      @stages.has(at) == stage.green.has(id)
        and @runs_on[at] == counts(stage.runs_on, stage, stages[next_of(at, stages.size)], id)
        and @starts_early[at]
          == counts(stage.starts_early, stage, stages[previous_of(at, stages.size)], id)
    }
    and if @runs_on.has(true) or @starts_early.has(true) {
      every at, other in junction.movements { @rivals.has(at) == junction.crosses(id, other.id) }
    }
}

pub spec fn Marks.describe(self, junction: Junction, stages: [Stage]) -> Bool {
  @stage_count == stages.size
    and @roles.size == junction.movements.size
    and every at, role in @roles { role.describes(junction.movements[at], junction, stages) }
}

spec fn Marks.let_run(self, role: Role, steps: [Step], from: Int, seconds: Int) -> Bool {
  require 0 <= from < steps.size == @stage_count, role.is_among(@roles.size, @stage_count)

  seconds + role.amber <= steps[from].amber + steps[from].all_red and every rival in role.rivals {
    every to in @roles[rival].stages { seconds + role.clearance <= gap(steps, from, to) }
  }
}

spec fn Marks.let_start(
  self,
  role: Role,
  steps: [Step],
  runs: [List<Extra>],
  to: Int,
  seconds: Int,
) -> Bool {
  require 0 <= to < steps.size == @stage_count, role.is_among(@roles.size, @stage_count)
  require is_table(runs, @roles.size, @stage_count)

  before = steps[previous_of(to, steps.size)]
  seconds <= before.amber + before.all_red and every rival in role.rivals {
    every from in @roles[rival].stages {
      runs[rival][from].late + @roles[rival].clearance + seconds <= gap(steps, from, to)
    }
  }
}

spec fn Marks.are_runs(self, role: Role, steps: [Step], extras: [Extra]) -> Bool {
  require steps.size == @stage_count, role.is_among(@roles.size, @stage_count)

  extras.size == @stage_count and every at, extra in extras {
    if role.runs_on[at] {
      @let_run(role, steps, at, extra.late) and not @let_run(role, steps, at, extra.late + 1)
    } else {
      extra.late == 0
    }
  }
}

spec fn Marks.are_starts(
  self,
  role: Role,
  steps: [Step],
  runs: [List<Extra>],
  extras: [Extra],
) -> Bool {
  require steps.size == @stage_count,
    role.is_among(@roles.size, @stage_count),
    is_table(runs, @roles.size, @stage_count)

  extras.size == @stage_count and every at, extra in extras {
    if role.starts_early[at] {
      @let_start(role, steps, runs, at, extra.early)
        and not @let_start(role, steps, runs, at, extra.early + 1)
    } else {
      extra.early == 0
    }
  }
}

pub spec fn Marks.give(self, extras: [List<Extra>], steps: [Step]) -> Bool {
  steps.size == @stage_count
    and is_table(extras, @roles.size, @stage_count)
    and every which, role in @roles {
      @are_runs(role, steps, extras[which]) and @are_starts(role, steps, extras, extras[which])
    }
}

proof fn only_running_on_matters(
  marks: Marks,
  role: Role,
  steps: [Step],
  runs: [List<Extra>],
  extras: [List<Extra>],
  own: [Extra],
) {
  require steps.size == marks.stage_count, role.is_among(marks.roles.size, marks.stage_count)
  require is_table(runs, marks.roles.size, steps.size), is_table(extras, runs.size, steps.size)
  require every which in 0..runs.size {
    every at in 0..steps.size { extras[which][at].late == runs[which][at].late }
  }

  require marks.are_starts(role, steps, runs, own)
  claim marks.are_starts(role, steps, extras, own)
}

proof fn roles_follow_marks(
  marks: Marks,
  junction: Junction,
  stages: [Stage],
  steps: [Step],
  extras: [List<Extra>],
) {
  require marks.describe(junction, stages), marks.give(extras, steps)
  claim follow_marks(extras, junction, stages, steps)

  prove every which, movement in junction.movements {
    every at in 0..stages.size {
      runs_as_marked(extras[which][at].late, junction, stages, steps, movement, at)
    }
  } by {
    if marks.roles[which].runs_on[at] {
      runs_agree(marks, junction, stages, steps, which, at, extras[which][at].late)
      runs_agree(marks, junction, stages, steps, which, at, extras[which][at].late + 1)
    }
  }

  prove every which, movement in junction.movements {
    every at in 0..stages.size {
      starts_as_marked(extras[which][at].early, junction, stages, steps, extras, movement, at)
    }
  } by {
    if marks.roles[which].starts_early[at] {
      starts_agree(marks, junction, stages, steps, extras, which, at, extras[which][at].early)
      starts_agree(marks, junction, stages, steps, extras, which, at, extras[which][at].early + 1)
    }
  }
}

proof fn runs_agree(
  marks: Marks,
  junction: Junction,
  stages: [Stage],
  steps: [Step],
  which: Int,
  at: Int,
  seconds: Int,
) {
  require marks.describe(junction, stages), 0 <= at < steps.size == stages.size
  require 0 <= which < marks.roles.size, marks.roles[which].runs_on[at]
  claim marks.let_run(marks.roles[which], steps, at, seconds)
    == may_run_on(junction, stages, steps, junction.movements[which], at, seconds)
}

proof fn starts_agree(
  marks: Marks,
  junction: Junction,
  stages: [Stage],
  steps: [Step],
  extras: [List<Extra>],
  which: Int,
  at: Int,
  seconds: Int,
) {
  require marks.describe(junction, stages), 0 <= at < steps.size == stages.size
  require is_table(extras, marks.roles.size, stages.size)
  require 0 <= which < marks.roles.size, marks.roles[which].starts_early[at]
  claim marks.let_start(marks.roles[which], steps, extras, at, seconds)
    == may_start_early(junction, stages, steps, extras, junction.movements[which], at, seconds)
}
