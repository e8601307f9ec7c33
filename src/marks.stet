// Works out how many seconds of a change a marked green gets. The changes themselves stay as they
// are without marks.
part proofs/marks

import ./junction { Junction, Stage }
import ./movement { Id, Movement }
import ./timing {
  Extra, Step, Timing, gap, lineups, membership, next_of, previous_of, stages_with, start_of,
  stay_in_changes,
}

// After running on for this long, its amber ends within the change, and it clears before any stage
// that has a movement which it crosses.
pub spec fn may_run_on(
  junction: Junction,
  stages: [Stage],
  steps: [Step],
  movement: Movement,
  from: Int,
  seconds: Int,
) -> Bool {
  require 0 <= from < stages.size, steps.size == stages.size

  seconds + movement.amber_seconds() <= steps[from].amber + steps[from].all_red
    and every other in junction.movements {
      every to, entering in stages {
        if junction.crosses(movement.id, other.id) and entering.green.has(other.id) {
          seconds + movement.clearance_seconds() <= gap(steps, from, to)
        }
      }
    }
}

// This long before its stage, the change has begun and all that it crosses has cleared, even after
// running on.
pub spec fn may_start_early(
  junction: Junction,
  stages: [Stage],
  steps: [Step],
  extras: [List<Extra>],
  movement: Movement,
  to: Int,
  seconds: Int,
) -> Bool {
  require 0 <= to < stages.size, steps.size == stages.size
  require is_table(extras, junction.movements.size, stages.size)

  before = steps[previous_of(to, steps.size)]
  seconds <= before.amber + before.all_red and every which, other in junction.movements {
    every from, leaving in stages {
      if junction.crosses(movement.id, other.id) and leaving.green.has(other.id) {
        extras[which][from].late + other.clearance_seconds() + seconds <= gap(steps, from, to)
      }
    }
  }
}

pub spec fn is_table(extras: [List<Extra>], movements: Int, stages: Int) -> Bool {
  extras.size == movements and every own in extras { own.size == stages }
}

// A mark gives the most seconds that it may, unless there's green on both sides of its change. A
// green with no mark gets none.
pub spec fn follow_marks(
  extras: [List<Extra>],
  junction: Junction,
  stages: [Stage],
  steps: [Step],
) -> Bool {
  steps.size == stages.size
    and is_table(extras, junction.movements.size, stages.size)
    and every which, movement in junction.movements {
      every at in 0..stages.size {
        runs_as_marked(extras[which][at].late, junction, stages, steps, movement, at)
          and starts_as_marked(
            extras[which][at].early,
            junction,
            stages,
            steps,
            extras,
            movement,
            at,
          )
      }
    }
}

pub spec fn runs_as_marked(
  seconds: Int,
  junction: Junction,
  stages: [Stage],
  steps: [Step],
  movement: Movement,
  at: Int,
) -> Bool {
  require 0 <= at < stages.size, steps.size == stages.size

  if not counts(stages[at].runs_on, stages[at], stages[next_of(at, stages.size)], movement.id) {
    return seconds == 0
  }

  may_run_on(junction, stages, steps, movement, at, seconds)
    and not may_run_on(junction, stages, steps, movement, at, seconds + 1)
}

pub spec fn starts_as_marked(
  seconds: Int,
  junction: Junction,
  stages: [Stage],
  steps: [Step],
  extras: [List<Extra>],
  movement: Movement,
  at: Int,
) -> Bool {
  require 0 <= at < stages.size, steps.size == stages.size
  require is_table(extras, junction.movements.size, stages.size)

  if not counts(
    stages[at].starts_early,
    stages[at],
    stages[previous_of(at, stages.size)],
    movement.id,
  ) {
    return seconds == 0
  }

  may_start_early(junction, stages, steps, extras, movement, at, seconds)
    and not may_start_early(junction, stages, steps, extras, movement, at, seconds + 1)
}

// The movement has this mark on a green in the stage, and no green across the change.
pub spec fn counts(marked: [Id], stage: Stage, across: Stage, id: Id) -> Bool {
  marked.has(id) and stage.green.has(id) and not across.green.has(id)
}

// What the marks give each of the junction's movements in each stage.
pub fn extras_of(junction: Junction, stages: [Stage], timing: Timing) -> List<List<Extra>> {
  require stages.size == timing.steps.size
  claim result == Marks(junction, untimed(stages)).extras(timing)
  claim follow_marks(result, junction, stages, timing.steps)
  claim every own in result { stay_in_changes(own, timing.steps) }

  marks = Marks(junction, untimed(stages))
  extras = marks.extras(timing)
  proof roles_follow_marks(marks, junction, stages, timing.steps, extras)
  extras
}

// The stages all of one length, and not held. That's the same list for every division of a plan, so
// a proof can tell that they all have the same Marks.
pub fn untimed(stages: [Stage]) -> List<Stage> {
  stages.map(stage => Stage { ..stage, seconds: 1, is_held: false })
}

// A movement's role in a plan. `stages` are those in which it has green, and `rivals` are the
// positions of the movements that it crosses. Those are only looked for if it has a mark.
data Role {
  amber: Size,
  clearance: Size,
  stages: List<Size>,
  rivals: List<Size>,
  runs_on: List<Bool>,
  starts_early: List<Bool>,
}

// What a plan's marks ask for, however long each of its stages is.
pub type Marks { roles: List<Role>, pub readonly stage_count: Size }
  claim every role in @roles { role.is_among(@roles.size, @stage_count) }

pub spec fn Marks.movement_count(self) -> Int { @roles.size }

pub fn Marks.new(junction: Junction, stages: [Stage]) -> Marks {
  claim result.describe(junction, stages)

  greens = lineups(stages)
  var roles = List<Role>()
  for movement in junction.movements { roles.push(Role(junction, stages, greens, movement)) }
  Marks { roles, stage_count: stages.size }
}

// Whether any mark could give a green a second.
pub fn Marks.has_any(self) -> Bool {
  @roles.any(role => role.runs_on.has(true) or role.starts_early.has(true))
}

// What the same plan would ask for with no marks.
pub fn Marks.cleared(self) -> Marks {
  claim result.stage_count == @stage_count and result.movement_count() == @movement_count()

  unmarked = List.filled(@stage_count, false)
  roles = @roles.map(role => Role { ..role, runs_on: unmarked, starts_early: unmarked })
  Marks { roles, stage_count: @stage_count }
}

fn Role.new(junction: Junction, stages: [Stage], greens: [List<Id>], movement: Movement) -> Role {
  proved require greens == lineups(stages)
  claim result.describes(movement, junction, stages)

  (id, count) = (movement.id, stages.size)
  is_in_stage = membership(stages, id)
  runs_on = List.filled_by(count, at => {
    is_in_stage[at] and not is_in_stage[(at + 1) % count] and stages[at].runs_on.has(id)
  })

  starts_early = List.filled_by(count, at => {
    is_in_stage[at]
      and not is_in_stage[(at + count - 1) % count]
      and stages[at].starts_early.has(id)
  })

  Role {
    amber: movement.amber_seconds(),
    clearance: movement.clearance_seconds(),
    stages: stages_with(greens, id),
    rivals: if runs_on.has(true) or starts_early.has(true) { rivals_of(junction, id) } else { [] },
    runs_on,
    starts_early,
  }
}

fn rivals_of(junction: Junction, id: Id) -> List<Size> {
  claim every at in result { at < junction.movements.size }
  claim every at, other in junction.movements { result.has(at) == junction.crosses(id, other.id) }

  own = junction.conflicts.filter(pair => pair.0 == id or pair.1 == id)
  var rivals = List<Size>()
  for at, other in junction.movements {
    if own.has((id, other.id)) or own.has((other.id, id)) { rivals.push(at) }
  }

  rivals
}

pub fn Marks.extras(self, timing: Timing) -> List<List<Extra>> {
  require timing.steps.size == @stage_count
  claim @give(result, timing.steps)
  claim result.size == @movement_count()
    and every own in result { stay_in_changes(own, timing.steps) }

  gaps = Gaps(timing.steps)

  // Running on is settled first, and starting early takes what's left.
  runs = @roles.map(role => @runs_of(role, gaps))
  extras = List.filled_by(@roles.size, which => @with_starts(which, gaps, runs))
  prove every which, role in @roles { @are_starts(role, timing.steps, extras, extras[which]) } by {
    only_running_on_matters(self, role, timing.steps, runs, extras, extras[which])
  }

  extras
}

fn Marks.runs_of(self, role: Role, gaps: Gaps) -> List<Extra> {
  proved require gaps.steps.size == @stage_count and role.is_among(@roles.size, @stage_count)
  claim @are_runs(role, gaps.steps, result)

  List.filled_by(@stage_count, at => Extra {
    late: if role.runs_on[at] { @longest_run(role, at, gaps) } else { 0 },
  })
}

fn Marks.with_starts(self, which: Size, gaps: Gaps, runs: [List<Extra>]) -> List<Extra> {
  proved require gaps.steps.size == @stage_count
    and which < @roles.size
    and is_table(runs, @roles.size, @stage_count)
  claim @are_starts(@roles[which], gaps.steps, runs, result)
  claim every at, extra in result { extra.late == runs[which][at].late }

  role = @roles[which]
  List.filled_by(@stage_count, at => Extra {
    early: if role.starts_early[at] { @earliest_start(role, at, gaps, runs) } else { 0 },
    late: runs[which][at].late,
  })
}

fn Marks.longest_run(self, role: Role, from: Size, gaps: Gaps) -> Size {
  proved require from < gaps.steps.size == @stage_count and role.is_among(@roles.size, @stage_count)
  claim @let_run(role, gaps.steps, from, result)
  claim not @let_run(role, gaps.steps, from, result + 1)

  var seconds = gaps.steps[from].change() - role.amber
  for rival in role.rivals {
    for to in @roles[rival].stages {
      seconds = min(seconds, gaps.between(from, to) - role.clearance)
    }
  }

  seconds
}

fn Marks.earliest_start(self, role: Role, to: Size, gaps: Gaps, runs: [List<Extra>]) -> Size {
  proved require to < gaps.steps.size == @stage_count and role.is_among(@roles.size, @stage_count)
  proved require is_table(runs, @roles.size, @stage_count)
  claim @let_start(role, gaps.steps, runs, to, result)
  claim not @let_start(role, gaps.steps, runs, to, result + 1)

  var seconds = gaps.steps[(to + @stage_count - 1) % @stage_count].change()
  for rival in role.rivals {
    for from in @roles[rival].stages {
      seconds =
        min(seconds, gaps.between(from, to) - runs[rival][from].late - @roles[rival].clearance)
    }
  }

  seconds
}

// A proposal asks for the time between two stages millions of times, so this keeps their starts.
type Gaps { steps: [Step], starts: List<Int> }
  claim @starts.size == @steps.size + 1
    and every at, start in @starts { start == start_of(@steps, at) }

fn Gaps.new(steps: [Step]) -> Gaps {
  claim identical(result.steps, steps)

  var starts: List<Int> = [0]
  for at, step in steps { starts.push(starts[at] + step.length()) }
  Gaps { steps, starts }
}

fn Gaps.between(self, from: Size, to: Size) -> Int {
  proved require from < @steps.size and to < @steps.size
  claim result == gap(@steps, from, to)

  next_start = @starts[to] + if to <= from { @starts[@steps.size] } else { 0 }
  next_start - @starts[from] - @steps[from].seconds
}
