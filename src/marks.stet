// Works out how many seconds of a change a marked green gets. The changes themselves stay as they
// are without marks.
import ./junction { Junction, Stage }
import ./movement { Id, Movement }
import ./timing { Extra, Step, Timing, lineups, stages_with }

// It's marked to run on, and would otherwise lose green as the stage ends.
fn runs_on(stages: [Stage], at: Size, id: Id) -> Bool {
  stages[at].runs_on.has(id)
    and stages[at].green.has(id)
    and not stages[(at + 1) % stages.size].green.has(id)
}

// It's marked to start early, and would otherwise get green as the stage starts.
fn starts_early(stages: [Stage], at: Size, id: Id) -> Bool {
  stages[at].starts_early.has(id)
    and stages[at].green.has(id)
    and not stages[(at + stages.size - 1) % stages.size].green.has(id)
}

// What the marks give each of the junction's movements in each stage.
pub fn extras_of(junction: Junction, stages: [Stage], timing: Timing) -> List<List<Extra>> {
  Marks(junction, stages).extras(timing)
}

// A movement's part in a plan. `stages` are those in which it has green, and `rivals` are the
// positions of the movements that it crosses. Those are only looked for if it has a mark.
data Member {
  amber: Int,
  clearance: Int,
  stages: List<Size>,
  rivals: List<Size>,
  runs_on: List<Bool>,
  starts_early: List<Bool>,
}

// What a plan's marks ask for, however long each of its stages is.
pub type Marks { members: List<Member> }

pub fn Marks.new(junction: Junction, stages: [Stage]) -> Marks {
  greens = lineups(stages)
  Marks { members: junction.movements.map(movement => Member(junction, stages, greens, movement)) }
}

fn Member.new(
  junction: Junction,
  stages: [Stage],
  greens: [List<Id>],
  movement: Movement,
) -> Member {
  may_run_on = List.filled_by(stages.size, at => runs_on(stages, at, movement.id))
  may_start_early = List.filled_by(stages.size, at => starts_early(stages, at, movement.id))
  has_mark = may_run_on.has(true) or may_start_early.has(true)
  Member {
    amber: movement.amber_seconds(),
    clearance: movement.clearance_seconds(),
    stages: stages_with(greens, movement.id),
    rivals: if has_mark { rivals_of(junction, movement.id) } else { [] },
    runs_on: may_run_on,
    starts_early: may_start_early,
  }
}

fn rivals_of(junction: Junction, id: Id) -> List<Size> {
  var ids = List<Id>(), rivals = List<Size>()
  for (a, b) in junction.conflicts {
    if a == id { ids.push(b) } else if b == id { ids.push(a) }
  }

  for at, other in junction.movements {
    if ids.has(other.id) { rivals.push(at) }
  }

  rivals
}

pub fn Marks.extras(self, timing: Timing) -> List<List<Extra>> {
  (gaps, count) = (Gaps(timing.steps), timing.steps.size)

  // Running on is settled first, and starting early takes what's left.
  late: List<List<Size>> = @members.map(member => List.filled_by(count, at => {
    if member.runs_on[at] { @longest_run(member, at, gaps) } else { 0 }
  }))

  List.filled_by(@members.size, which => List.filled_by(count, at => {
    member = @members[which]
    early = if member.starts_early[at] { @earliest_start(member, at, gaps, late) } else { 0 }
    Extra { early, late: late[which][at] }
  }))
}

fn Marks.longest_run(self, member: Member, from: Size, gaps: Gaps) -> Size {
  var seconds = gaps.steps[from].change() - member.amber
  for rival in member.rivals {
    for to in @members[rival].stages {
      seconds = min(seconds, gaps.between(from, to) - member.clearance)
    }
  }

  seconds
}

fn Marks.earliest_start(self, member: Member, to: Size, gaps: Gaps, late: [List<Size>]) -> Size {
  var seconds = gaps.steps[(to + gaps.steps.size - 1) % gaps.steps.size].change()
  for rival in member.rivals {
    for from in @members[rival].stages {
      seconds = min(seconds, gaps.between(from, to) - late[rival][from] - @members[rival].clearance)
    }
  }

  seconds
}

// A proposal asks for the time between two stages millions of times, so this keeps their starts.
type Gaps { steps: [Step], starts: List<Int> }

fn Gaps.new(steps: [Step]) -> Gaps {
  var starts: List<Int> = [0]
  for at, step in steps { starts.push(starts[at] + step.length()) }
  Gaps { steps, starts }
}

fn Gaps.between(self, from: Size, to: Size) -> Int {
  next_start = @starts[to] + if to <= from { @starts[@steps.size] } else { 0 }
  next_start - @starts[from] - @steps[from].seconds
}
