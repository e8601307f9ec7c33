// Inserts amber and all-red between a plan's stages.
import ./junction { Junction, Stage, StageSeconds, Stages }
import ./movement { Id }

// A stage's green, and then the change to the next stage. During the change, only the movements
// that are in both stages have green.
pub data Step { seconds: StageSeconds, amber: Size, all_red: Size }

pub fn Step.change(self) -> Int { @amber + @all_red }
pub fn Step.length(self) -> Int { @seconds + @change() }

pub type Timing { pub readonly steps: List<Step>, pub readonly cycle: Int }
  claim @steps.size > 0 and @cycle > 0
  claim @cycle == @steps.sum(step => step.seconds + step.amber + step.all_red)

pub fn Timing.new(junction: Junction, stages: Stages) -> Timing {
  claim result.steps.size == stages.size
  claim every at, stage in stages { result.steps[at].seconds == stage.seconds }

  Clearances(junction, stages).timing(stages.map(stage => stage.seconds))
}

// A second of the cycle, as a stage and the time since that began.
pub data Place { stage: Size, offset: Size }

pub fn Timing.place(self, second: Int) -> Place {
  require 0 <= second < @cycle
  claim result.stage < @steps.size and result.offset < @steps[result.stage].length()
  claim second
    == result.offset + @steps[..result.stage].sum(step => step.seconds + step.amber + step.all_red)

  var offset = second
  for stage, step in @steps {
    if offset < step.length() { return Place { stage, offset } }
    offset -= step.length()
  }

  panic("the steps add up to the cycle")
}

// One unbroken green, which may span several stages and the end of the cycle. `after` is how long
// the movement has been without green before it, which is 0 only for a green that never ends.
pub data Green { after: Int, seconds: Int }

// A movement's greens, given whether it's in each stage.
pub fn Timing.greens(self, is_in_stage: [Bool]) -> List<Green> {
  require is_in_stage.size == @steps.size

  if not is_in_stage.has(false) { return [Green { after: 0, seconds: @cycle }] }
  count = @steps.size
  var greens = List<Green>(), current = Green { after: 0, seconds: 0 }

  // Go round once from the end of a green, so that none is cut in two.
  first = first_ending(is_in_stage) else return []
  current.after = @steps[first].change()
  for distance in 1..=count {
    at = (first + distance) % count
    step = @steps[at]
    if not is_in_stage[at] {
      current.after += step.length()
    } else if is_in_stage[(at + 1) % count] {
      current.seconds += step.length()
    } else {
      greens.push(Green { ..current, seconds: current.seconds + step.seconds })
      current = Green { after: step.change(), seconds: 0 }
    }
  }

  greens
}

// The first stage at whose end the movement loses green.
fn first_ending(is_in_stage: [Bool]) -> Size? {
  for at, is_in in is_in_stage {
    if is_in and not is_in_stage[(at + 1) % is_in_stage.size] { return at }
  }

  none
}

// Stage `to` may not start until this long after the end of stage `from`.
data Wait { from: Size, to: Size, seconds: Int }

// What the order of a plan's stages asks for, however long each of them is.
pub type Clearances { ambers: List<Size>, waits: List<Wait> }

pub fn Clearances.new(junction: Junction, stages: Stages) -> Clearances {
  count = stages.size
  ambers: List<Size> = List.filled_by(count, at => {
    longest_amber(junction, stages[at], stages[(at + 1) % count])
  })

  // The nearer stages come first, since time that's added for them counts for later ones too.
  needs = clearance_between_stages(junction, stages)
  var waits = List<Wait>()
  for distance in 1..count {
    for from in 0..count {
      to = (from + distance) % count
      if needs[from][to] > 0 { waits.push(Wait { from, to, seconds: needs[from][to] }) }
    }
  }

  Clearances { ambers, waits }
}

fn longest_amber(junction: Junction, stage: Stage, next: Stage) -> Size {
  ending = stage.green.filter(id => not next.green.has(id))
  ending.map(id => junction.movement(id).amber_seconds()).max() else 0
}

// For each two stages, the longest clearance of a movement in the first that crosses one in the
// second.
fn clearance_between_stages(junction: Junction, stages: [Stage]) -> List<List<Int>> {
  var needs = List.filled(stages.size, List.filled(stages.size, 0))
  for (a, b) in junction.conflicts {
    for (leaving, entering) in [(a, b), (b, a)] {
      clearance = junction.movement(leaving).clearance_seconds()
      entries = stages_with(stages, entering)
      for from in stages_with(stages, leaving) {
        for to in entries { needs[from][to] = max(needs[from][to], clearance) }
      }
    }
  }

  needs
}

pub fn membership(stages: [Stage], id: Id) -> List<Bool> {
  stages.map(stage => stage.green.has(id))
}

// The positions of the stages in which a movement has green.
pub fn stages_with(stages: [Stage], id: Id) -> List<Size> {
  var found = List<Size>()
  for at, stage in stages {
    if stage.green.has(id) { found.push(at) }
  }

  found
}

// Times the stages with these lengths. A movement may go on clearing through stages that don't
// cross it, so the all-red depends on how long those are.
pub fn Clearances.timing(self, seconds: [StageSeconds]) -> Timing {
  require seconds.size > 0
  claim result.steps.size == seconds.size
  claim every at, given in seconds { result.steps[at].seconds == given }

  all_reds = @all_reds(seconds)
  steps = List.filled_by(seconds.size, at => {
    Step { seconds: seconds[at], amber: @ambers[at], all_red: all_reds[at] }
  })

  Timing { steps, cycle: steps.sum(step => step.seconds + step.amber + step.all_red) }
}

fn Clearances.all_reds(self, seconds: [StageSeconds]) -> List<Size> {
  count = seconds.size
  var steps = List.filled_by(count, at => {
    Step { seconds: seconds[at], amber: @ambers[at], all_red: 0 }
  })

  // Hold each stage back for as long as it has to wait.
  unmet = @waits.filter(wait => wait.spare(steps) < 0)
  for wait in unmet {
    missing = -wait.spare(steps)
    if missing > 0 { steps[(wait.to + count - 1) % count].all_red += missing }
  }

  // A later wait may have added time inside an earlier one, so take back what's no longer needed.
  for at in 0..count {
    var spare = steps[at].all_red
    for wait in unmet {
      if wait.includes_change(at, count) { spare = min(spare, wait.spare(steps)) }
    }

    steps[at].all_red -= spare
  }

  steps.map(step => step.all_red)
}

fn Wait.spare(self, steps: [Step]) -> Int { time_between(steps, @from, @to) - @seconds }

fn Wait.includes_change(self, after_stage: Size, count: Size) -> Bool {
  (after_stage - @from).floor_mod(count) < (@to - @from).floor_mod(count)
}

// From the end of one stage's green until another next starts, which may be in the next cycle.
pub fn time_between(steps: [Step], from: Size, to: Size) -> Int {
  var total = steps[from].change(), at = (from + 1) % steps.size
  while at != to {
    total += steps[at].length()
    at = (at + 1) % steps.size
  }

  total
}
