// Inserts amber and all-red between a plan's stages.
part proofs/timing

import ./junction { Junction, Stage, StageSeconds, Stages }
import ./movement { Id }

// A stage's green, and then the change to the next stage. During the change, only the movements
// that are in both stages have green.
pub data Step { seconds: StageSeconds, amber: Size, all_red: Size }

pub fn Step.change(self) -> Int { @amber + @all_red }
pub fn Step.length(self) -> Int { @seconds + @change() }

pub type Timing { pub readonly steps: List<Step>, pub readonly cycle: Int }
  claim @steps.size > 0 and @cycle > 0
  claim @cycle == @steps.sum(step => step.seconds + step.amber + step.all_red)

// The second of the cycle in which a stage starts. The one after the last starts the next cycle.
pub spec fn start_of(steps: [Step], stage: Int) -> Int {
  require 0 <= stage <= steps.size

  steps[..stage].sum(step => step.seconds + step.amber + step.all_red)
}

// From the end of one stage's green until another next starts, which may be in the next cycle.
pub spec fn gap(steps: [Step], from: Int, to: Int) -> Int {
  require 0 <= from < steps.size, 0 <= to < steps.size

  next_start = start_of(steps, to) + if to <= from { start_of(steps, steps.size) } else { 0 }
  next_start - (start_of(steps, from) + steps[from].seconds)
}

pub spec fn next_of(stage: Int, count: Int) -> Int {
  if stage + 1 == count { 0 } else { stage + 1 }
}

pub spec fn previous_of(stage: Int, count: Int) -> Int {
  if stage == 0 { count - 1 } else { stage - 1 }
}

// Each of `leaving` that crosses one of `entering` clears in this many seconds.
pub spec fn clear_in(junction: Junction, leaving: [Id], entering: [Id], seconds: Int) -> Bool {
  every movement in junction.movements {
    every other in entering {
      if leaving.has(movement.id) and junction.crosses(movement.id, other) {
        movement.clearance_seconds() <= seconds
      }
    }
  }
}

// Each of `leaving` that isn't in `next` can show its amber in this many seconds.
pub spec fn amber_fits(junction: Junction, leaving: [Id], next: [Id], seconds: Int) -> Bool {
  every movement in junction.movements {
    if leaving.has(movement.id) and not next.has(movement.id) {
      movement.amber_seconds() <= seconds
    }
  }
}

pub fn Timing.new(junction: Junction, stages: Stages) -> Timing {
  claim result.steps.size == stages.size
  claim every at, stage in stages { result.steps[at].seconds == stage.seconds }
  claim every at, stage in stages {
    amber_fits(
      junction,
      stage.green,
      stages[next_of(at, stages.size)].green,
      result.steps[at].amber,
    )
  }

  // There's time to clear between any two stages, however far apart they are.
  claim every from, leaving in stages {
    every to, entering in stages {
      from == to or clear_in(junction, leaving.green, entering.green, gap(result.steps, from, to))
    }
  }

  Clearances(junction, lineups(stages)).timing(seconds_of(stages))
}

// A second of the cycle, as a stage and the time since that began.
pub data Place { stage: Size, offset: Size }

pub spec fn Place.is_at(self, steps: [Step], second: Int) -> Bool {
  @stage < steps.size
    and second == start_of(steps, @stage) + @offset
    and second < start_of(steps, @stage + 1)
}

pub fn Timing.place(self, second: Int) -> Place {
  require 0 <= second < @cycle
  claim result.is_at(@steps, second)

  var offset = second
  for stage, step in @steps {
    if offset < step.length() { return Place { stage, offset } }
    offset -= step.length()
  }

  panic("the steps add up to the cycle")
}

// The seconds by which a movement's green in one stage starts early, and by which it runs on.
pub data Extra { early: Size = 0, late: Size = 0 }

// One unbroken green, which may span several stages and the end of the cycle. `after` is how long
// the movement has been without green before it, which is 0 only for a green that never ends.
pub data Green { after: Int, seconds: Int }

// The seconds of green that a movement has had in the cycle when a stage starts.
pub spec fn green_before(steps: [Step], is_in_stage: [Bool], extras: [Extra], stage: Int) -> Int {
  require is_in_stage.size == steps.size, extras.size == steps.size, 0 <= stage <= steps.size
  decreases stage

  if stage == 0 { return 0 }
  step = steps[stage - 1]
  green_before(steps, is_in_stage, extras, stage - 1)
    + match (is_in_stage[stage - 1], is_in_stage[next_of(stage - 1, steps.size)]) {
      (false, false) => 0
      (false, true) => extras[next_of(stage - 1, steps.size)].early
      (true, false) => step.seconds + extras[stage - 1].late
      (true, true) => step.seconds + step.amber + step.all_red
    }
}

// A green that's showing when this stage starts goes on for at least this long.
pub spec fn lasts(
  steps: [Step],
  is_in_stage: [Bool],
  extras: [Extra],
  at: Int,
  seconds: Int,
) -> Bool {
  require is_in_stage.size == steps.size, extras.size == steps.size, 0 <= at < steps.size
  decreases max(seconds, 0)

  (step, next) = (steps[at], next_of(at, steps.size))
  seconds <= step.seconds + (if is_in_stage[next] { 0 } else { extras[at].late })
    or (is_in_stage[next]
      and lasts(
        steps,
        is_in_stage,
        extras,
        next,
        seconds - step.seconds - step.amber - step.all_red,
      ))
}

pub spec fn starts_in(is_in_stage: [Bool], at: Int) -> Bool {
  require 0 <= at < is_in_stage.size

  is_in_stage[at] and not is_in_stage[if at == 0 { is_in_stage.size - 1 } else { at - 1 }]
}

// Each green that has a start goes on for at least this long.
pub spec fn all_last(steps: [Step], is_in_stage: [Bool], extras: [Extra], seconds: Int) -> Bool {
  is_in_stage.size == steps.size and extras.size == steps.size and every at in 0..steps.size {
    if starts_in(is_in_stage, at) {
      lasts(steps, is_in_stage, extras, at, seconds - extras[at].early)
    }
  }
}

pub spec fn none_shorter(greens: [Green], seconds: Int) -> Bool {
  every green in greens { green.after == 0 or green.seconds >= seconds }
}

// No green runs on past the end of its change, or starts before the beginning.
pub spec fn stay_in_changes(extras: [Extra], steps: [Step]) -> Bool {
  extras.size == steps.size and every at, step in steps {
    extras[at].late <= step.amber + step.all_red
      and extras[next_of(at, steps.size)].early <= step.amber + step.all_red
  }
}

// A movement's greens, given whether it's in each stage and what its marks give it there.
pub fn Timing.greens(self, is_in_stage: [Bool], extras: [Extra]) -> List<Green> {
  require is_in_stage.size == @steps.size
  proved require stay_in_changes(extras, @steps)
  claim result.sum(green => green.seconds) == green_before(@steps, is_in_stage, extras, @steps.size)
  claim every least: Size {
    none_shorter(result, least) == all_last(@steps, is_in_stage, extras, least)
  }

  if not is_in_stage.has(false) { return [Green { after: 0, seconds: @cycle }] }
  count = @steps.size
  var greens = List<Green>(), current = Green { after: 0, seconds: 0 }

  // Go round once from the end of a green, so that none is cut in two.
  first = first_ending(is_in_stage) else return []
  current.after = @steps[first].change() - extras[first].late
  for unwrapped in first + 1..first + 1 + count {
    invariant greens.sum(green => green.seconds)
        + current.seconds
        + green_before(@steps, is_in_stage, extras, first + 1)
      == green_before(@steps, is_in_stage, extras, min(unwrapped, count))
        + green_before(@steps, is_in_stage, extras, max(unwrapped - count, 0))
    invariant current.is_so_far(is_in_stage, extras, wrapped(unwrapped, count))
    invariant every least: Size {
      last_so_far(@steps, is_in_stage, extras, first, unwrapped, least)
        == (none_shorter(greens, least)
          and (not is_under_way(is_in_stage, wrapped(unwrapped, count))
            or lasts(
              @steps,
              is_in_stage,
              extras,
              wrapped(unwrapped, count),
              least - current.seconds,
            )))
    }

    at = unwrapped % count
    prove at == wrapped(unwrapped, count) and next_of(at, count) == wrapped(unwrapped + 1, count)

    (step, next) = (@steps[at], (at + 1) % count)
    if not is_in_stage[at] {
      early = if is_in_stage[next] { extras[next].early } else { 0 }
      current = Green { after: current.after + step.length() - early, seconds: early }
    } else if is_in_stage[next] {
      current.seconds += step.length()
    } else {
      greens.push(Green { ..current, seconds: current.seconds + step.seconds + extras[at].late })
      current = Green { after: step.change() - extras[at].late, seconds: 0 }
    }
  }

  greens
}

// The first stage at whose end the movement loses green.
fn first_ending(is_in_stage: [Bool]) -> Size? {
  claim if result is some(at) { at < is_in_stage.size and ends_in(is_in_stage, at) }
  claim if result is none { not is_in_stage.has(true) or not is_in_stage.has(false) }

  for at, is_in in is_in_stage {
    if is_in and not is_in_stage[(at + 1) % is_in_stage.size] { return at }
  }

  proof no_ending_is_all_or_none(is_in_stage)
  none
}

// Stage `to` may not start until this long after the end of stage `from`.
data Wait { from: Size, to: Size, seconds: Int }

// What the order of a plan's stages asks for, however long each of them is.
pub type Clearances { ambers: List<Size>, waits: List<Wait> }
  claim every wait in @waits { wait.is_between(@ambers.size) }

pub spec fn Clearances.stage_count(self) -> Int { @ambers.size }

spec fn Wait.is_between(self, count: Int) -> Bool { @from < count and @to < count and @from != @to }

spec fn Wait.is_met(self, steps: [Step]) -> Bool {
  @is_between(steps.size) and gap(steps, @from, @to) >= @seconds
}

pub fn Clearances.new(junction: Junction, stages: [List<Id>]) -> Clearances {
  claim result.ambers.size == stages.size
  claim every at, stage in stages {
    amber_fits(junction, stage, stages[next_of(at, stages.size)], result.ambers[at])
  }

  claim every from, leaving in stages {
    every to, entering in stages {
      from == to or clear_in(junction, leaving, entering, 0) or any wait in result.waits {
        wait.from == from and wait.to == to and clear_in(junction, leaving, entering, wait.seconds)
      }
    }
  }

  count = stages.size
  ambers: List<Size> = List.filled_by(count, at => {
    longest_amber(junction, stages[at], stages[(at + 1) % count])
  })

  Clearances { ambers, waits: nearest_first(clearance_between_stages(junction, stages)) }
}

fn longest_amber(junction: Junction, stage: [Id], next: [Id]) -> Size {
  claim amber_fits(junction, stage, next, result)

  ending = stage.filter(id => not next.has(id))
  ending.map(id => junction.movement(id).amber_seconds()).max() else 0
}

// For each two stages, the longest clearance of a movement in the first that crosses one in the
// second.
fn clearance_between_stages(junction: Junction, stages: [List<Id>]) -> List<List<Int>> {
  claim is_square(result, stages.size)
  claim every from, leaving in stages {
    every to, entering in stages { clear_in(junction, leaving, entering, result[from][to]) }
  }

  var needs = List.filled(stages.size, List.filled(stages.size, 0))
  for at, (a, b) in junction.conflicts {
    invariant is_square(needs, stages.size)
    invariant every done in 0..at {
      covers(needs, junction, stages, junction.conflicts[done].0, junction.conflicts[done].1)
        and covers(needs, junction, stages, junction.conflicts[done].1, junction.conflicts[done].0)
    }

    add_need(edit needs, junction, stages, a, b)
    add_need(edit needs, junction, stages, b, a)
  }

  needs
}

fn add_need(
  edit needs: List<List<Int>>,
  junction: Junction,
  stages: [List<Id>],
  leaving: Id,
  entering: Id,
) {
  proved require is_square(needs, stages.size)
  claim is_no_less(needs, old needs, stages.size)
    and covers(needs, junction, stages, leaving, entering)

  clearance = junction.movement(leaving).clearance_seconds()
  (exits, entries) = (stages_with(stages, leaving), stages_with(stages, entering))
  for i, from in exits {
    invariant is_no_less(needs, old needs, stages.size)
    invariant every done in 0..i {
      every to in entries { needs[exits[done]][to] >= clearance }
    }

    for to in entries { needs[from][to] = max(needs[from][to], clearance) }
  }
}

// The nearer stages come first, since time that's added for them counts for later ones too.
fn nearest_first(needs: [List<Int>]) -> List<Wait> {
  proved require is_square(needs, needs.size)
  claim every wait in result { wait.is_between(needs.size) }
  claim every from in 0..needs.size {
    every to in 0..needs.size { from == to or is_listed(result, needs, from, to) }
  }

  count = needs.size
  var waits = List<Wait>()
  for distance in 1..count {
    for from in 0..count {
      invariant every a in 0..count {
        every b in 0..count {
          if 0 < stages_on(a, b, count) < distance
              or (stages_on(a, b, count) == distance and a < from) {
            is_listed(waits, needs, a, b)
          }
        }
      }

      to = (from + distance) % count
      if needs[from][to] > 0 { waits.push(Wait { from, to, seconds: needs[from][to] }) }
    }
  }

  waits
}

// The movements that have green in each stage.
pub fn lineups(stages: [Stage]) -> List<List<Id>> { stages.map(stage => stage.green) }

pub fn seconds_of(stages: [Stage]) -> List<StageSeconds> { stages.map(stage => stage.seconds) }

pub spec fn is_membership(is_in_stage: [Bool], stages: [Stage], id: Id) -> Bool {
  is_in_stage.size == stages.size
    and every at, stage in stages { is_in_stage[at] == stage.green.has(id) }
}

pub fn membership(stages: [Stage], id: Id) -> List<Bool> {
  claim is_membership(result, stages, id)

  stages.map(stage => stage.green.has(id))
}

// The positions of the stages in which a movement has green.
pub fn stages_with(stages: [List<Id>], id: Id) -> List<Size> {
  claim every at in result { at < stages.size }
  claim every at, stage in stages { result.has(at) == stage.has(id) }

  var found = List<Size>()
  for at, stage in stages {
    if stage.has(id) { found.push(at) }
  }

  found
}

// Times the stages with these lengths. A movement may go on clearing through stages that don't
// cross it, so the all-red depends on how long those are.
pub fn Clearances.timing(self, seconds: [StageSeconds]) -> Timing {
  require seconds.size > 0 and seconds.size == @ambers.size
  claim result.steps.size == seconds.size
  claim every at, given in seconds { result.steps[at].seconds == given }
  claim every at, amber in @ambers { result.steps[at].amber == amber }
  claim every wait in @waits { wait.is_met(result.steps) }

  var steps = List.filled_by(seconds.size, at => {
    Step { seconds: seconds[at], amber: @ambers[at], all_red: 0 }
  })

  spec bare = steps
  unmet = @waits.filter(wait => wait.spare(steps) < 0)
  delay_stages(edit steps, unmet)
  take_back(edit steps, unmet)
  prove every wait in @waits {
    gap(steps, wait.from, wait.to) >= gap(bare, wait.from, wait.to)
  } by {
    all_red_only_widens(bare, steps, wait.from, wait.to)
  }

  Timing { steps, cycle: steps.sum(step => step.seconds + step.amber + step.all_red) }
}

// Delays each stage for as long as it has to wait.
fn delay_stages(edit steps: List<Step>, waits: [Wait]) {
  proved require every wait in waits { wait.is_between(steps.size) }
  claim differ_only_in_all_red(steps, old steps)
  claim every wait in waits { wait.is_met(steps) }

  for at, wait in waits {
    invariant every done in 0..at { waits[done].is_met(steps) }

    missing = -wait.spare(steps)
    if missing > 0 {
      add_all_red(edit steps, (wait.to + steps.size - 1) % steps.size, missing)
    }
  }
}

// A later wait may have added time inside an earlier one, so this takes back what's no longer
// needed.
fn take_back(edit steps: List<Step>, waits: [Wait]) {
  proved require every wait in waits { wait.is_met(steps) }
  claim differ_only_in_all_red(steps, old steps)
  claim every wait in waits { wait.is_met(steps) }

  count = steps.size
  for at in 0..count {
    var spare: Int = steps[at].all_red
    for i, wait in waits {
      invariant every done in 0..i {
        if is_inside(at, waits[done].from, waits[done].to) {
          spare <= gap(steps, waits[done].from, waits[done].to) - waits[done].seconds
        }
      }

      if wait.includes_change(at, count) { spare = min(spare, wait.spare(steps)) }
    }

    add_all_red(edit steps, at, -spare)
  }
}

fn add_all_red(edit steps: List<Step>, at: Size, seconds: Int) {
  claim differ_only_in_all_red(steps, old steps)
  claim every from in 0..steps.size {
    every to in 0..steps.size {
      gap(steps, from, to)
        == gap(old steps, from, to) + if is_inside(at, from, to) { seconds } else { 0 }
    }
  }

  steps[at].all_red += seconds
}

fn Wait.spare(self, steps: [Step]) -> Int { time_between(steps, @from, @to) - @seconds }

fn Wait.includes_change(self, after_stage: Size, count: Size) -> Bool {
  claim if @is_between(count) and after_stage < count {
    result == is_inside(after_stage, @from, @to)
  }

  (after_stage - @from).floor_mod(count) < (@to - @from).floor_mod(count)
}

pub fn time_between(steps: [Step], from: Size, to: Size) -> Int {
  require from < steps.size and to < steps.size
  claim result == gap(steps, from, to)

  var total = steps[from].change(), at = (from + 1) % steps.size
  while at != to {
    invariant 0 <= at < steps.size and total == gap(steps, from, at)
    invariant at == to or is_inside(at, from, to)

    prove gap(steps, from, next_of(at, steps.size)) == total + steps[at].length()
    total += steps[at].length()
    at = (at + 1) % steps.size
  }

  total
}
