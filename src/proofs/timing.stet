// The terms and lemmas that the proofs about timing use.
part of timing

spec fn is_square(table: [List<Int>], count: Int) -> Bool {
  table.size == count and every row in table { row.size == count }
}

spec fn is_no_less(table: [List<Int>], before: [List<Int>], count: Int) -> Bool {
  is_square(table, count) and is_square(before, count) and every from in 0..count {
    every to in 0..count { table[from][to] >= before[from][to] }
  }
}

// The table has the clearance of `leaving` from each of its stages to each of those of `entering`.
spec fn covers(
  needs: [List<Int>],
  junction: Junction,
  stages: [List<Id>],
  leaving: Id,
  entering: Id,
) -> Bool {
  is_square(needs, stages.size) and every movement in junction.movements {
    every from in 0..stages.size {
      every to in 0..stages.size {
        if movement.id == leaving and stages[from].has(leaving) and stages[to].has(entering) {
          movement.clearance_seconds() <= needs[from][to]
        }
      }
    }
  }
}

// How many stages after `from` the stage `to` comes.
spec fn stages_on(from: Int, to: Int, count: Int) -> Int {
  if from <= to { to - from } else { to + count - from }
}

spec fn is_listed(waits: [Wait], needs: [List<Int>], from: Int, to: Int) -> Bool {
  require is_square(needs, needs.size), 0 <= from < needs.size, 0 <= to < needs.size

  needs[from][to] <= 0 or any wait in waits {
    wait.from == from and wait.to == to and wait.seconds == needs[from][to]
  }
}

// Whether the change after a stage comes between the end of `from` and the next start of `to`.
spec fn is_inside(stage: Int, from: Int, to: Int) -> Bool {
  if from < to { from <= stage < to } else { from <= stage or stage < to }
}

spec fn differ_only_in_all_red(a: [Step], b: [Step]) -> Bool {
  a.size == b.size and every at in 0..a.size {
    a[at].seconds == b[at].seconds and a[at].amber == b[at].amber
  }
}

proof fn all_red_only_widens(bare: [Step], steps: [Step], from: Int, to: Int) {
  require differ_only_in_all_red(steps, bare), every step in bare { step.all_red == 0 }
  require 0 <= from < steps.size, 0 <= to < steps.size
  claim gap(steps, from, to) >= gap(bare, from, to)

  delay_only_grows(bare, steps, from, steps.size)
}

proof fn delay_only_grows(bare: [Step], steps: [Step], from: Int, to: Int) {
  require differ_only_in_all_red(steps, bare), every step in bare { step.all_red == 0 }
  require 0 <= from <= to <= steps.size
  claim start_of(steps, to) - start_of(steps, from) >= start_of(bare, to) - start_of(bare, from)
  decreases to

  if from < to { delay_only_grows(bare, steps, from, to - 1) }
}

pub proof fn stages_are_in_order(steps: [Step]) {
  claim start_of(steps, 0) == 0
  claim every at in 0..steps.size {
    start_of(steps, at + 1)
      == start_of(steps, at) + steps[at].seconds + steps[at].amber + steps[at].all_red
  }

  claim every a in 0..=steps.size {
    every b in a..=steps.size { start_of(steps, a) <= start_of(steps, b) }
  }
}

// The stage that a second of the cycle is in, counting the change after it.
pub spec fn stage_of(steps: [Step], second: Int) -> Int {
  require 0 <= second < start_of(steps, steps.size)
  claim 0 <= result < steps.size and start_of(steps, result) <= second < start_of(steps, result + 1)

  for at in 0..steps.size {
    invariant start_of(steps, at) <= second

    if second < start_of(steps, at + 1) { return at }
  }

  never
}

spec fn ends_in(is_in_stage: [Bool], at: Int) -> Bool {
  require 0 <= at < is_in_stage.size

  is_in_stage[at] and not is_in_stage[next_of(at, is_in_stage.size)]
}

proof fn no_ending_is_all_or_none(is_in_stage: [Bool]) {
  require every at in 0..is_in_stage.size { not ends_in(is_in_stage, at) }
  claim not is_in_stage.has(true) or not is_in_stage.has(false)

  if is_in_stage.find(true) is some(first) {
    count = is_in_stage.size
    prove every at in first..count { is_in_stage[at] } by {
      if at > first { prove not ends_in(is_in_stage, at - 1) }
    }
  }
}

spec fn wrapped(stage: Int, count: Int) -> Int {
  if stage < count { stage } else if stage < 2 * count { stage - count } else { 0 }
}

// The movement has green in this stage, and had it in the one before.
spec fn is_under_way(is_in_stage: [Bool], at: Int) -> Bool {
  require 0 <= at < is_in_stage.size

  is_in_stage[at] and not starts_in(is_in_stage, at)
}

// What's known of the green that's being added up, when a stage starts.
spec fn Green.is_so_far(self, is_in_stage: [Bool], extras: [Extra], at: Int) -> Bool {
  0 <= at < is_in_stage.size
    and extras.size == is_in_stage.size
    and @seconds >= 0
    and (is_under_way(is_in_stage, at)
      or @seconds == if is_in_stage[at] { extras[at].early } else { 0 })
    and @after >= if is_in_stage[at] { 1 } else { 0 }
}

// `all_last`, for the stages after `first` and before `end`, which counts on into the next cycle.
spec fn last_so_far(
  steps: [Step],
  is_in_stage: [Bool],
  extras: [Extra],
  first: Int,
  end: Int,
  seconds: Int,
) -> Bool {
  require is_in_stage.size == steps.size, extras.size == steps.size

  every at in 0..steps.size {
    if (if at > first { at } else { at + steps.size }) < end and starts_in(is_in_stage, at) {
      lasts(steps, is_in_stage, extras, at, seconds - extras[at].early)
    }
  }
}
