// Searches for a better division of a cycle's green time.
part proofs/proposal

import ./junction { Junction, Stage, StageSeconds, Stages }
import ./marks { Marks, extras_of, untimed }
import ./movement { Movement }
import ./queue { Queue, queues }
import ./schedule { Light, Schedule, greens_last, is_green, lights_last }
import ./spans { Span, meet_spans, span_around, spans_of_greens }
import ./timing {
  Clearances, Extra, Green, Step, Timing, all_last, lineups, membership, seconds_of,
}

// A proposal doesn't shorten a stage below this.
pub const least_stage = 5

pub const longest_stage: StageSeconds = 3600

// Seconds are moved in large amounts first, and then in smaller ones.
const amounts = [2048, 1024, 512, 256, 128, 64, 32, 16, 8, 4, 2, 1]

// Total waits that differ by no more than this share count as equal, since floats aren't exact.
const wait_tolerance = 0.000_001

// No division was found for that cycle. `nearest` is the closest one that has a division. Held
// stages can leave a crossing too short in every cycle, and then it's none.
pub data NoFit { nearest: Int? }

// Returns the same stages with new lengths, which with their clearance fill the cycle. A held stage
// keeps its length.
pub fn propose(junction: Junction, stages: Stages, cycle: Size) -> Stages {
  proved require junction.keeps_apart(stages)
  claim if succeeds { result.size == stages.size }
  claim if succeeds {
    every at, stage in stages { result[at] == Stage { ..stage, seconds: result[at].seconds } }
  }

  claim if succeeds { Schedule(junction, result).timing.cycle == cycle }
  claim if succeeds {
    every signal in Schedule(junction, result).signals {
      if signal.movement.kind is :pedestrian {
        greens_last(signal.lights, signal.movement.travel_seconds())
      }
    }
  }

  // No stage is shortened to less than 5 s.
  claim if succeeds {
    every at, stage in stages {
      result[at].seconds >= 5 or result[at].seconds >= stage.seconds
    }
  }

  claim if succeeds {
    every at, stage in stages {
      if stage.is_held { result[at].seconds == stage.seconds }
    }
  }

  // Only a hold can leave a refusal with no cycle to name.
  claim if fails NoFit { nearest: none } {
    any stage in stages { stage.is_held }
  }

  // A plan whose crossings have their walking time always gets a proposal for its own cycle. That's
  // the plan itself, or a better one.
  claim if Timing(junction, stages) returns now and extras_of(junction, stages, now) returns given {
    if now.cycle == cycle and every at, movement in junction.movements {
      can_walk(movement, membership(stages, movement.id), given[at], now.steps)
    } {
      succeeds and (result == stages or is_better(junction, result, stages))
    }
  }

  search = Search(junction, stages, cycle)
  own = seconds_of(stages)
  found = search.best_of_both(junction, stages, own)
  if search.cost(found).walking_shortfall > 0 { fail NoFit { nearest: none } }

  divided: Stages = List.filled_by(stages.size, at => Stage { ..stages[at], seconds: found[at] })
  is_tie = search.cost(own).fits() and not is_better(junction, divided, stages)
  (proposed, seconds) = if is_tie { (stages, own) } else { (divided, found) }

  // The search works on whole stages. This checks the lights that they would really show.
  schedule = Schedule(junction, proposed)

  // The order of the stages is the same, so these are the times that the search saw.
  prove schedule.timing == search.clearances.timing(seconds) by {
    prove identical(lineups(proposed), lineups(stages))
    prove seconds_of(proposed) == seconds
  }

  // The marks are the same too, and so are the seconds that they give.
  spec extras = extras_of(junction, proposed, schedule.timing)
  prove extras == search.marks.extras(schedule.timing) by {
    prove identical(untimed(proposed), untimed(stages))
  }

  if schedule.timing.cycle != cycle { fail NoFit { nearest: schedule.timing.cycle } }
  for at, signal in schedule.signals {
    if signal.movement.kind is not :pedestrian { continue }
    if not has_lasting_greens(signal.lights, signal.movement.travel_seconds()) {
      // The check is proved never to fail. It stays for a build that's made without the proofs.
      prove false by {
        lights_last(
          signal,
          extras[at],
          proposed,
          schedule.timing.steps,
          search.members[at].is_in_stage,
          signal.movement.travel_seconds(),
        )
      }

      panic("the search gives every crossing its walking time")
    }
  }

  proposed
}

// Compares two divisions of one cycle, by the queues that the screens would show for them.
fn is_better(junction: Junction, proposed: Stages, stages: Stages) -> Bool {
  before = queues(junction, stages, Timing(junction, stages))
  after = queues(junction, proposed, Timing(junction, proposed))
  saved = before.sum(each => each.excess) - after.sum(each => each.excess)
  if saved != 0 { return saved > 0 }
  total_waiting(junction, after) < total_waiting(junction, before) * (1 - wait_tolerance)
}

fn total_waiting(junction: Junction, estimates: [Queue]) -> F64 {
  var total = 0.0
  for at, movement in junction.movements { total += waiting_per_hour(movement, estimates[at]) }
  total
}

// A movement that never has green waits alike in every division, so it's left out.
fn waiting_per_hour(movement: Movement, estimate: Queue) -> F64 {
  service = estimate.service else return 0
  F64(movement.arrivals_per_hour) * service.wait_seconds
}

fn has_lasting_greens(lights: [Light], seconds: Size) -> Bool {
  claim result == greens_last(lights, seconds)

  for start, light in lights {
    if light is not :green or lights[(start - 1).floor_mod(lights.size)] is :green { continue }
    for later in 0..seconds {
      if lights[(start + later) % lights.size] is not :green {
        prove is_green(lights, start)
          and not is_green(lights, start - 1)
          and not is_green(lights, start + later)
        return false
      }
    }
  }

  true
}

// How bad a division is. An earlier field outweighs all of the later ones.
data Cost {
  walking_shortfall: Int = 0,
  cycle_error: Int = 0,
  // While the cycle is too long, this draws time to the stages that serve the most crossings, so
  // that others can be shortened.
  crossings_red: Int = 0,
  // How much the queues grow in all. Two divisions that fit have one cycle, so it's for a cycle.
  excess: Int = 0,
  waiting_per_hour: F64 = 0,
}

fn Cost.is_below(self, other: Cost) -> Bool {
  mine = (@walking_shortfall, @cycle_error, @crossings_red, @excess)
  theirs = (other.walking_shortfall, other.cycle_error, other.crossings_red, other.excess)
  if mine == theirs { @waiting_per_hour < other.waiting_per_hour } else { mine < theirs }
}

fn Cost.fits(self) -> Bool { @walking_shortfall == 0 and @cycle_error == 0 }

data Member { movement: Movement, is_in_stage: List<Bool> }

type Search {
  members: List<Member>,
  clearances: Clearances,
  marks: Marks,
  least: List<StageSeconds>,
  most: List<StageSeconds>,
  cycle: Size,
  weighs_queues: Bool = true,
}
  claim @least.size > 0 and @least.size == @clearances.stage_count()
  claim @most.size == @least.size and every at, least in @least { least <= @most[at] }
  claim @marks.stage_count == @least.size and @marks.member_count() == @members.size

spec fn can_walk(movement: Movement, is_in_stage: [Bool], extras: [Extra], steps: [Step]) -> Bool {
  movement.kind is not :pedestrian
    or all_last(steps, is_in_stage, extras, movement.travel_seconds())
}

fn least_of(stages: [Stage]) -> List<StageSeconds> {
  stages.map(stage => if stage.is_held { stage.seconds } else { min(stage.seconds, least_stage) })
}

fn most_of(stages: [Stage]) -> List<StageSeconds> {
  stages.map(stage => if stage.is_held { stage.seconds } else { longest_stage })
}

fn Search.new(junction: Junction, stages: Stages, cycle: Size) -> Search {
  claim if Timing(junction, stages) returns now and extras_of(junction, stages, now) returns given {
    if now.cycle == cycle and every at, movement in junction.movements {
      can_walk(movement, membership(stages, movement.id), given[at], now.steps)
    } {
      result.fits(seconds_of(stages))
    }
  }

  Search {
    members: junction.movements.map(movement => {
      Member { movement, is_in_stage: membership(stages, movement.id) }
    }),
    clearances: Clearances(junction, lineups(stages)),
    marks: Marks(junction, untimed(stages)),
    least: least_of(stages),
    most: most_of(stages),
    cycle,
  }
}

fn Search.holds(self, stage: Size) -> Bool { @least[stage] == @most[stage] }

fn Search.holds_any(self) -> Bool {
  any at in 0..@least.size { @holds(at) }
}

fn Search.cost(self, seconds: [StageSeconds]) -> Cost {
  proved require @allows(seconds)
  claim result.walking_shortfall >= 0 and result.cycle_error >= 0
  claim (result.walking_shortfall == 0) == @is_walkable(seconds)
  claim result.fits() == @fits(seconds)
  claim if are_longest(seconds) { result.walking_shortfall == 0 }

  timing = @clearances.timing(seconds)
  extras = @marks.extras(timing)
  var cost = Cost { cycle_error: (timing.cycle - @cycle).abs() }
  for at, member in @members {
    invariant cost.walking_shortfall >= 0 and cost.cycle_error == (timing.cycle - @cycle).abs()
    invariant (cost.walking_shortfall == 0) == every done in 0..at {
      can_walk(@members[done].movement, @members[done].is_in_stage, extras[done], timing.steps)
    }

    movement = member.movement
    greens = timing.greens(member.is_in_stage, extras[at])
    prove queue.is_walkable(movement, greens)
      == can_walk(movement, member.is_in_stage, extras[at], timing.steps)
    cost.walking_shortfall += total_shortfall(movement, greens)
    if timing.cycle > @cycle and movement.kind is :pedestrian {
      cost.crossings_red += greens.sum(green => green.after)
    }

    if not @weighs_queues { continue }
    estimate = queue.estimate(movement, greens, timing.cycle)
    cost.excess += estimate.excess
    cost.waiting_per_hour += waiting_per_hour(movement, estimate)
  }

  cost
}

fn total_shortfall(movement: Movement, greens: [Green]) -> Int {
  claim result >= 0 and (result == 0) == queue.is_walkable(movement, greens)

  greens.sum(green => queue.walking_shortfall(movement, green))
}

// A mark's seconds can shrink as a stage grows, and then no single move may lead to a better
// division. Marks only add green, so the best one without them is a sound second start.
fn Search.best_of_both(
  self,
  junction: Junction,
  stages: Stages,
  seconds: [StageSeconds],
) -> List<StageSeconds> {
  proved require @allows(seconds) and @least == least_of(stages) and @most == most_of(stages)
  claim @allows(result)
  claim if are_longest(@most) { @is_walkable(result) }
  claim if @fits(seconds) { @fits(result) }

  found = @best(seconds)
  bare: Stages = stages.map(stage => Stage { ..stage, runs_on: [], starts_early: [] })
  if bare == stages { return found }

  @better(found, @best_from(Search(junction, bare, @cycle).best(seconds)))
}

// The search can get stuck short of a division that fits. So before a cycle is refused, it's also
// approached from the shortest one that a refusal would name.
fn Search.best(self, seconds: [StageSeconds]) -> List<StageSeconds> {
  proved require @allows(seconds)
  claim @allows(result)
  claim if are_longest(@most) { @is_walkable(result) }
  claim if @fits(seconds) { @fits(result) }

  found = @best_of_three_starts(seconds)
  if @cost(found).fits() { return found }

  shortest = Search { ..self, cycle: 0 }.best_of_three_starts(seconds)
  closest = @better(found, @best_from(shortest))
  if @cost(closest).fits() or not @holds_any() { return closest }

  @stepped_to_cycle(closest)
}

// While a clearance runs through a stage, the cycle doesn't change with that stage, and a move that
// gets past this goes too far. If the stages that would make up for it are held, the search is
// stuck. So this changes each stage in turn by a second at a time, until the cycle is right.
fn Search.stepped_to_cycle(self, seconds: [StageSeconds]) -> List<StageSeconds> {
  proved require @allows(seconds)
  claim @allows(result)
  claim if @is_walkable(seconds) { @is_walkable(result) }

  is_short = @clearances.timing(seconds).cycle < @cycle
  var best = copy seconds
  for at in 0..seconds.size {
    (from, to): (Size?, Size?) = if is_short { (none, at) } else { (at, none) }
    var tried = copy seconds
    while @moved(tried, from, to, 1) is some(next) {
      tried = next
      if @clearances.timing(tried).cycle != @cycle { continue }
      best = @better(best, @best_from(tried))
      break
    }
  }

  best
}

// Lengthening one crossing's stage can take as much all-red out of the green of others, and then no
// single move helps. Unless one is held, the longest stages give every crossing its walking time,
// and no move undoes that.
fn Search.best_of_three_starts(self, seconds: [StageSeconds]) -> List<StageSeconds> {
  proved require @allows(seconds)
  claim @allows(result)
  claim if are_longest(@most) { @is_walkable(result) }
  claim if @fits(seconds) { @fits(result) }

  found = @best_from(seconds)
  if @cost(found).fits() { return found }

  @better(found, @better(@fitted_first(@least), @fitted_first(@most)))
}

// Moves that only help the queues can lead away from the cycle, so this leaves them until last.
fn Search.fitted_first(self, seconds: [StageSeconds]) -> List<StageSeconds> {
  proved require @allows(seconds)
  claim @allows(result)
  claim if are_longest(seconds) { @is_walkable(result) }

  @best_from(Search { ..self, weighs_queues: false }.best_from(seconds))
}

fn Search.better(
  self,
  take first: List<StageSeconds>,
  take second: List<StageSeconds>,
) -> List<StageSeconds> {
  proved require @allows(first) and @allows(second)
  claim @allows(result)
  claim if @is_walkable(old first) or @is_walkable(old second) { @is_walkable(result) }
  claim if @fits(old first) { @fits(result) }

  if @cost(second).is_below(@cost(first)) { second } else { first }
}

// Makes every move that lowers the cost, until there's none left.
fn Search.best_from(self, take seconds: List<StageSeconds>) -> List<StageSeconds> {
  proved require @allows(seconds)
  claim @allows(result)
  claim if @is_walkable(old seconds) or are_longest(old seconds) { @is_walkable(result) }
  claim if @fits(old seconds) { @fits(result) }

  // A move may also add time to the cycle or take time out of it, and then one end is none.
  var ends: List<Size?> = [none]
  for stage in 0..seconds.size { ends.push(stage) }

  var best = @cost(seconds)
  spec start = best
  loop {
    invariant @has_kept(start, seconds, best)

    before = best
    for amount in amounts {
      for from in ends {
        for to in ends {
          while from != to and @moved(seconds, from, to, amount) is some(candidate) {
            cost = @cost(candidate)
            if not cost.is_below(best) { break }
            (seconds, best) = (candidate, cost)
          }
        }
      }
    }

    if best.is_below(before) { continue }

    // Where crossings overlap, several stages may have to change at once to shorten the cycle.
    while not best.fits() and @squeezed(seconds) is some(candidate) {
      cost = @cost(candidate)
      if not cost.is_below(best) { break }
      (seconds, best) = (candidate, cost)
    }

    if not best.is_below(before) { return seconds }
  }
}

// Takes a second out of the cycle, and shifts the rest to where the walking times need it. That
// counts on the all-red and the marks' seconds staying as they are, so the result's cost decides
// whether it worked.
fn Search.squeezed(self, seconds: [StageSeconds]) -> List<StageSeconds>? {
  proved require @allows(seconds)
  claim if result is some(found) { @allows(found) }

  timing = @clearances.timing(seconds)
  extras = @marks.extras(timing)
  var needs = List.filled_by(@least.size, at => Span { stages: [at], seconds: @least[at] })
  for at, member in @members {
    if member.movement.kind is not :pedestrian { continue }
    needs += spans_of_greens(
      member.is_in_stage,
      extras[at],
      timing.steps,
      member.movement.travel_seconds(),
    )
  }

  var lengths: List<Int> = seconds.map(each => Int(each))
  lengths[0] -= 1
  for at, most in @most {
    if @holds(at) and lengths.size > 1 { needs.push(span_around(at, most, lengths)) }
  }

  meet_spans(edit lengths, needs)

  var squeezed = List<StageSeconds>()
  for at, least in @least {
    if not least <= lengths[at] <= @most[at] { return none }
    squeezed.push(try StageSeconds.of(lengths[at]))
  }

  squeezed
}

// Returns none if the move would make a stage too short or too long.
fn Search.moved(
  self,
  seconds: [StageSeconds],
  from: Size?,
  to: Size?,
  amount: Int,
) -> List<StageSeconds>? {
  proved require @allows(seconds) and amount > 0
  claim if result is some(found) { @allows(found) }

  var moved = copy seconds
  if from is some(at) {
    if moved[at] - amount < @least[at] { return none }
    moved[at] -= amount
  }

  if to is some(at) {
    if moved[at] + amount > @most[at] { return none }
    moved[at] += amount
  }

  moved
}
