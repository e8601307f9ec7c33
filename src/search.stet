// Searches for the division of a cycle's green time that costs least. It descends from a start, by
// moving seconds for as long as that lowers the cost, and tries other starts where that can get
// stuck.
part proofs/search

import ./junction { Junction, Stage, StageSeconds, Stages }
import ./marks { Marks, extras_of, untimed }
import ./movement { Movement }
import ./queue
import ./spans { Span, meet_spans, span_around, spans_of_greens }
import ./timing {
  Clearances, Extra, Green, Step, Timing, all_last, lineups, membership, seconds_of,
}

// A proposal doesn't shorten a stage below this.
pub const least_stage = 5

pub const longest_stage: StageSeconds = 3600

// Seconds are moved in large amounts first, and then in smaller ones.
const amounts = [2048, 1024, 512, 256, 128, 64, 32, 16, 8, 4, 2, 1]

pub data Found {
  // It misses the cycle if the search found none that fills it.
  division: Stages,
  // Whether the plan already fills the cycle, and gives every crossing its walking time.
  plan_fits: Bool,
}

// Returns none if every division that it tries leaves a crossing short of its walking time.
pub fn divide(junction: Junction, stages: Stages, cycle: Size) -> Found? {
  claim if result is none {
    any stage in stages { stage.is_held }
  }

  claim if result is some(found) { is_division_of(found.division, stages) }
  claim if result is some(found) { gives_walking_times(junction, found.division) }
  claim if result is some(found) and found.plan_fits {
    gives_walking_times(junction, stages) and fills(junction, stages, cycle)
  }

  claim if Timing(junction, stages) returns now and extras_of(junction, stages, now) returns given {
    if now.cycle == cycle and every at, movement in junction.movements {
      can_walk(movement, membership(stages, movement.id), given[at], now.steps)
    } {
      result is some(found) and found.plan_fits and fills(junction, found.division, cycle)
    }
  }

  search = Search(junction, stages, cycle)
  seconds = search.run()
  if search.cost(seconds).walking_shortfall > 0 { return none }

  division: Stages = List.filled_by(stages.size, at => Stage { ..stages[at], seconds: seconds[at] })

  // The order of the stages is the same, so these are the times that the search saw. The marks are
  // the same too, and so are the seconds that they give.
  prove if Timing(junction, division) returns timing {
    timing == search.clearances.timing(seconds)
  } by {
    prove identical(lineups(division), lineups(stages))
    prove seconds_of(division) == seconds
  }

  prove if Timing(junction, division) returns timing
      and extras_of(junction, division, timing) returns extras {
    extras == search.marks.extras(timing)
  } by {
    prove identical(untimed(division), untimed(stages))
  }

  prove every at, movement in junction.movements {
    membership(division, movement.id) == search.members[at].is_in_stage
  }

  Found { division, plan_fits: search.cost(search.own).fits() }
}

// How bad a division is. An earlier field outweighs all of the later ones.
data Cost {
  walking_shortfall: Int = 0,
  cycle_error: Int = 0,
  // While the cycle is too long, this draws time to the stages that serve the most crossings, so
  // that others can be shortened.
  crossings_red: Int = 0,
  // How much the queues grow in all. Two divisions that fit have one cycle, so it's for a cycle.
  excess: Int = 0,
  waiting_per_hour: F64 = 0,
}

fn Cost.is_below(self, other: Cost) -> Bool {
  mine = (@walking_shortfall, @cycle_error, @crossings_red, @excess)
  theirs = (other.walking_shortfall, other.cycle_error, other.crossings_red, other.excess)
  if mine == theirs { @waiting_per_hour < other.waiting_per_hour } else { mine < theirs }
}

fn Cost.fits(self) -> Bool { @walking_shortfall == 0 and @cycle_error == 0 }

// A movement, and whether it has green in each stage.
data Member { movement: Movement, is_in_stage: List<Bool> }

type Search {
  members: List<Member>,
  clearances: Clearances,
  marks: Marks,
  // The seconds that each stage has in the plan, and the range that the search keeps it in.
  own: List<StageSeconds>,
  least: List<StageSeconds>,
  most: List<StageSeconds>,
  is_held: List<Bool>,
  cycle: Size,
  weighs_queues: Bool = true,
}
  claim @least.size > 0 and @least.size == @clearances.stage_count()
  claim @most.size == @least.size and @own.size == @least.size and @is_held.size == @least.size
  claim every at, least in @least { least <= @own[at] <= @most[at] }
  claim @marks.stage_count == @least.size and @marks.movement_count() == @members.size

fn least_seconds(stage: Stage) -> StageSeconds {
  if stage.is_held { stage.seconds } else { min(stage.seconds, least_stage) }
}

fn most_seconds(stage: Stage) -> StageSeconds {
  if stage.is_held { stage.seconds } else { longest_stage }
}

fn Search.new(junction: Junction, stages: Stages, cycle: Size) -> Search {
  claim if Timing(junction, stages) returns now and extras_of(junction, stages, now) returns given {
    if now.cycle == cycle and every at, movement in junction.movements {
      can_walk(movement, membership(stages, movement.id), given[at], now.steps)
    } {
      result.fits(seconds_of(stages))
    }
  }

  Search {
    members: junction.movements.map(movement => {
      Member { movement, is_in_stage: membership(stages, movement.id) }
    }),
    clearances: Clearances(junction, lineups(stages)),
    marks: Marks(junction, untimed(stages)),
    own: seconds_of(stages),
    least: stages.map(least_seconds),
    most: stages.map(most_seconds),
    is_held: stages.map(stage => stage.is_held),
    cycle,
  }
}

// A mark's seconds can shrink as a stage grows, and then no single move may lead to a better
// division. Marks only add green, so what's found without them is a sound last start.
fn Search.run(self) -> List<StageSeconds> {
  claim @allows(result)
  claim if are_longest(@most) { @is_walkable(result) }
  claim if @fits(@own) { @fits(result) }

  found = @try_starts_until_one_fits()
  if not @marks.has_any() { return found }

  without_marks = Search { ..self, marks: @marks.cleared() }
  @cheaper(found, @descend(without_marks.try_starts_until_one_fits()))
}

// Each start is only tried if none before it led to a division that fits.
fn Search.try_starts_until_one_fits(self) -> List<StageSeconds> {
  claim @allows(result)
  claim if are_longest(@most) { @is_walkable(result) }
  claim if @fits(@own) { @fits(result) }

  var found = @descend(@own)
  if @cost(found).fits() { return found }

  found = @cheaper(found, @from_least_and_most())
  if @cost(found).fits() { return found }

  found = @cheaper(found, @from_shortest_cycle())
  if @cost(found).fits() or not @is_held.has(true) { return found }

  @from_each_stage_stepped(found)
}

// Lengthening one crossing's stage can take as much all-red out of the green of others, and then no
// single move helps. Unless one is held, the longest stages give every crossing its walking time,
// and no move undoes that.
fn Search.from_least_and_most(self) -> List<StageSeconds> {
  claim @allows(result)
  claim if are_longest(@most) { @is_walkable(result) }

  // Moves that only help the queues can lead away from the cycle, so they're left until last.
  fitting = Search { ..self, weighs_queues: false }
  @cheaper(@descend(fitting.descend(@least)), @descend(fitting.descend(@most)))
}

// Before a cycle is refused, it's also approached from the shortest one that a refusal would name.
fn Search.from_shortest_cycle(self) -> List<StageSeconds> {
  claim @allows(result)

  shortest = Search { ..self, cycle: 0 }
  @descend(shortest.cheaper(shortest.descend(@own), shortest.from_least_and_most()))
}

// While a clearance runs through a stage, the cycle doesn't change with that stage, and a move that
// gets past this goes too far. If the stages that would make up for it are held, the search is
// stuck. So this changes each stage in turn by a second at a time, until the cycle is right.
fn Search.from_each_stage_stepped(self, seconds: [StageSeconds]) -> List<StageSeconds> {
  proved require @allows(seconds)
  claim @allows(result)
  claim if @is_walkable(seconds) { @is_walkable(result) }

  is_short = @clearances.timing(seconds).cycle < @cycle
  var best = copy seconds
  for at in 0..seconds.size {
    (from, to): (Size?, Size?) = if is_short { (none, at) } else { (at, none) }
    var tried = copy seconds
    while @moved(tried, from, to, 1) is some(next) {
      tried = next
      if @clearances.timing(tried).cycle != @cycle { continue }
      best = @cheaper(best, @descend(tried))
      break
    }
  }

  best
}

// A tie goes to the first.
fn Search.cheaper(
  self,
  take first: List<StageSeconds>,
  take second: List<StageSeconds>,
) -> List<StageSeconds> {
  proved require @allows(first) and @allows(second)
  claim @allows(result)
  claim if @is_walkable(old first) or @is_walkable(old second) { @is_walkable(result) }
  claim if @fits(old first) { @fits(result) }

  if @cost(second).is_below(@cost(first)) { second } else { first }
}

// Makes every move that lowers the cost, until there's none left.
fn Search.descend(self, take seconds: List<StageSeconds>) -> List<StageSeconds> {
  proved require @allows(seconds)
  claim @allows(result)
  claim if @is_walkable(old seconds) or are_longest(old seconds) { @is_walkable(result) }
  claim if @fits(old seconds) { @fits(result) }

  // A move may also add time to the cycle or take time out of it, and then one end is none.
  var ends: List<Size?> = [none]
  for stage in 0..seconds.size { ends.push(stage) }

  var best = @cost(seconds)
  spec start = best
  loop {
    invariant @has_kept(start, seconds, best)

    before = best
    for amount in amounts {
      for from in ends {
        for to in ends {
          while from != to and @moved(seconds, from, to, amount) is some(candidate) {
            cost = @cost(candidate)
            if not cost.is_below(best) { break }
            (seconds, best) = (candidate, cost)
          }
        }
      }
    }

    if best.is_below(before) { continue }

    // Where crossings overlap, several stages may have to change at once to shorten the cycle.
    while not best.fits() and @squeezed(seconds) is some(candidate) {
      cost = @cost(candidate)
      if not cost.is_below(best) { break }
      (seconds, best) = (candidate, cost)
    }

    if not best.is_below(before) { return seconds }
  }
}

// Takes a second out of the cycle, and shifts the rest to where the walking times need it. That
// counts on the all-red and the marks' seconds staying as they are, so the result's cost decides
// whether it worked.
fn Search.squeezed(self, seconds: [StageSeconds]) -> List<StageSeconds>? {
  proved require @allows(seconds)
  claim if result is some(found) { @allows(found) }

  timing = @clearances.timing(seconds)
  extras = @marks.extras(timing)
  var needs = List.filled_by(@least.size, at => Span { stages: [at], seconds: @least[at] })
  for at, member in @members {
    if member.movement.kind is not :pedestrian { continue }
    needs += spans_of_greens(
      member.is_in_stage,
      extras[at],
      timing.steps,
      member.movement.travel_seconds(),
    )
  }

  var lengths: List<Int> = seconds.map(each => Int(each))
  lengths[0] -= 1
  for at, most in @most {
    if @is_held[at] and lengths.size > 1 { needs.push(span_around(at, most, lengths)) }
  }

  meet_spans(edit lengths, needs)

  var squeezed = List<StageSeconds>()
  for at, least in @least {
    if not least <= lengths[at] <= @most[at] { return none }
    squeezed.push(try StageSeconds.of(lengths[at]))
  }

  squeezed
}

// Returns none if the move would make a stage too short or too long.
fn Search.moved(
  self,
  seconds: [StageSeconds],
  from: Size?,
  to: Size?,
  amount: Int,
) -> List<StageSeconds>? {
  proved require @allows(seconds) and amount > 0
  claim if result is some(found) { @allows(found) }

  var moved = copy seconds
  if from is some(at) {
    if moved[at] - amount < @least[at] { return none }
    moved[at] -= amount
  }

  if to is some(at) {
    if moved[at] + amount > @most[at] { return none }
    moved[at] += amount
  }

  moved
}

fn Search.cost(self, seconds: [StageSeconds]) -> Cost {
  proved require @allows(seconds)
  claim result.walking_shortfall >= 0 and result.cycle_error >= 0
  claim (result.walking_shortfall == 0) == @is_walkable(seconds)
  claim result.fits() == @fits(seconds)
  claim if are_longest(seconds) { result.walking_shortfall == 0 }

  timing = @clearances.timing(seconds)
  extras = @marks.extras(timing)
  var cost = Cost { cycle_error: (timing.cycle - @cycle).abs() }
  for at, member in @members {
    invariant cost.walking_shortfall >= 0 and cost.cycle_error == (timing.cycle - @cycle).abs()
    invariant (cost.walking_shortfall == 0) == every done in 0..at {
      can_walk(@members[done].movement, @members[done].is_in_stage, extras[done], timing.steps)
    }

    movement = member.movement
    greens = timing.greens(member.is_in_stage, extras[at])
    prove queue.is_walkable(movement, greens)
      == can_walk(movement, member.is_in_stage, extras[at], timing.steps)
    cost.walking_shortfall += total_shortfall(movement, greens)
    if timing.cycle > @cycle and movement.kind is :pedestrian {
      cost.crossings_red += greens.sum(green => green.after)
    }

    if not @weighs_queues { continue }
    estimate = queue.estimate(movement, greens, timing.cycle)
    cost.excess += estimate.excess

    // A movement that never has green waits alike in every division, so it's left out.
    if estimate.service is some(service) {
      cost.waiting_per_hour += F64(movement.arrivals_per_hour) * service.wait_seconds
    }
  }

  cost
}

fn total_shortfall(movement: Movement, greens: [Green]) -> Int {
  claim result >= 0 and (result == 0) == queue.is_walkable(movement, greens)

  greens.sum(green => queue.walking_shortfall(movement, green))
}
