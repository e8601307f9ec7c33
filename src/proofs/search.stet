// The terms that the claims about the search use.
part of search

pub spec fn can_walk(
  movement: Movement,
  is_in_stage: [Bool],
  extras: [Extra],
  steps: [Step],
) -> Bool {
  movement.kind is not :pedestrian
    or all_last(steps, is_in_stage, extras, movement.travel_seconds())
}

pub spec fn gives_walking_times(junction: Junction, stages: Stages) -> Bool {
  if Timing(junction, stages) returns timing
      and extras_of(junction, stages, timing) returns extras {
    every at, movement in junction.movements {
      can_walk(movement, membership(stages, movement.id), extras[at], timing.steps)
    }
  }
}

pub spec fn fills(junction: Junction, stages: Stages, cycle: Int) -> Bool {
  if Timing(junction, stages) returns timing { timing.cycle == cycle }
}

// Only the seconds of stages that aren't held differ, and none is shortened to less than the least.
pub spec fn is_division_of(division: [Stage], stages: [Stage]) -> Bool {
  division.size == stages.size and every at, stage in stages {
    division[at] == Stage { ..stage, seconds: division[at].seconds }
      and division[at].seconds >= min(stage.seconds, least_stage)
      and (not stage.is_held or division[at].seconds == stage.seconds)
  }
}

spec fn Search.is_walkable(self, seconds: [StageSeconds]) -> Bool {
  @allows(seconds) and every at, member in @members {
    can_walk(
      member.movement,
      member.is_in_stage,
      @marks.extras(@clearances.timing(seconds))[at],
      @clearances.timing(seconds).steps,
    )
  }
}

spec fn Search.fits(self, seconds: [StageSeconds]) -> Bool {
  @is_walkable(seconds) and @clearances.timing(seconds).cycle == @cycle
}

spec fn Search.allows(self, seconds: [StageSeconds]) -> Bool {
  seconds.size == @least.size and every at, least in @least { least <= seconds[at] <= @most[at] }
}

spec fn are_longest(seconds: [StageSeconds]) -> Bool {
  every each in seconds { each == longest_stage }
}

// No move has undone the walking times or the fit that the search started with.
spec fn Search.has_kept(self, start: Cost, seconds: [StageSeconds], best: Cost) -> Bool {
  @allows(seconds)
    and (start.walking_shortfall != 0 or (best.walking_shortfall == 0 and @is_walkable(seconds)))
    and (not start.fits() or (best.fits() and @fits(seconds)))
}
