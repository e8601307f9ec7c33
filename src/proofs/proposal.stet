// The terms that the claims about the search use.
part of proposal

spec fn Search.is_walkable(self, seconds: [StageSeconds]) -> Bool {
  @allows(seconds) and every at, member in @members {
    can_walk(
      member.movement,
      member.is_in_stage,
      @marks.extras(@clearances.timing(seconds))[at],
      @clearances.timing(seconds).steps,
    )
  }
}

spec fn Search.fits(self, seconds: [StageSeconds]) -> Bool {
  @is_walkable(seconds) and @clearances.timing(seconds).cycle == @cycle
}

spec fn Search.allows(self, seconds: [StageSeconds]) -> Bool {
  seconds.size == @least.size and every at, least in @least { least <= seconds[at] <= @most[at] }
}

spec fn are_longest(seconds: [StageSeconds]) -> Bool {
  every each in seconds { each == longest_stage }
}

// No move has undone the walking times or the fit that the search started with.
spec fn Search.has_kept(self, start: Cost, seconds: [StageSeconds], best: Cost) -> Bool {
  @allows(seconds)
    and (start.walking_shortfall != 0 or (best.walking_shortfall == 0 and @is_walkable(seconds)))
    and (not start.fits() or (best.fits() and @fits(seconds)))
}
