// All that the designer enters: the movements, which of them cross, and the signal plans.
import json { Json }
import unicode
import ./movement { Id, Kind, Movement, Name }

// The spec gives no range. An hour is far longer than any real stage.
pub type StageSeconds = Int where 1 <= it <= 3600

// A part of the cycle in which these movements have green. Its seconds don't include the clearance.
pub data Stage is Json {
  seconds: StageSeconds,
  green: List<Id>,
  runs_on: List<Id> = [],
  starts_early: List<Id> = [],
  // A proposal leaves a held stage's seconds as they are.
  is_held: Bool = false,
}

// A mark lets a green use the change after its stage, or the one before.
pub type Mark = run_on | start_early

// The movements whose green has this mark.
pub fn Stage.marked(self, mark: Mark) -> edit List<Id> {
  match mark {
    :run_on => @runs_on
    :start_early => @starts_early
  }
}

// Takes away a movement's green, and its marks with it.
fn Stage.without(self, id: Id) -> Stage {
  Stage {
    ..self,
    green: @green.filter(other => other != id),
    runs_on: @runs_on.filter(other => other != id),
    starts_early: @starts_early.filter(other => other != id),
  }
}

pub type Stages = List<Stage> where it.size > 0, "a plan needs a stage"

// A plan's name goes into the name of its file.
pub type PlanName = Name where not it.contains("/"), "can't have a / in it"

pub data Plan is Json { name: PlanName, stages: Stages }

pub type Junction {
  pub readonly movements: List<Movement>,
  // The pairs of movements that cross, in either order.
  pub readonly conflicts: List<(Id, Id)>,
  pub readonly plans: List<Plan>,
}
  claim @plans.size > 0, "a junction needs a plan"
  // allow(slow-guard): a junction is typed in by hand, so it stays small.
  claim every i, later in @movements {
    every j in 0..i { @movements[j].id != later.id }
  },
    "two movements have the same id"
  // allow(slow-guard): as above.
  claim every pair in @conflicts {
    pair.0 != pair.1 and has_id(@movements, pair.0) and has_id(@movements, pair.1)
  },
    "a conflict needs the ids of two different movements"
  // allow(slow-guard): as above.
  claim every plan in @plans {
    every stage in plan.stages {
      every id in stage.green { has_id(@movements, id) }
    }
  },
    "a stage gives green to an id that no movement has"
  // allow(slow-guard): as above.
  claim every plan in @plans {
    every stage in plan.stages {
      every pair in @conflicts { not (stage.green.has(pair.0) and stage.green.has(pair.1)) }
    }
  },
    "two movements that cross have green in the same stage"

pub Junction is Json { is_saved = true }

pub type Refusal =
  | name_is_taken(Text)
  | crosses_itself
  | green_together(plan: Text, stage: Size)
  | crosses_green(other: Text)
  | no_green_to_mark
  | last_stage
  | last_plan

const new_stage = Stage { seconds: 20, green: [] }

fn has_id(movements: [Movement], id: Id) -> Bool { movements.any(each => each.id == id) }

pub fn Junction.new() -> Junction {
  Junction { movements: [], conflicts: [], plans: [Plan { name: "Main", stages: [new_stage] }] }
}

pub fn Junction.crosses(self, a: Id, b: Id) -> Bool {
  claim result == any pair in @conflicts {
    (pair.0 == a and pair.1 == b) or (pair.0 == b and pair.1 == a)
  }

  @conflicts.has((a, b)) or @conflicts.has((b, a))
}

// No stage has two movements that cross. That's so in each of the junction's own plans.
pub spec fn Junction.keeps_apart(self, stages: [Stage]) -> Bool {
  every stage in stages {
    every pair in @conflicts { not (stage.green.has(pair.0) and stage.green.has(pair.1)) }
  }
}

pub fn Junction.movement(self, id: Id) -> read Movement {
  claim every each in @movements { (each.id == id) == (each == result) }

  @movements.first_where(each => each.id == id) else panic("an id belongs to a movement")
}

fn is_same_name(a: Str, b: Str) -> Bool { unicode.name_key(a) == unicode.name_key(b) }

// The edits never repeat a name, but a file that was written by hand may.
pub fn Junction.repeated_name(self) -> Text? {
  for names in [
    @movements.map(each => copy each.name[..]),
    @plans.map(each => copy each.name[..]),
  ] {
    var seen = Set<Text>()
    for name in names {
      if not seen.add(unicode.name_key(name)) { return name }
    }
  }

  none
}

// The edits never leave a mark without its green, but a file that was written by hand may.
pub fn Junction.marks_only_greens(self) -> Bool {
  @plans.all(plan => { plan.stages.all(stage => stage.marks_only_greens()) })
}

fn Stage.marks_only_greens(self) -> Bool {
  @runs_on.all(id => @green.has(id)) and @starts_early.all(id => @green.has(id))
}

pub fn Junction.add_movement(edit self, name: Name, kind: Kind) {
  if @movements.any(other => is_same_name(other.name, name)) { fail Refusal.name_is_taken(name) }

  var id = 1
  while has_id(@movements, id) { id += 1 }
  @movements.push(Movement(id, name, kind))
}

// Changes a movement's name or measurements.
pub fn Junction.replace_movement(edit self, at: Size, take changed: Movement) {
  require at < @movements.size and @movements[at].id == changed.id

  if @movements.any(other => other.id != changed.id and is_same_name(other.name, changed.name)) {
    fail Refusal.name_is_taken(changed.name)
  }

  @movements[at] = changed
}

// It has the other plan's stages, with their seconds and holds, and every green and mark but this
// movement's.
spec fn Plan.has_all_but(self, other: Plan, id: Id) -> Bool {
  @stages.size == other.stages.size and every i, stage in other.stages {
    @stages[i].seconds == stage.seconds
      and @stages[i].is_held == stage.is_held
      and every had in stage.green { had == id or @stages[i].green.has(had) }
      and @stages[i].runs_on == stage.runs_on.filter(had => had != id)
      and @stages[i].starts_early == stage.starts_early.filter(had => had != id)
  }
}

fn Plan.without(self, id: Id) -> Plan {
  claim result.stages.size == @stages.size
  claim every i, stage in result.stages {
    every kept in stage.green { kept != id and @stages[i].green.has(kept) }
  }

  claim result.has_all_but(self, id)

  Plan { name: @name, stages: @stages.map(stage => stage.without(id)) }
}

pub fn Junction.remove_movement(edit self, at: Size) {
  // The other movements keep their conflicts, their greens and their marks.
  spec removed = (old @movements)[at].id
  claim every a: Id {
    every b: Id {
      if a != removed and b != removed { @crosses(a, b) == (old self).crosses(a, b) }
    }
  }

  claim @plans.size == old @plans.size
  claim every i, plan in @plans { plan.has_all_but((old @plans)[i], removed) }
  claim if (old self).marks_only_greens() { @marks_only_greens() }

  id = @movements[at].id
  @plans = @plans.map(plan => plan.without(id))
  @conflicts.retain(pair => pair.0 != id and pair.1 != id)
  _ = @movements.remove(at)
}

// Says that two movements cross, or that they don't.
pub fn Junction.toggle_conflict(edit self, a: Id, b: Id) {
  require has_id(@movements, a) and has_id(@movements, b)
  claim if succeeds { @crosses(a, b) != (old self).crosses(a, b) } else { self == old self }

  // Every other pair crosses just as it did.
  claim every c: Id {
    every d: Id {
      if (c, d) != (a, b) and (c, d) != (b, a) { @crosses(c, d) == (old self).crosses(c, d) }
    }
  }

  if a == b { fail Refusal.crosses_itself }
  if @crosses(a, b) {
    return @conflicts.retain(pair => pair != (a, b) and pair != (b, a))
  }

  for plan in @plans {
    if plan.stages.find_where(stage => stage.green.has(a) and stage.green.has(b)) is some(at) {
      fail Refusal.green_together(plan: plan.name, stage: at)
    }
  }

  @conflicts.push((a, b))
}

// Gives a movement green in a stage, or takes it away.
pub fn Junction.toggle_green(edit self, plan: Size, stage: Size, id: Id) {
  require has_id(@movements, id)
  claim if (old self).marks_only_greens() { @marks_only_greens() }

  edit chosen = @plans[plan].stages[stage]
  if chosen.green.has(id) {
    chosen = chosen.without(id)
    return
  }

  for pair in @conflicts {
    if pair.0 != id and pair.1 != id { continue }
    other = if pair.0 == id { pair.1 } else { pair.0 }
    if chosen.green.has(other) { fail Refusal.crosses_green(other: @movement(other).name) }
  }

  chosen.green.push(id)
}

// Gives a movement's green in a stage this mark, or takes the mark away.
pub fn Junction.toggle_mark(edit self, plan: Size, stage: Size, id: Id, mark: Mark) {
  claim if (old self).marks_only_greens() { @marks_only_greens() }

  if not @plans[plan].stages[stage].green.has(id) { fail Refusal.no_green_to_mark }

  edit marked = @plans[plan].stages[stage].marked(mark)
  if marked.has(id) { marked.retain(other => other != id) } else { marked.push(id) }
}

// Gives every green of a plan this mark, or takes it from all if all have it.
pub fn Junction.toggle_all_marks(edit self, plan: Size, mark: Mark) {
  claim if (old self).marks_only_greens() { @marks_only_greens() }

  edit stages = @plans[plan].stages
  all_have_it = stages.all(stage => stage.green.all(id => stage.marked(mark).has(id)))
  for edit stage in stages {
    stage.marked(mark) = if all_have_it { [] } else { stage.green }
  }
}

pub fn Junction.set_seconds(edit self, plan: Size, stage: Size, seconds: StageSeconds) {
  @plans[plan].stages[stage].seconds = seconds
}

// Holds a stage, or lets it go.
pub fn Junction.toggle_hold(edit self, plan: Size, stage: Size) {
  // The simulator gets the same lights, since a hold is all that changes.
  claim @has_same_movements(old self) and @plans.size == old @plans.size
  claim every at, each in @plans {
    each.name == (old @plans)[at].name
      and differ_only_in_holds(each.stages, (old @plans)[at].stages)
  }

  edit chosen = @plans[plan].stages[stage]
  chosen.is_held = not chosen.is_held
}

// Gives a plan the seconds of these stages, which have to be its own in all else.
pub fn Junction.retime(edit self, plan: Size, stages: Stages) {
  require plan < @plans.size and differ_only_in_seconds(@plans[plan].stages, stages)
  claim @plans == (old @plans).with_item_at(plan, Plan { name: (old @plans)[plan].name, stages })
  claim @has_same_movements(old self)

  @plans[plan].stages = stages
}

pub fn differ_only_in_seconds(a: [Stage], b: [Stage]) -> Bool {
  a.size == b.size and every at, stage in a {
    stage.green == b[at].green
      and stage.runs_on == b[at].runs_on
      and stage.starts_early == b[at].starts_early
      and stage.is_held == b[at].is_held
  }
}

pub spec fn differ_only_in_holds(a: [Stage], b: [Stage]) -> Bool {
  a.size == b.size and every at, stage in a { stage == Stage { ..b[at], is_held: stage.is_held } }
}

pub spec fn Junction.has_same_movements(self, other: Junction) -> Bool {
  @movements == other.movements and @conflicts == other.conflicts
}

// Inserts a stage in which nothing has green yet.
pub fn Junction.insert_stage(edit self, plan: Size, at: Size) {
  @plans[plan].stages.insert(at, new_stage)
}

pub fn Junction.remove_stage(edit self, plan: Size, at: Size) {
  if @plans[plan].stages.size == 1 { fail Refusal.last_stage }
  _ = @plans[plan].stages.remove(at)
}

pub fn Junction.swap_stages(edit self, plan: Size, a: Size, b: Size) {
  @plans[plan].stages.swap(a, b)
}

// Adds a copy of a plan after the last one.
pub fn Junction.copy_plan(edit self, plan: Size, name: PlanName) {
  if @plans.any(other => is_same_name(other.name, name)) { fail Refusal.name_is_taken(name) }
  @plans.push(Plan { name, stages: @plans[plan].stages })
}

pub fn Junction.rename_plan(edit self, plan: Size, name: PlanName) {
  for at, other in @plans {
    if at != plan and is_same_name(other.name, name) { fail Refusal.name_is_taken(name) }
  }

  @plans[plan].name = name
}

pub fn Junction.remove_plan(edit self, plan: Size) {
  if @plans.size == 1 { fail Refusal.last_plan }
  _ = @plans.remove(plan)
}
