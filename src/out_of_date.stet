// Which plans' files don't contain what `s` would write now.
import ./junction { Junction, Plan }
import ./outline { Outline }
import ./plan_folder { PlanFolder, why_unsavable }

pub const lead = "Out of date for the simulator:"

// `other` is a file that can't be read, or that no plan could have written.
type Contents = no_file | lights(Frozen<Outline>) | other

pub type OutOfDate {
  // The junction that `names` is about.
  junction: Frozen<Junction>,
  // What each file contained when it was last read, by its plan's name.
  files: Map<Text, Contents> = Map(),
  // In the plans' order.
  pub readonly names: List<Text> = [],
}

pub fn OutOfDate.new(folder: PlanFolder, junction: Junction) -> OutOfDate {
  var found = OutOfDate { junction: Frozen.of(junction) }
  found.judge(folder, found.junction)
  found
}

// It reads a file only for a name that no plan has had yet.
pub fn OutOfDate.follow(edit self, folder: PlanFolder, junction: Junction) {
  if junction != @junction.value { @judge(folder, Frozen.of(junction)) }
}

// Reads a plan's file again.
pub fn OutOfDate.look_again(edit self, folder: PlanFolder, plan_name: Str) {
  @files.retain((name, _) => not folder.may_share_file(plan_name, name))
  @judge(folder, @junction)
}

fn OutOfDate.judge(edit self, folder: PlanFolder, take junction: Frozen<Junction>) {
  has_same_movements =
    junction.movements == @junction.movements and junction.conflicts == @junction.conflicts
  var names = List<Text>()
  for plan in junction.plans {
    // Most keys change one plan, so the others keep their answers.
    is_named = if has_same_movements and @junction.plans.has(plan) and @files.has(plan.name) {
      @names.has(plan.name)
    } else {
      contents = @files.get_or_insert_by(plan.name, () => look(folder, plan.name))
      is_out_of_date(junction.value, plan, contents)
    }

    if is_named { names.push(plan.name) }
  }

  (@junction, @names) = (junction, names)
}

fn look(folder: PlanFolder, plan_name: Str) -> Contents {
  found = folder.read(plan_name) catch _ { return :other }
  bytes = found else return :no_file
  if Outline.of_file(bytes) is some(outline) { :lights(Frozen.of(outline)) } else { :other }
}

fn is_out_of_date(junction: Junction, plan: Plan, contents: Contents) -> Bool {
  match contents {
    :no_file => false
    :lights(outline) =>
      why_unsavable(junction) is not none or outline.value != Outline.of_plan(junction, plan.stages)
    :other => true
  }
}
