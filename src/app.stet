// The state of the interface: the junction, its history, and where the designer is in it.
import ./junction { Junction, Plan, Refusal, Stage, Stages }
import ./prompt { Prompt, Question }
import ./sheet { stepped }
import ./timing { Timing }

pub table Screen | title: Str {
  movements      | "Movements"
  conflicts      | "Conflicts"
  stages         | "Stages"
  lights         | "Lights"
  plans          | "Plans"
}

// Each screen has its own column, and they share the movement and the plan.
pub data Selection {
  screen: Screen = :movements,
  movement: Size = 0,
  field: Size = 0,
  other: Size = 0,
  plan: Size = 0,
  stage: Size = 0,
  second: Size = 0,
}

// `replace_file` asks about the selected plan's file for the simulator.
pub type Dialog = prompt(Prompt) | offer(Stages) | replace_file

// A message that stays until the next key.
pub type Notice = done(Text) | refused(Text)

data Version { junction: Junction, selection: Selection }

pub type App {
  pub readonly junction: Junction,
  pub selection: Selection = Selection {},
  pub dialog: Dialog? = none,
  pub notice: Notice? = none,
  // Why the latest changes aren't in the file yet.
  pub save_failure: Text? = none,
  undos: List<Frozen<Version>> = [],
  redos: List<Frozen<Version>> = [],
}

pub fn App.new(take junction: Junction) -> App { App { junction } }

pub fn App.plan(self) -> read Plan { @junction.plans[@selection.plan] }
pub fn App.stage(self) -> read Stage { @junction.plans[@selection.plan].stages[@selection.stage] }
pub fn App.timing(self) -> Timing { Timing(@junction, @plan().stages) }

// Whether anything has been edited in this run, even if that was undone.
pub fn App.is_edited(self) -> Bool { not @undos.is_empty() or not @redos.is_empty() }

// Every edit goes through here, so that it can be undone, and changes nothing if it fails.
pub fn App.change<E>(edit self, apply: fn(edit Junction, edit Selection) fails E) fails E {
  claim if fails { @junction == old @junction }
  claim if @junction != old @junction or (old self).is_edited() { @is_edited() }

  var junction = copy @junction, selection = @selection
  apply(edit junction, edit selection)
  if junction != @junction {
    @undos.push(@version())
    @redos.clear()
  }

  @restore(Version { junction, selection })
}

// Like `change`, but shows a refusal as a notice.
pub fn App.attempt(edit self, apply: fn(edit Junction, edit Selection) fails Refusal) {
  @change(apply) catch refusal { @notice = :refused(explain(refusal)) }
}

pub fn App.undo(edit self) {
  version = @undos.pop() else return @refuse("There's nothing to undo.")
  @redos.push(Frozen.of(Version { junction: @junction, selection: version.selection }))
  @restore(version.value)
}

pub fn App.redo(edit self) {
  version = @redos.pop() else return @refuse("There's nothing to redo.")
  @undos.push(Frozen.of(Version { junction: @junction, selection: version.selection }))
  @restore(version.value)
}

fn App.version(self) -> Frozen<Version> {
  Frozen.of(Version { junction: @junction, selection: @selection })
}

fn App.restore(edit self, take version: Version) {
  Version { junction, selection } = take version
  (@junction, @selection) = (junction, selection)
  @mend_selection()
}

pub fn App.choose_plan(edit self, plan: Size) {
  @selection.plan = plan
  @mend_selection()
}

// What was selected may be gone, so this selects the nearest that's left.
fn App.mend_selection(edit self) {
  @selection.plan = stepped(@selection.plan, 0, @junction.plans.size)
  @selection.movement = stepped(@selection.movement, 0, @junction.movements.size)
  @selection.other = stepped(@selection.other, 0, @junction.movements.size)
  @selection.stage = stepped(@selection.stage, 0, @plan().stages.size)
  @selection.second = stepped(@selection.second, 0, @timing().cycle)
}

pub fn App.refuse(edit self, message: Str) { @notice = :refused(message) }

pub fn App.ask(edit self, question: Question, typed: Str = "") {
  @dialog = :prompt(Prompt { question, typed })
}

pub fn explain(refusal: Refusal) -> Text {
  match refusal {
    :name_is_taken(name) => "The name {name} is taken."
    :crosses_itself => "A movement doesn't cross itself."
    :green_together(plan, stage) =>
      "Both have green in stage {stage + 1} of {plan}. Take one out of that stage first."
    :crosses_green(other) => "It crosses {other}, which has green in this stage."
    :no_green_to_mark => "Only a green can be marked, and it has none in this stage."
    :last_stage => "A plan needs at least one stage."
    :last_plan => "A junction needs at least one plan."
  }
}
