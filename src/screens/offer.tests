import ../driver { Outcome, after_keys }
import ../schedule { Schedule }
import ../sketches { Sketch }
import /test/keys { down, end_key, escape, right }
import /test/samples { crossroads, equal_roads, holding, roads_in_stages }

test "a proposal is shown beside the plan, and changes nothing until it's taken" {
  shown = after_keys(crossroads(), "3p")
  expect shown.shows("Cycle 92 s 92 s") and shown.shows("Stage 1 20 s 30 s (+10)")
  expect shown.shows("South ahead 147% 888 s grows 368/h 98%")
  expect shown.app.junction == crossroads()
  expect after_keys(crossroads(), "3p{escape}").app.junction == crossroads()
}

test "a movement with two warnings shows both in full" {
  // The East crossing gets 3 s for 3000 an hour.
  shown = after_keys(crossroads(), "1{down.repeat(6)}{right.repeat(3)}\r3000\r3\r3\rp").in_dialog()
  expect shown.shows("2712/h") and shown.shows("too short")
}

test "a proposal that's taller than the screen still says how to take it or leave it" {
  shown = after_keys(roads_in_stages(16, 4), "3p").in_dialog()
  expect shown.shows("Cycle 117 s 117 s")
  expect shown.shows("escape leave it enter use it a add it as a new plan")
}

test "taking it keeps the cycle, and can be undone" {
  taken = after_keys(crossroads(), "3p\r")
  expect taken.shows("Green 30 9 21 = 60 s") and taken.shows("= 92 s")
  expect taken.app.junction.plans[1] == crossroads().plans[1]
  expect after_keys(crossroads(), "3p\ru").app.junction == crossroads()
  expect after_keys(crossroads(), "3p\rp").shows("No better division of these 92 s")
}

test "the stages are fitted to a cycle that's typed" {
  // The crossroads has more traffic than 92 s can take, however that's divided.
  longer = after_keys(crossroads(), "3c110\r\r")
  expect longer.shows("= 110 s") and not longer.shows("grows")
  expect after_keys(crossroads(), "3c60\r").shows("is 61 s.")
  expect after_keys(crossroads(), "3c9999999999\r").shows("is 10832 s.")
  expect after_keys(crossroads(), "3c{each("-1", "1.5", "soon")}\r").shows("That isn't a whole")
}

test "a cycle that has no room for a crossing gets no proposal" {
  expect after_keys(crossroads(), "3\r1\r{end_key}\r1\rp")
    .shows("No division was found for that cycle")
}

test "a refusal names the limits on a stage, since a division by hand may fit" {
  by_hand = after_keys(crossroads(), "3\r9\r{right}\r4\r{right}\r15\r")
  expect by_hand.shows("Plan Even, 60 s") and not by_hand.shows("too short")
  expect after_keys(crossroads(), "3c60\r").in_dialog().shows("less than 5 s")
  expect after_keys(crossroads(), "3c20000\r").in_dialog().shows("3600 s")
}

test "the plan that's open gets exactly the proposal, or else a new plan does" (sketch: Sketch) {
  var junction = sketch.junction()
  junction.copy_plan(0, "Second")
  junction.insert_stage(1, 0)
  (first, second) = (junction.plans[0], junction.plans[1])
  cycle = Timing(junction, second.stages).cycle
  stages = propose(junction, second.stages, cycle) catch _ { second.stages }
  if stages == second.stages {
    expect after_keys(junction, "3]p").app.dialog is none
    return
  }

  expect after_keys(junction, "3]p\r").app.junction.plans == [first, Plan { ..second, stages }]
  expect after_keys(junction, "3]paNew\r").app.junction.plans
    == [first, second, Plan { name: "New", stages }]
}

test "nothing else can be changed while a proposal is on offer" {
  // The + leaves something to undo, and the second + something to redo.
  offered = after_keys(crossroads(), "3++up").app
  key = each(
    "u",
    "r",
    "[",
    "]",
    "+",
    "-",
    " ",
    "d",
    "<",
    ">",
    "c",
    "p",
    "o",
    "e",
    "O",
    "E",
    "h",
    "1",
    "\t",
    down,
    right,
  )
  after = after_keys(crossroads(), "3++up{key}").app
  expect offered.dialog is some(:offer(_)) and after.dialog == offered.dialog
  expect after.junction == offered.junction and after.selection == offered.selection

  naming = after_keys(crossroads(), "3++upa{key}").app
  expect naming.junction == offered.junction and naming.selection == offered.selection
}

test "a proposal counts on the marks, and keeps them" {
  keys = each("\r", "aNew\r")
  taken = after_keys(crossroads(), "3Oc80\r{keys}")
  expect taken.shows("Plan {if keys == "\r" { "Even" } else { "New" }}, 80 s")
    and not taken.shows("grows")
  for stage in taken.app.plan().stages {
    expect stage.runs_on == stage.green and stage.starts_early.is_empty()
  }
}

test "a crossing that starts early lets a shorter cycle be proposed" {
  expect after_keys(crossroads(), "3c57\r").shows("is 61 s.")

  app = after_keys(crossroads(), "3{down.repeat(6)}ec57\r\r").app
  expect app.plan().stages.map(stage => stage.seconds) == [5, 5, 15]
  for second, light in Schedule(app.junction, app.plan().stages).signals[6].lights {
    expect (light is :green) == (second is 0..=4 | 48..=56)
  }
}

test "a refusal says which stages are held" {
  (held, sentence): (List<Int>, Str) = each(
    ([], "A proposal keeps"),
    ([2], "Stage 2 is held."),
    ([1, 3], "Stages 1 and 3 are held."),
    ([1, 2, 3], "Stages 1, 2 and 3 are held."),
  )
  refused = after_keys(holding(crossroads(), held), "3c50\r").in_dialog()
  expect refused.shows("No division was found for that cycle. {sentence}")
}

test "a refusal names no cycle if a held crossing is too short for any" {
  refused = after_keys(holding(crossroads(), [3]), "3{right.repeat(2)}\r14\r{each("p", "c200\r")}")
  said = if refused.app.dialog is none { refused } else { refused.in_dialog() }
  expect said.shows("Stage 3 is held.") and not said.shows("nearest")
  expect said.shows("No cycle was found that gives every crossing its walking time.")
  expect refused.app.plan().stages.map(stage => stage.seconds) == [20, 20, 14]
}

fn Outcome.seconds(self) -> List<Int> { @app.plan().stages.map(stage => stage.seconds) }

test "a proposal goes round a held stage, until that's let go" {
  held = "3{right}h"
  expect after_keys(crossroads(), held).shows("Green 20 [20] 20 =")
  expect after_keys(crossroads(), "{held}p")
    .in_dialog()
    .shows("Stage 1 20 s 25 s (+5) Stage 2 20 s 20 s (held) Stage 3 20 s 15 s (-5)")
  expect after_keys(crossroads(), "{held}p{escape}").app.junction == holding(crossroads(), [2])

  let_go = "{held}p{escape}h"
  expect after_keys(crossroads(), let_go).shows("Green 20 20 20 =")
  offered = after_keys(crossroads(), "{let_go}p").in_dialog()
  expect offered.shows("Stage 1 20 s 30 s (+10) Stage 2 20 s 9 s (-11) Stage 3 20 s 21 s (+1)")
  expect not offered.shows("held")
}

test "a stage is held at its new length, also in a proposal that's kept as a new plan" {
  shortened = "3{right}h\r14\r"
  expect after_keys(crossroads(), shortened).shows("Green 20 [14] 20 =")

  kept = after_keys(crossroads(), "{shortened}c110\raNew\r")
  first = kept.seconds()[0]
  expect 36 <= first <= 38 and kept.seconds() == [first, 14, 64 - first]
  expect kept.shows("Plan New, 110 s") and not kept.shows("grows")
  expect kept.app.junction.plans[each(0, 2)].stages.map(stage => stage.is_held)
    == [false, true, false]
}

test "with two stages held, the third gets the rest, if that's enough" {
  held = "3h{right.repeat(2)}h"
  refused = after_keys(crossroads(), "{held}c76\r")
  expect refused.in_dialog().shows("Stages 1 and 3 are held.")
  expect refused.in_dialog().shows("The nearest cycle that was found is 77 s.")
  expect refused.app.junction == holding(crossroads(), [1, 3])

  expect after_keys(crossroads(), "{held}c77\r\r").shows("Green [20] 5 [20] =")
  expect after_keys(crossroads(), "{held}c80\r\r").shows("Green [20] 8 [20] =")
}

test "with every stage held, only the plan's own cycle can be had" {
  held = "3h{right}h{right}h"
  expect after_keys(crossroads(), "{held}{each("p", "c92\r")}").shows("No better division")
  expect after_keys(crossroads(), "{held}c100\r")
    .in_dialog()
    .shows("The nearest cycle that was found is 92 s.")
}

test "a stage that's held at less than 5 s stays so, though a queue grows" {
  taken = after_keys(crossroads(), "3{right}\r3\rhc90\r\r{down.repeat(2)}")
  expect taken.seconds()[1] == 3 and taken.seconds()[0] + taken.seconds()[2] == 55
  expect taken.shows("North turn grows by 120 an hour.") and taken.screen.count("/h") == 1
}

test "a held stage's marks still give their seconds" {
  taken = after_keys(crossroads(), "3O{right}\r10\rhc80\r\r")
  expect taken.seconds() == [22, 10, 16] or taken.seconds() == [23, 10, 15]
  expect not taken.shows("grows") and taken.shows("North ahead green+0 green+3 ·")
}

test "two equal roads that are overloaded get equal stages" {
  expect after_keys(equal_roads(1000, [33, 33]), "3p").shows("No better division of these 76 s")
  expect after_keys(equal_roads(1000, each([25, 41], [20, 46])), "3p\r").seconds() == [33, 33]
}

test "where the queues grow equally, the shorter wait wins, though the figures add up to more" {
  taken = after_keys(crossroads(), "3c81\r\r")
  expect taken.seconds() == [26, 7, 16]
  expect taken.shows("grows 25/h East ahead") and taken.shows("grows 65/h West ahead")
  expect after_keys(taken.app.junction, "5").shows("Average wait 108 s")
  expect after_keys(crossroads(), "3c110\r\r").seconds() == [38, 12, 28]
}

test "equal roads aren't offered a swap of their seconds" {
  tied = equal_roads(300, each([8, 8, 9], [8, 9, 8], [9, 8, 8]))
  expect after_keys(tied, "3p").shows("No better division of these 40 s")
  expect after_keys(equal_roads(300, [7, 8, 10]), "3p\r").seconds().sorted() == [8, 8, 9]
}
