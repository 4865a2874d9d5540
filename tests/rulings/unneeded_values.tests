// Checks catch-ups that recompute a value which the converted record doesn't depend on.

import catchup { Action, BadRecord, CatchUp, Ruling, Step }
import json { Tree }
import ../helpers/action_pools { busy_actions, group_actions, set_actions }
import ../helpers/branches { Branch }
import ../helpers/disputes { for_busy_disputes }
import ../helpers/model
import ../helpers/samples { Example, times }
import ../helpers/shorthand { b1_again, ids, span, step, to_ms }

const b1_twice: List<Ruling> = [:recompute("b1", after: "a1"), :recompute("b1", after: "a2")]
const in_ms = `{"end":25000,"length":15000,"start":10000}`

// Ann changes the unit of each time, while Bo adds the length and then does these.
fn after_length(later: [Action]) -> Example {
  Example([to_ms("start"), to_ms("end")], [Action.add("length", :int, span)] + later, times)
}

test "a step that's recomputed twice needs no answer for what it's given in between" {
  expect after_length([]).record(b1_twice).json() == in_ms
}

test "nor does one that's recomputed from its value" {
  branches = after_length([:add("twice", :int, :call("double", ["length"]))])
  rulings = b1_twice + [:recompute("b2", after: "a1"), :recompute("b2", after: "a2")]
  expect branches.record(rulings).json()
    == `{"end":25000,"length":15000,"start":10000,"twice":30000}`
}

test "the last value still needs an answer, and so does a step that isn't recomputed" {
  branches = after_length([])
  halfway = Example { ..branches, ann: branches.ann[..1] }
  expect halfway.swapped().anns_record(b1_twice) fails BadRecord.no_result(
    "b1/redone-for/a1",
    "span",
  )

  scratch = [step("a3", :add("n", :int, :call("span", ["end", "start"]))), step("a4", :drop("n"))]
  longer = Example { ..branches, ann: branches.ann + scratch }
  expect longer.swapped().anns_record(b1_twice) fails BadRecord.no_result("a3", "span")
}

test "so does a step that a list runs just once, even if its value is then dropped" {
  branches = Example([to_ms("start")], [:add("length", :int, span), :drop("length")], times)
  rulings = [b1_again, :prefer("b2", over: "a1")]
  expect branches.swapped().anns_record(rulings).json() == `{"end":25,"start":10000}`
  expect ids(branches.plan(rulings).left.steps) == ["b1", "b2"]
  expect branches.anns_record(rulings) fails BadRecord(bad)
    and "{bad}" == "step b1: span gave no result"
}

fn saved() -> List<Step> {
  [
    Step { id: "b1", action: :add("length", :int, span) },
    Step { id: "a1", action: to_ms("start") },
    Step { id: "b1/redone-for/a1", action: :set("length", :int, span) },
    Step { id: "a2", action: to_ms("end") },
    Step { id: "b1/redone-for/a2", action: :set("length", :int, span) },
  ]
}

test "a saved history that recomputes it twice has nothing more to run" {
  branches = after_length([])
  plan = Example { ann: saved(), bo: branches.ann + branches.bo, sample: times }.plan(b1_twice)
  expect plan.left.steps.is_empty() and plan.right.steps.is_empty()
}

test "an installation that's in between can run the step itself, if it's then recomputed" {
  branches = Example { ann: after_length([]).ann[..1], bo: saved(), sample: times }
  expect branches.anns_record(b1_twice).json() == in_ms
}

fn all_but_broken(name: Str, arguments: [Tree]) -> Tree? {
  if name == "broken" { none } else { model.functions(name, arguments) }
}

// The same action, calling a function that never has an answer.
fn broken(action: Action) -> Action? {
  match action {
    :add(path, type, :call(_, arguments)) => :add(path, type, :call("broken", arguments))
    :set(path, type, :call(_, arguments)) => :set(path, type, :call("broken", arguments))
    else => none
  }
}

// Breaks each call in turn. The model's values spell out their calls, so its record shows whether
// it depends on that one.
fn expect_needed_failures(own: Branch, catch_up: CatchUp) {
  redone = catch_up.steps.map(step => step.id).filter(id => id.contains("/redone-for/"))
  for at, step in catch_up.steps {
    var changed = copy catch_up
    changed.steps[at].action = broken(step.action) else continue
    expected = own.caught_up(changed).state.record().json()
    converted = changed.converter().convert(own.state.record(), all_but_broken).json() catch e {
      "{e}"
    }

    if redone.is_empty() or expected.contains("broken") {
      expect converted == "step {step.id}: broken gave no result"
    } else if redone.any(id => id == step.id or id.starts_with("{step.id}/")) {
      expect converted == expected
    }
  }
}

test "a catch-up only fails on a recomputed value if the converted record depends on it" (
  seed: u32,
) {
  for_busy_disputes(seed, each(set_actions, busy_actions, group_actions), (dispute, given) => {
    :answered(:merged(plan)) = given else return
    expect_needed_failures(dispute.left, plan.left)
    expect_needed_failures(dispute.right, plan.right)
  })
}
