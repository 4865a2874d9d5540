// Checks the README's way of working, in which one main history takes in each branch in turn.

import catchup { Action, Plan, Ruling, Step, rename }
import random
import ../helpers/action_pools { busy_actions, group_actions, rename_actions, set_actions }
import ../helpers/branches { Branch }
import ../helpers/disputes { Dispute, answer }
import ../helpers/samples { Example, Sample, times }
import ../helpers/shorthand { a1_wins, add, b1_again, numbered, set, span, step, text, to_ms }

fn main_history(sample: Sample, branches: [List<Step>], rulings: [Ruling]) -> List<Step> {
  var main = List<Step>()
  for branch in branches {
    main = Example { ann: main, bo: branch, sample }.caught_up(rulings).ann
  }

  main
}

test "installations of three branches agree, even one that caught up before the last came in" {
  sample = Sample([("paid", :text)], `{"paid":"yes"}`)
  ann = [Step { id: "a1", action: add("status", :call("show", ["paid"])) }]
  bo = [Step { id: "b1", action: add("status", text("new")) }]
  cy = [Step { id: "c1", action: set("paid", text("no")) }]
  rulings = [Ruling.keep_both("a1", "b1", name: "stage"), :prefer("c1", over: "a1")]

  var main = Example { ann, bo, sample }.caught_up(rulings).ann
  early = Example { ann: main, bo, sample }.caught_up(rulings).bo
  main = Example { ann: main, bo: cy, sample }.caught_up(rulings).ann
  installations: [[Step]] = [ann, bo, cy, early]
  for own in installations {
    expect Example { ann: own, bo: main, sample }.record(rulings).json()
      == `{"paid":"no","stage":"new"}`
  }
}

test "a step can be recomputed after two branches that were taken in before its own" {
  ann = [step("a1", to_ms("start"))]
  bo = [step("b1", :add("length", :int, span))]
  cy = [step("c1", to_ms("end"))]
  rulings = [b1_again, :recompute("b1", after: "c1")]

  main = main_history(times, [ann, cy, bo], rulings)
  for own in [ann, bo, cy] {
    expect Example { ann: own, bo: main, sample: times }.record(rulings).json()
      == `{"end":25000,"length":15000,"start":10000}`
  }
}

test "catching up takes one more ruling if a field is dropped after a ruling did its rename" {
  sample = Sample([("name", :text), ("fax", :text)], `{"name":"Ada","fax":"1"}`)
  ann = numbered("a", [rename("name", "telefax")])
  bo = numbered("b", [rename("fax", "telefax"), rename("telefax", "fax")])
  main = main_history(sample, [ann, bo, numbered("c", [:drop("fax")])], [a1_wins])
  branches = Example { ann: bo, bo: main, sample }
  expect branches.answer([a1_wins]) == "b2 c1 dropped"

  both = [a1_wins, :prefer("c1", over: "b2")]
  expect branches.record(both).json() == `{"telefax":"Ada"}`
  expect branches.plan(both).right.steps.is_empty()
}

// A drop can still conflict with a reading step whose work a ruling did, since the main history
// leaves that step out. Preferring the drop has to be all that's needed.
fn plan_for(installation: Branch, main: Branch, edit rulings: List<Ruling>) -> Plan {
  if answer(installation.steps, main.steps, rulings) is :answered(:conflicts(found)) {
    for each in found {
      expect each.reason is :dropped
        and each.right.action is :drop(_)
        and not main.has(each.left.id)
      rulings.push(:prefer(each.right.id, over: each.left.id))
    }
  }

  :answered(:merged(plan)) =
    answer(installation.steps, main.steps, rulings) else panic("an installation can't catch up")
  plan
}

// Each turn, the main history takes in a new branch, unless its conflicts can't be settled. A
// branch starts from the common schema or from an installation. Returns how many rulings were made.
fn take_in_branches(seed: u32, actions: [Action]) -> Int {
  var rng = random.new(seed), rulings = List<Ruling>()
  var main = Branch.of([]), installations = List.filled(1, Branch.of([]))
  for turn in 0..6 {
    var branch = installations[if rng.below(3) == 0 { rng.below(installations.size) } else { 0 }]
    for at in 0..5 {
      branch.try_step(Step { id: "{turn}-{at}", action: actions[rng.below(actions.size)] })
    }

    var dispute = Dispute { left: main, right: branch, rulings }
    dispute.argue(edit rng, (_, _) => {})
    :answered(:merged(taken)) = dispute.answer() else continue
    main = main.caught_up(taken.left)
    rulings = dispute.rulings
    installations.push(branch)
    for edit installation in installations {
      plan = plan_for(installation, main, edit rulings)
      caught_up = installation.caught_up(plan.left)
      expect caught_up.agrees_with(main) and plan.right.steps.is_empty()
      if rng.below(3) == 0 { installation = caught_up }
    }
  }

  rulings.size
}

test "installations that only catch up with the main history agree with it, whenever they do so" (
  seed: u32,
) {
  _ = take_in_branches(seed, each(busy_actions, group_actions, rename_actions, set_actions))
}

test "the main history does take in branches by rulings" {
  var count = 0
  for seed in 0..20 { count += take_in_branches(u32(seed), busy_actions) }
  expect count > 40
}
