// Checks the rules in NOTES.md on random pairs of branches, against the model.

import catchup { CatchUp, Conflict, Converter, Outcome, Step }
import random
import ../helpers/branches {
  Branch, for_close_branches, for_random_branches, for_varied_branches, merge,
}
import ../helpers/effects { changes_input, subjects }
import ../helpers/model { Effect, Model }

test "schemas and converters agree with the model, on good steps and bad" (seed: u32) {
  var rng = random.new(seed), state = model.common(), steps = List<Step>()
  for n in 0..20 {
    step = Step { id: "{n}", action: state.random_action(edit rng) }
    if state.run(step) is none {
      expect model.common_schema().after(steps + [step]) fails _
      continue
    }

    steps.push(step)
    expect "{model.common_schema().after(steps)}" == state.description()
    converter = Converter(model.common_schema(), steps)
    expect converter.convert(model.common().record(), model.functions) == state.record()
  }
}

test "both catch-up lists lead to the same schema and the same record" (seed: u32) {
  for_varied_branches(seed, (left, right, outcome) => {
    :merged(plan) = outcome else return
    for (branch, catch_up) in [(left, plan.left), (right, plan.right)] {
      state = branch.caught_up(catch_up).state
      expect state.description() == "{plan.schema}"
      expect state.record() == left.caught_up(plan.left).state.record()
      expect converted(catch_up, branch.state) == state.record().json()
    }
  })
}

fn converted(catch_up: CatchUp, state: Model) -> Text {
  catch_up.converter().convert(state.record(), model.functions).json() catch e { "{e}" }
}

test "each step is accounted for once, and acts on the fields that its author meant" (seed: u32) {
  for_varied_branches(seed, (left, right, outcome) => {
    :merged(plan) = outcome else return
    expect_faithful(left, plan.left, right)
    expect_faithful(right, plan.right, left)
  })
}

fn expect_faithful(own: Branch, catch_up: CatchUp, other: Branch) {
  after = own.caught_up(catch_up)
  ids = after.steps.map(step => step.id) + catch_up.already_done
  expect ids.sorted() == Set.of((own.steps + other.steps).map(step => step.id)).keys().sorted()

  for i, step in other.steps {
    meant = other.effects[i]
    if catch_up.already_done.has(step.id) {
      // A step is only skipped if this branch has one of the same kind.
      expect own.steps.any(each => kind(each) == kind(step))
    } else if not own.has(step.id) {
      actual = after.effects[after.steps.find_where(each => each.id == step.id) else panic("lost")]
      expect subjects(actual).size == subjects(meant).size
      for at, id in subjects(meant) {
        // A field that both branches added has two identities in the model.
        expect subjects(actual)[at] == id
          or (other.has(id)
            and not catch_up.steps.any(each => each.id == id)
            and own.has(subjects(actual)[at]))
      }
    }
  }
}

fn kind(step: Step) -> Text { "{step.action}".first_bytes(3) }

test "branches that keep out of each other's way merge" (seed: u32) {
  for_varied_branches(seed, (left, right, outcome) => {
    if left.steps.any(step => right.has(step.id)) { return }
    if left.effects.any(a => right.effects.any(b => may_hinder(a, b) or may_hinder(b, a))) {
      return
    }

    expect outcome is :merged(_)
  })
}

fn may_hinder(a: Effect, b: Effect) -> Bool {
  changes_input(a, b)
    or a.writes.any(id => b.writes.has(id))
    or a.drops.any(id => subjects(b).has(id))
    or (a.moved is not none and a.moved == b.moved)
    or (a.placed is not none and a.placed == b.placed)
    or (may_move_group(a) and may_move_group(b))
}

// Only two of these could put two groups inside each other.
fn may_move_group(effect: Effect) -> Bool {
  effect.moved is some(id)
    and id is not "A" | "B" | "C" | "D" | "E"
    and effect.placed is some((parent, _))
    and parent != ""
}

test "swapping the branches swaps the answer" (seed: u32) {
  for_varied_branches(seed, expect_swapped)
}

test "it does so when they do much the same, and number their steps alike" (seed: u32) {
  for_close_branches(seed, ("l", "r"), expect_swapped)
  for_close_branches(seed, ("", ""), expect_swapped)
}

fn expect_swapped(left: Branch, right: Branch, outcome: Outcome) {
  swapped = merge(right.steps, left.steps)
  match outcome {
    :merged(plan) =>
      expect swapped == :merged(catchup.Plan { ..plan, left: plan.right, right: plan.left })
    :conflicts(found) => {
      :conflicts(others) = swapped else panic("only one order conflicts")
      expect others.size == found.size
      expect found.all(each => others.has(Conflict { ..each, left: each.right, right: each.left }))
    }
  }
}

test "branches that have caught up have nothing more to run" (seed: u32) {
  for_varied_branches(seed, (left, right, outcome) => {
    :merged(plan) = outcome else return
    again = merge(left.steps + plan.left.steps, right.steps + plan.right.steps)
    expect again is :merged(next) and next.left.steps.is_empty() and next.right.steps.is_empty()
  })
}

// The tests above would pass, and show little, if nearly all of the branches conflicted.
test "the random branches reach each kind of outcome" {
  var seen = Map<Text, Int>()
  for seed in 0..100 {
    for_random_branches(u32(seed), (left, right, outcome) => match outcome {
      :conflicts(found) => seen.increment(found[0].reason.name)
      :merged(plan) => {
        if plan.left.steps.any(step => not right.steps.has(step)) { seen.increment("adjusted") }
        if left.steps.any(step => right.has(step.id)) { seen.increment("shared") }
        if not plan.left.already_done.is_empty() { seen.increment("already done") }
      }
    })
  }

  expect seen.size == catchup.Reason.all.size + 3 and seen["adjusted"] > 50
}
