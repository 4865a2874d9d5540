// Checks the rules in NOTES.md on random branches and rulings, against the model.

import catchup { CatchUp, Conflict, Plan, Ruling, Step }
import random
import ../helpers/action_pools { group_actions, rename_actions }
import ../helpers/branches { Branch, for_close_branches, for_random_branches }
import ../helpers/disputes { Dispute, answer, for_busy_disputes, for_disputes }
import ../helpers/effects { loses }
import ../helpers/model { Model }
import ../helpers/shorthand { ids }

test "whatever the rulings, both routes agree, and account for each id once" (seed: u32) {
  for_disputes(seed, (dispute, given) => {
    :answered(:merged(plan)) = given else return
    on_left = dispute.left.caught_up(plan.left).state
    on_right = dispute.right.caught_up(plan.right).state
    expect on_left.description() == "{plan.schema}" and on_right.description() == "{plan.schema}"
    expect on_left.record() == on_right.record()
    expect_accounted(dispute.left, plan.left, dispute.right)
    expect_accounted(dispute.right, plan.right, dispute.left)
  })
}

fn expect_accounted(own: Branch, catch_up: CatchUp, other: Branch) {
  all = ids(own.steps + catch_up.steps) + catch_up.already_done + catch_up.overruled
  expect Set.of(all).size == all.size and ids(other.steps).all(id => all.has(id))
}

test "swapping the branches swaps the answer, in any order of rulings" (seed: u32) {
  for_disputes(seed, (dispute, given) => {
    swapped = answer(dispute.right.steps, dispute.left.steps, dispute.rulings.reversed())
    match given {
      :refused(_) => expect swapped == given
      :answered(:merged(plan)) =>
        expect swapped == :answered(:merged(Plan { ..plan, left: plan.right, right: plan.left }))
      :answered(:conflicts(found)) => {
        :answered(:conflicts(others)) = swapped else panic("only one order conflicts")
        expect others.size == found.size
        expect found.all(each => others.has(Conflict {
          ..each,
          left: each.right,
          right: each.left,
        }))
      }
    }
  })
}

// What the rulings ask for, with no catch-up lists: each step that isn't overruled is made once on
// the fields that its author meant, and a recomputed step waits for the other. This is none if the
// rulings leave no such order.
fn as_ruled(dispute: Dispute, plan: Plan) -> Model? {
  rulings = dispute.rulings.filter(ruling => not plan.unused.has(ruling))
  branches = [dispute.left, dispute.right]
  var state = model.common(), made = Set<Text>(), next = [0, 0]
  for _ in 0..dispute.left.steps.size + dispute.right.steps.size {
    side = try [0, 1].find_where(
      each => branches[each].steps.get(next[each]) is some(step)
        and not is_early_for_group(branches[each], next[each], rulings, made, state)
        and rulings.all(
          ruling => not (ruling is :recompute(b, a) and b == step.id and not made.has(a))
        )
    )
    step = branches[side].steps[next[side]]
    var effect = copy branches[side].effects[next[side]]
    next[side] += 1
    made.add(step.id)
    if rulings.any(ruling => ruling is :prefer(_, over) and over == step.id) { continue }

    for ruling in rulings {
      if ruling is :keep_both(_, b, name) and b == step.id and effect.placed is some((parent, _)) {
        effect.placed = (parent, name)
      }
    }

    state.replay(step, effect)
  }

  // A drop of a group comes after any reads of a field that an overruled move had taken out of it.
  for effect in dispute.left.effects + dispute.right.effects {
    if effect.drop_root is some(root) { state.drop(root) }
  }

  state
}

// If an overruled step took a field out of a group, the preferred one may do so too. So a later
// step that passes a group waits for that one.
fn is_early_for_group(
  branch: Branch,
  at: Size,
  rulings: [Ruling],
  made: Set<Text>,
  state: Model,
) -> Bool {
  state.nodes.any(node => node.value is none and branch.effects[at].reads.has(node.id))
    and rulings.any(
      ruling => ruling is :prefer(a, b) and ids(branch.steps[..at]).has(b) and not made.has(a)
    )
}

// The model takes each step as its own, and each ruling as being about its two steps alone. So it
// doesn't cover steps that count as one, or a step that gives way after standing in a ruling.
fn is_modeled(dispute: Dispute, plan: Plan) -> Bool {
  parties = dispute.rulings
    .filter(ruling => not plan.unused.has(ruling))
    .map(ruling => match ruling {
      :prefer(a, b) | :keep_both(a, b, _) | :recompute(b, a) => (a, b)
    })

  renamed = dispute.rulings.filter_map(each => if each is :keep_both(_, b, _) { b } else { none })
  plan.left.already_done.is_empty()
    and plan.right.already_done.is_empty()
    and not dispute.left.steps.any(step => dispute.right.has(step.id))
    and not parties.any(one => parties.any(other => one.0 == other.1))
    and Set.of(renamed).size == renamed.size
}

test "the record is as the rulings ask, and just the steps that they name are overruled" (
  seed: u32,
) {
  for_disputes(seed, (dispute, given) => {
    :answered(:merged(plan)) = given else return
    losers = dispute.rulings
      .filter(ruling => not plan.unused.has(ruling))
      .filter_map(ruling => if ruling is :prefer(_, over) { over } else { none })
    overruled = plan.left.overruled + plan.right.overruled
    expect overruled.all(id => losers.has(id))
    if not is_modeled(dispute, plan) { return }

    expect losers.all(id => overruled.has(id))
    expected = as_ruled(dispute, plan) else return
    expect expected.description() == "{plan.schema}"
    expect expected.record() == dispute.left.caught_up(plan.left).state.record()
  })
}

fn names(ruling: Ruling, id: Str) -> Bool {
  ruling is :prefer(a, b) | :keep_both(a, b, _) | :recompute(a, b) and (a == id or b == id)
}

test "a dropped read stays a conflict until a ruling names the reading step" (seed: u32) {
  for_disputes(seed, (dispute, given) => {
    :answered(outcome) = given else return
    (left, right) = (dispute.left, dispute.right)
    for i, a in left.steps {
      for j, b in right.steps {
        if (loses(left, i, right, right.effects[j]) and not is_named(a, dispute.rulings))
            or (loses(right, j, left, left.effects[i]) and not is_named(b, dispute.rulings)) {
          expect outcome is :conflicts(found)
            and found.has(Conflict { left: a, right: b, reason: :dropped })
        }
      }
    }
  })
}

fn is_named(step: Step, rulings: [Ruling]) -> Bool { rulings.any(ruling => names(ruling, step.id)) }

test "copying an unrelated step to any point of both branches changes no answer" (seed: u32) {
  var rng = random.new(seed)
  copied = Step { id: "s", action: :add("z", :json, :constant(:null)) }
  for_busy_disputes(seed, each(rename_actions, group_actions), (dispute, given) => {
    var left = copy dispute.left.steps, right = copy dispute.right.steps
    left.insert(rng.below(left.size + 1), copied)
    right.insert(rng.below(right.size + 1), copied)
    with_copy = answer(left, right, dispute.rulings)
    if given is :answered(:merged(plan)) and with_copy is :answered(:merged(other)) {
      expect other.left == CatchUp { ..plan.left, from: other.left.from }
      expect other.right == CatchUp { ..plan.right, from: other.right.from }
      expect other.unused == plan.unused
    } else {
      expect with_copy == given
    }
  })
}

test "a conflict that's left has no ruling, and its steps are as they were written" (seed: u32) {
  for_disputes(seed, (dispute, given) => {
    :answered(:conflicts(found)) = given else return
    listed = found.map(each => (each.left, each.right))
    all_pairs = dispute.left.steps.flat_map(a => dispute.right.steps.map(b => (a, b)))
    expect not listed.is_empty() and listed == all_pairs.filter(pair => listed.has(pair))
    for (a, b) in listed {
      expect not dispute.rulings.any(
        each => a.id != b.id and names(each, a.id) and names(each, b.id)
      )
    }
  })
}

test "rulings whose steps aren't there change nothing" (seed: u32) {
  for_random_branches(seed, expect_unchanged)
  for_close_branches(seed, ("l", "r"), expect_unchanged)
  for_close_branches(seed, ("", ""), expect_unchanged)
}

fn expect_unchanged(left: Branch, right: Branch, outcome: catchup.Outcome) {
  all_ids = Set.of(ids(left.steps + right.steps)).keys().sorted()
  unused = all_ids.map(id => Ruling.prefer("x", over: id))
  expect answer(left.steps, right.steps, unused)
    == :answered(if outcome is :merged(plan) { :merged(Plan { ..plan, unused }) } else { outcome })
}

test "nor do those that a plan lists as unused" (seed: u32) {
  for_disputes(seed, (dispute, given) => {
    :answered(:merged(plan)) = given else return
    used = dispute.rulings.filter(ruling => not plan.unused.has(ruling))
    expect Dispute { ..dispute, rulings: used }.answer()
      == :answered(:merged(Plan { ..plan, unused: [] }))
  })
}

// The tests above would pass, and show little, if nearly all of the rulings were refused.
test "the random rulings reach each kind of outcome" {
  var seen = Map<Text, Int>()
  for seed in 0..40 {
    for_disputes(u32(seed), (dispute, given) => match given {
      :refused(bad) => seen.increment("{bad.objection}".first_bytes(10))
      :answered(:conflicts(_)) => {}
      :answered(:merged(plan)) => if is_modeled(dispute, plan) {
        for ruling in dispute.rulings { seen.increment("{ruling}".first_bytes(4)) }
      }
    })
  }

  expect ["pref", "keep", "reco", "it doesn't", "it needs t", "the new na", "the new va"].all(
    kind => (seen.get(kind) else 0) >= 10
  )
}
