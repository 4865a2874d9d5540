// Checks later merges, which are given each branch's whole history with its catch-up steps.

import catchup { CatchUp, Outcome, Step }
import random
import ../helpers/action_pools { undo_actions }
import ../helpers/branches { Branch, for_varied_branches, merge, with_groups_of, work_on }
import ../helpers/model
import ../helpers/shorthand { ids, named }

// `whole` is from the whole histories, and `recent` from what they've done since they last agreed.
// Only `whole` can list the steps that the first merge found to be done.
fn expect_same_answer(
  whole: Outcome,
  recent: Outcome,
  done_on_left: [Text],
  done_on_right: [Text],
) {
  match recent {
    :merged(expected) => {
      :merged(plan) = whole else panic("only the whole histories conflict")
      expect plan.schema == expected.schema
      expect plan.left.steps == expected.left.steps and plan.right.steps == expected.right.steps
      expect plan.left.already_done == done_on_left + expected.left.already_done
      expect Set.of(plan.right.already_done) == Set.of(done_on_right + expected.right.already_done)
    }
    :conflicts(expected) => {
      :conflicts(found) = whole else panic("only the recent work conflicts")
      expect named(found) == named(expected)
    }
  }
}

test "once both have caught up, only their new work is merged" (seed: u32) {
  var rng = random.new(~seed)
  for_varied_branches(seed, (old_left, old_right, outcome) => {
    :merged(first) = outcome else return
    var left = old_left.caught_up(first.left), right = old_right.caught_up(first.right)
    (new_left, new_right) = work_on(edit left, edit right, edit rng)
    var recent = catchup.merge(first.schema, new_left, new_right) catch bad { panic("{bad}") }
    if recent is :conflicts(_) {
      schema = with_groups_of(
        first.schema,
        old_left.steps + first.left.steps + old_right.steps + first.right.steps,
      )
      recent = catchup.merge(schema, new_left, new_right) catch bad { panic("{bad}") }
    }

    expect_same_answer(
      merge(left.steps, right.steps),
      recent,
      first.left.already_done,
      first.right.already_done,
    )
  })
}

test "a branch that hasn't caught up gets the old steps with the new ones" (seed: u32) {
  var rng = random.new(~seed)
  for_varied_branches(seed, (old_left, old_right, outcome) => {
    :merged(first) = outcome else return
    var left = old_left.caught_up(first.left), right = copy old_right
    (new_left, new_right) = work_on(edit left, edit right, edit rng)
    recent = catchup.merge(first.right.from, first.right.steps + new_left, new_right) catch bad {
      panic("{bad}")
    }

    expect_same_answer(
      merge(left.steps, right.steps),
      recent,
      first.left.already_done,
      first.right.already_done,
    )
  })
}

// `applied` has each id that it has run, or been told is done.
data Installation { branch: Branch, applied: Set<Text> }

fn Installation.catch_up_with(edit self, other: Installation) -> CatchUp? {
  :merged(plan) = merge(@branch.steps, other.branch.steps) else return none
  expect plan.left.steps.all(step => not @applied.has(step.id))
  converted = plan.left.converter().convert(@branch.state.record(), model.functions) catch e {
    panic("{e}")
  }

  @branch = @branch.caught_up(plan.left)
  expect converted == @branch.state.record()
  @applied.extend(ids(plan.left.steps) + plan.left.already_done)
  expect other.branch.steps.all(step => @applied.has(step.id))
  plan.left
}

// Each turn, one of three installations writes a step or catches up with another. A step that
// conflicts is taken back, or the run would soon be stuck. Returns the plans that were carried out.
fn run_three(seed: u32, is_narrow: Bool) -> List<CatchUp> {
  var rng = random.new(seed), carried_out = List<CatchUp>()
  var all =
    List.filled(3, Installation { branch: Branch { state: model.common() }, applied: Set() })
  for turn in 0..30 {
    at = rng.below(3)
    other = all[(at + 1 + rng.below(2)) % 3]
    var one = all[at]
    if rng.below(3) > 0 {
      action = if is_narrow {
        undo_actions[rng.below(undo_actions.size)]
      } else {
        one.branch.state.random_action(edit rng)
      }

      one.branch.try_step(Step { id: "{turn}", action })
      if all.any(each => merge(one.branch.steps, each.branch.steps) is :conflicts(_)) { continue }
      one.applied.extend(ids(one.branch.steps))
    } else {
      carried_out.push(one.catch_up_with(other) else continue)
    }

    for each in all { expect_agreement(one, each) }
    all[at] = one
  }

  carried_out
}

// Whoever has applied all that another has run has nothing to learn from it.
fn expect_agreement(one: Installation, other: Installation) {
  if not other.branch.steps.all(step => one.applied.has(step.id)) { return }
  expect merge(one.branch.steps, other.branch.steps) is :merged(plan) and plan.left.steps.is_empty()
  if not one.branch.steps.all(step => other.applied.has(step.id)) { return }
  expect one.branch.state.record() == other.branch.state.record()
  expect one.branch.state.description() == other.branch.state.description()
}

test "three installations that catch up in any order run nothing twice, and agree" (
  seed: u32,
  is_narrow: Bool,
) {
  _ = run_three(seed, is_narrow)
}

test "the three installations do get to run steps, and to skip some" {
  var carried_out = List<CatchUp>()
  for seed in 0..20 { carried_out += run_three(u32(seed), is_narrow: true) }
  expect carried_out.count(each => not each.steps.is_empty()) > 50
  expect carried_out.count(each => not each.already_done.is_empty()) > 20
}
