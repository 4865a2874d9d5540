// Checks later merges of random branches, which are given the same rulings and some new ones.

import catchup { Action, Conflict, Step }
import random
import ../helpers/action_pools { busy_actions, group_actions }
import ../helpers/branches { Branch, with_groups_of, work_on }
import ../helpers/disputes { Dispute, for_disputes }
import ../helpers/model
import ../helpers/shorthand { named }

test "once both have caught up, the old rulings leave just the new work to merge" (seed: u32) {
  var rng = random.new(seed)
  for_disputes(seed, (past, given) => {
    :answered(:merged(first)) = given else return
    var left = past.left.caught_up(first.left), right = past.right.caught_up(first.right)
    (new_left, new_right) = work_on(edit left, edit right, edit rng)
    whole = Dispute { left, right, rulings: past.rulings }.answer()
    schema = with_groups_of(
      first.schema,
      past.left.caught_up(first.left).steps + past.right.caught_up(first.right).steps,
    )
    recent = catchup.merge(schema, new_left, new_right) catch bad { panic("{bad}") }
    match whole {
      :answered(:merged(plan)) => {
        :merged(expected) = recent else panic("only the recent work conflicts")
        expect plan.left.steps == expected.left.steps and plan.right.steps == expected.right.steps
        expect plan.left.overruled == first.left.overruled
        expect plan.right.overruled == first.right.overruled
      }
      :answered(:conflicts(found)) => {
        expected: List<Conflict> = if recent is :conflicts(all) { all } else { [] }
        expect named(found.filter(each => not is_untraced(each, first, past.rulings)))
          == named(expected)
      }
      :refused(bad) => panic("{bad}")
    }
  })
}

// If a ruling did a reading step's work, and the ruling's own step was already done or overruled,
// catching up leaves no trace of either. A later drop then looks like one from before, and has to
// conflict.
fn is_untraced(conflict: Conflict, first: catchup.Plan, rulings: [catchup.Ruling]) -> Bool {
  conflict.reason is :dropped
    and [
      (conflict.left.id, first.right.already_done, first.left),
      (conflict.right.id, first.left.already_done, first.right),
    ].any(
      ((reader, readers_done, catch_up)) => readers_done.has(reader)
        and rulings.any(
          ruling => ruling is :prefer(a, _) | :keep_both(a, _, _) | :recompute(_, a)
            and (catch_up.already_done + catch_up.overruled).has(a)
        )
    )
}

test "a branch that hasn't caught up gets the old steps, and then the new ones" (seed: u32) {
  var rng = random.new(seed)
  for_disputes(seed, (past, given) => {
    :answered(:merged(first)) = given else return
    var left = past.left.caught_up(first.left)
    size = left.steps.size
    left.grow("new", [], edit rng)
    whole = Dispute { ..past, left }.answer()

    // A ruling may have done a reading step's work, which doesn't free a drop until a ruling names
    // that step or its branch catches up.
    found: List<Conflict> = if whole is :answered(:conflicts(all)) { all } else { [] }
    expect found.all(
      each => each.reason is :dropped
        and each.left.action is :drop(_)
        and first.left.already_done.has(each.right.id)
    )
    if not found.is_empty() { return }

    :answered(:merged(plan)) = whole else panic("an old ruling is refused")
    expect plan.left.steps.is_empty() and plan.right.steps == first.right.steps + left.steps[size..]
  })
}

test "its own new work meets the rulings as if nobody had caught up" (seed: u32) {
  var rng = random.new(seed)
  for_disputes(seed, (past, given) => {
    :answered(:merged(first)) = given else return
    var apart = copy past
    apart.right.grow("new", [], edit rng)
    apart.argue(edit rng, (_, _) => {})
    whole = Dispute { ..apart, left: past.left.caught_up(first.left) }.answer()
    match apart.answer() {
      :answered(:merged(expected)) => {
        :answered(:merged(plan)) = whole else panic("only the whole histories conflict")
        expect first.left.steps + plan.left.steps == expected.left.steps
        expect plan.right.steps == expected.right.steps
      }
      :answered(:conflicts(_)) => expect whole is :answered(:conflicts(_))
      :refused(_) => panic("a ruling that was refused was kept")
    }
  })
}

// Each turn, one installation writes a step, or rules on its conflicts with another and catches up.
// A step whose conflicts can't be settled is taken back. Returns how many rulings were made.
fn run_installations(seed: u32, count: Size, actions: [Action] = busy_actions) -> Int {
  var rng = random.new(seed), rulings = List<catchup.Ruling>()
  var all = List.filled(count, Branch { state: model.common() })
  var applied = List.filled(count, Set<Text>())
  for turn in 0..30 {
    at = rng.below(count)
    other = (at + 1 + rng.below(count - 1)) % count
    var dispute = Dispute { left: all[at], right: all[other], rulings }
    is_writing = rng.below(4) > 0
    if is_writing {
      dispute.left.try_step(Step { id: "{turn}", action: actions[rng.below(actions.size)] })
    }

    dispute.argue(edit rng, (_, _) => {})
    :answered(:merged(plan)) = dispute.answer() else {
      expect is_writing or count > 2
      continue
    }

    caught_up = dispute.left.caught_up(plan.left)
    expect caught_up.state.record() == dispute.right.caught_up(plan.right).state.record()
    rulings = dispute.rulings
    all[at] = if is_writing { dispute.left } else { caught_up }
    if is_writing { continue }

    expect count > 2 or plan.left.steps.all(step => not applied[at].has(step.id))
    applied[at].extend(plan.left.already_done + plan.left.overruled)
  }

  rulings.size
}

test "installations that keep working, ruling and catching up run nothing twice, and agree" (
  seed: u32,
) {
  _ = run_installations(seed, 2)
  _ = run_installations(seed, 3)
}

test "so do those that keep passing groups" (seed: u32) {
  _ = run_installations(seed, 2, group_actions)
  _ = run_installations(seed, 3, group_actions)
}

test "they do get to make rulings" {
  var count = 0
  for seed in 0..20 { count += run_installations(u32(seed), 2) }
  expect count > 40
}
