// Checks installations that caught up partway through a branch.

import catchup { Action, Ruling, Step }
import json
import random
import ./branches { Branch, busy_actions, group_actions, set_actions }
import ./customers { Branches, double_price }
import ./disputes { answer, for_busy_disputes }

const a1_again = Ruling.recompute("a1", after: "b1")
const a2_wins = Ruling.prefer("a2", over: "b1")
const b1_wins = Ruling.prefer("b1", over: "a2")

fn seven() -> Action { :set("price", :int, :constant(json.from_int(7))) }
fn ann() -> List<Step> { Branches([double_price(), seven()], []).ann }

// It ran a1, and caught up with Bo before Ann wrote a2.
fn shop() -> List<Step> {
  Branches([double_price()], [seven()]).caught_up([a1_again]).ann
}

test "a later set isn't taken for one that an earlier catch-up recomputed a step after" {
  branches = Branches { ann: shop(), bo: ann() }
  expect branches.answer([a1_again]) == "b1 a2 both_write"
  expect branches.answer([a1_again, a2_wins]) == "price=7"
  expect branches.answer([a1_again, b1_wins]) == "price=14"
}

// An installation that ran `own`, and then caught up with each history. This is none if one of
// those merges was stopped.
fn caught_up_with(own: [Step], histories: [List<Step>], rulings: [Ruling]) -> Branch? {
  var branch = Branch.of(own)
  for history in histories {
    :answered(:merged(plan)) = answer(branch.steps, history, rulings) else return none
    branch = branch.caught_up(plan.left)
  }

  branch
}

test "catching up partway never silently changes the record that an installation ends with" (
  seed: u32,
) {
  var rng = random.new(seed)
  for_busy_disputes(seed, each(set_actions, busy_actions, group_actions), (dispute, direct) => {
    :answered(outcome) = direct else return
    (left, right) = (dispute.left.steps, dispute.right.steps)
    own = left[..=rng.below(left.size)]
    var histories = [copy right[..=rng.below(right.size)], left, right]
    rng.shuffle(edit histories[1..])
    partway = caught_up_with(own, histories, dispute.rulings) else return
    match outcome {
      :merged(plan) => expect partway.agrees_with(dispute.left.caught_up(plan.left))

      // A step whose work a ruling did is left out of the history, so a later drop doesn't meet it.
      :conflicts(found) => expect found.all(
        each => each.reason is :dropped
          and not (partway.has(each.left.id) and partway.has(each.right.id))
      )
    }
  })
}
