// Checks installations that caught up partway through a branch.

import catchup { Ruling, Step }
import random
import ../helpers/action_pools { busy_actions, group_actions, set_actions }
import ../helpers/branches { Branch }
import ../helpers/disputes { answer, for_busy_disputes }
import ../helpers/samples { Example }
import ../helpers/shorthand { apply, double, listed, numbered, price_of, set, text }

const a1_again = Ruling.recompute("a1", after: "b1")
const a2_beats_b1 = Ruling.prefer("a2", over: "b1")
const b1_beats_a2 = Ruling.prefer("b1", over: "a2")

fn ann() -> List<Step> { numbered("a", [double("price"), price_of(7)]) }

// It ran a1, and caught up with Bo before Ann wrote a2.
fn shop() -> List<Step> {
  Example([double("price")], [price_of(7)]).caught_up([a1_again]).ann
}

test "a later set isn't taken for one that an earlier catch-up recomputed a step after" {
  branches = Example { ann: shop(), bo: ann() }
  expect branches.answer([a1_again]) == "b1 a2 both_write"
  expect branches.answer([a1_again, a2_beats_b1]) == "price=7"
  expect branches.answer([a1_again, b1_beats_a2]) == "price=14"
}

test "nor for a recomputed step that another has built on, when the step that stood is done" {
  (copy_fax, clear_fax) = (set("name", :field("fax")), set("fax", text("none")))
  early = [copy_fax, apply("upper", "name"), clear_fax]
  rulings = [a1_again, :recompute("a2", after: "b1")]
  branches = Example {
    ann: Example(early, [clear_fax]).caught_up(rulings).ann,
    bo: numbered("a", early + [copy_fax]),
  }

  expect branches.answer(rulings) == "a1 a4 both_write, a2 a4 both_write"
}

// What an earlier version left Ann's installation with, when it took a2 for the shop's b1.
fn saved() -> List<Step> {
  ann() + [Step { id: "a1/redone-for/b1", action: double("price") }]
}

test "a saved history in which one set stood in for the other still merges" {
  branches = Example { ann: shop() + [Step { id: "c1", action: :drop("fax") }], bo: saved() }
  expect branches.answer([a1_again]) == "price=14, no fax"
  expect branches.answer([a1_again, each(a2_beats_b1, b1_beats_a2)]) == "price=14, no fax"
}

test "and follows a history that has since preferred its set" {
  rulings = [a1_again, a2_beats_b1]
  main = Example { ann: shop(), bo: ann() }.caught_up(rulings).ann
  branches = Example { ann: main, bo: saved() }
  expect branches.answer(rulings) == "price=7"
  expect listed(branches.plan(rulings).right) == ["b1/undone-for/a2 (set price: int = 7)"]

  again = branches.caught_up(rulings).plan(rulings)
  expect again.left.steps.is_empty() and again.right.steps.is_empty()
}

// An installation that ran `own`, and then caught up with each history. This is none if one of
// those merges was stopped.
fn caught_up_with(own: [Step], histories: [List<Step>], rulings: [Ruling]) -> Branch? {
  var branch = Branch.of(own)
  for history in histories {
    :answered(:merged(plan)) = answer(branch.steps, history, rulings) else return none
    branch = branch.caught_up(plan.left)
  }

  branch
}

test "catching up partway never silently changes the record that an installation ends with" (
  seed: u32,
) {
  var rng = random.new(seed)
  for_busy_disputes(seed, each(set_actions, busy_actions, group_actions), (dispute, direct) => {
    :answered(outcome) = direct else return
    (left, right) = (dispute.left.steps, dispute.right.steps)
    own = left[..=rng.below(left.size)]
    var histories = [copy right[..=rng.below(right.size)], left, right]
    rng.shuffle(edit histories[1..])
    partway = caught_up_with(own, histories, dispute.rulings) else return
    expect match outcome {
      :merged(plan) => partway.agrees_with(dispute.left.caught_up(plan.left))

      // Catching up frees a drop from a read whose work a ruling did, as NOTES.md says.
      :conflicts(found) => found.all(conflict => conflict.reason is :dropped)
    }
  })
}
