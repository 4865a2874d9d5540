// Checks installations that caught up partway through a branch.

import catchup { Action, Ruling, Step }
import json
import ./customers { Branches, double_price }

const a1_again = Ruling.recompute("a1", after: "b1")
const a2_wins = Ruling.prefer("a2", over: "b1")
const b1_wins = Ruling.prefer("b1", over: "a2")

fn seven() -> Action { :set("price", :int, :constant(json.from_int(7))) }
fn ann() -> List<Step> { Branches([double_price(), seven()], []).ann }

// It ran a1, and caught up with Bo before Ann wrote a2.
fn shop() -> List<Step> {
  Branches([double_price()], [seven()]).caught_up([a1_again]).ann
}

test "a later set isn't taken for one that an earlier catch-up recomputed a step after" {
  branches = Branches { ann: shop(), bo: ann() }
  expect branches.answer([a1_again]) == "b1 a2 both_write"
  expect branches.answer([a1_again, a2_wins]) == "price=7"
  expect branches.answer([a1_again, b1_wins]) == "price=14"
}
