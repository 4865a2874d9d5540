// Recomputes a step that passes a group, after one that adds, renames or moves something there.

import catchup { Action, BadRuling, Step, rename }
import random
import ../helpers/branches { Branch }
import ../helpers/disputes { answer }
import ../helpers/effects { changes_input }
import ../helpers/samples { Example, Sample, addresses }
import ../helpers/shorthand { a1_wins, add, add_label, b1_again, b2_again, set, show, text, unfit }

const ada =
  Sample([("name", :text), ("address.city", :text)], `{"name":"Ada","address":{"city":"Oslo"}}`)

fn add_country() -> Action { add("address.country", text("NO")) }
fn set_name() -> Action { set("name", show(["address"])) }

fn recomputed(ann: [Action], bo: [Action]) -> Text {
  Example(ann, bo, ada).record([b1_again]).json()
}

test "it's given a field that was added to the group" {
  expect recomputed([add_country()], [add_label()])
    == `{"address":{"city":"Oslo","country":"NO"},`
      + `"label":"{\"city\":\"Oslo\",\"country\":\"NO\"}","name":"Ada"}`

  plan = Example([add_country()], [add_label()], ada).plan([b1_again])
  expect plan.left.overruled.is_empty() and plan.right.overruled.is_empty()
}

test "and a field's new name, but not one that was moved out" {
  expect recomputed([rename("address.city", "town")], [set_name()])
    == `{"address":{"town":"Oslo"},"name":"{\"town\":\"Oslo\"}"}`
  expect recomputed([:move("address.city", "city")], [set_name()])
    == `{"address":{},"city":"Oslo","name":"{}"}`
}

test "it's refused if it has overwritten a field that either step needs" {
  for change in [add_country(), rename("address.city", "town")] {
    expect recomputed([change], [set("address.city", show(["address"]))]) fails BadRuling {
      objection: :lost("address.city"),
      ..,
    }
  }

  for change in [add("address.name", :field("name")), :move("name", "address.name")] {
    expect recomputed([change], [set_name()]) fails BadRuling { objection: :lost("name"), .. }
  }
}

test "it isn't given what a later step of its own branch put in the group" {
  branches = Example([add_country()], [add_label(), add("address.zip", text("0150"))], ada)
  expect branches.record([b1_again, :recompute("a1", after: "b2")]) fails BadRuling {
    objection: :lost("address.zip"),
    ..,
  }
}

test "once it has been recomputed, it has made the read of a step that's like it" {
  var branches =
    Example([add_country(), add_label()], [add_label()], ada).caught_up([b1_again], ann: false)
  drop = Step { id: "b2", action: :drop("address") }
  branches.bo.push(drop)
  expect branches.record([b1_again]).json() == ada.run(branches.ann + [drop]).json()
}

test "a field that was moved out before it's recomputed can be dropped, unless it's passed too" {
  ann = [Action.move("address.city", "city"), :drop("city")]
  expect recomputed(ann, [set_name()]) == `{"address":{},"name":"{}"}`

  branches = Example(ann, [add("label", show(["address", "address.city"]))], addresses)
  expect branches.answer([b1_again]) == "a2 b1 dropped"
}

fn one_step(id: Str, edit rng: random.Rng) -> Branch {
  var branch = Branch.of([])
  while branch.steps.is_empty() {
    branch.try_step(Step { id, action: branch.state.random_action(edit rng) })
  }

  branch
}

test "after any add or move, it's as if that had run first, unless data or a name is in the way" (
  seed: u32,
) {
  var rng = random.new(seed)
  for _ in 0..100 {
    (ann, bo) = (one_step("a1", edit rng), one_step("b1", edit rng))
    (a, b) = (ann.effects[0], bo.effects[0])
    if a.placed is none or not changes_input(a, b) { continue }

    var in_order = copy ann
    in_order.state.replay(bo.steps[0], b)
    needed = a.reads + a.members + b.reads + ann.state.members(b.reads)
    given = answer(ann.steps, bo.steps, [b1_again])
    if a.placed == b.placed {
      expect given is :refused(BadRuling { objection: :unfit(:both_write), .. })
    } else if needed.has(b.writes[0]) {
      expect given is :refused(BadRuling { objection: :lost(_), .. })
    } else {
      :answered(:merged(plan)) = given else panic("a good ruling isn't carried out")
      expect ann.caught_up(plan.left).agrees_with(in_order)
      expect bo.caught_up(plan.right).agrees_with(in_order)
    }
  }
}

test "it can't be recomputed after a ruling's own drop, but it can after a ruling's rename" {
  branches = Example(
    [add("address.n", text("A"))],
    [add("address.n", text("B")), add_label()],
    Sample([("address.city", :text)], `{"address":{"city":"Oslo"}}`),
  )
  expect branches.answer([a1_wins]) == "a1 b2 dropped"
  expect branches.answer([a1_wins, b2_again]) == unfit(b2_again, :dropped)
  expect branches.record([:keep_both("a1", "b1", name: "m"), b2_again]).at("label").as_text()
    == `{"city":"Oslo","m":"B","n":"A"}`
}
