// Recomputes a step that passes a group, after one that adds, renames or moves something there.

import catchup { Action, BadRuling, Ruling, Schema, rename }
import ./addresses { show }
import ./customers { Branches, add, set, text }
import ./samples { Sample }

const b1_again = Ruling.recompute("b1", after: "a1")

fn ada() -> Sample {
  Sample {
    schema: Schema([("name", :text), ("address.city", :text)]),
    record: `{"name":"Ada","address":{"city":"Oslo"}}`,
  }
}

fn add_country() -> Action { add("address.country", text("NO")) }
fn add_label() -> Action { add("label", show(["address"])) }
fn set_name() -> Action { set("name", show(["address"])) }
fn recomputed(ann: [Action], bo: [Action]) -> Text { ada().merged(Branches(ann, bo), [b1_again]) }

test "it's given a field that was added to the group" {
  expect recomputed([add_country()], [add_label()])
    == `{"address":{"city":"Oslo","country":"NO"},`
      + `"label":"{\"city\":\"Oslo\",\"country\":\"NO\"}","name":"Ada"}`

  branches = Branches([add_country()], [add_label()])
  plan = ada().plan(branches.ann, branches.bo, [b1_again])
  expect plan.left.overruled.is_empty() and plan.right.overruled.is_empty()
}

test "and a field's new name, but not one that was moved out" {
  expect recomputed([rename("address.city", "town")], [set_name()])
    == `{"address":{"town":"Oslo"},"name":"{\"town\":\"Oslo\"}"}`
  expect recomputed([:move("address.city", "city")], [set_name()])
    == `{"address":{},"city":"Oslo","name":"{}"}`
}

test "it's refused if it has overwritten a field that either step needs" {
  for change in [add_country(), rename("address.city", "town")] {
    expect recomputed([change], [set("address.city", show(["address"]))]) fails BadRuling {
      objection: :lost("address.city"),
      ..,
    }
  }

  for change in [add("address.name", :field("name")), :move("name", "address.name")] {
    expect recomputed([change], [set_name()]) fails BadRuling { objection: :lost("name"), .. }
  }
}
