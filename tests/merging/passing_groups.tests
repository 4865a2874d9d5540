// Examples of steps that pass a group to a function, and of their merges and conflicts.

import catchup { BadStep, Step, rename }
import json
import ../helpers/samples { Example, addresses }
import ../helpers/shorthand { add, add_label, apply, listed, set, show, text }

const whole_address = `{"city":"Oslo","geo":{"zone":"N"},"zip":null}`

test "a function gets a group as a converted record would have it" {
  expect addresses.after([add_label()]).at("label").as_text() == whole_address
}

test "it gets the group as it is just before the step" {
  record = addresses.after([
    apply("upper", "address.city"),
    rename("address.city", "town"),
    add_label(),
    :drop("address.geo"),
  ])
  expect record.at("label").as_text() == `{"geo":{"zone":"N"},"town":"OSLO","zip":null}`
  expect record.get("address")?.json() == `{"town":"OSLO","zip":null}`
}

test "any argument can be a group, even an empty or an inner one" {
  record =
    addresses.after([:add_group("extra"), set("name", show(["name", "extra", "address.geo"]))])
  expect record.at("name").as_text() == `"Ada" {} {"zone":"N"}`
}

test "members have their real names, and a field that's being added isn't one yet" {
  record = addresses.after([
    add("address.geo.x~1y", text("1")),
    add("address.geo.all", show(["address.geo"])),
  ])
  expect record.at("address").at("geo").at("all").as_text() == `{"x.y":"1","zone":"N"}`
}

test "a field that's being set is there with its old value" {
  record = addresses.after([set("address.city", show(["address"]))])
  expect record.at("address").at("city").as_text() == whole_address
}

test "the argument follows the other branch's rename" {
  branches = Example([rename("address", "home")], [add_label()], addresses)
  expect listed(branches.plan().left) == ["b1 (add label: text = show(home))"]
  expect branches.plan().right.steps == branches.ann
  expect branches.record().at("label").as_text() == whole_address
}

test "a change outside the group merges" {
  record = Example([apply("upper", "name")], [add_label()], addresses).record()
  expect record.at("name").as_text() == "ADA" and record.at("label").as_text() == whole_address
}

test "a group can't be copied, and an argument has to exist" {
  expect addresses.after([:add("copy", :json, :field("address"))]) fails BadStep {
    problem: :not_a_field("address"),
    ..,
  }

  expect addresses.after([add("label", show(["adress"]))]) fails BadStep {
    problem: :missing("adress"),
    ..,
  }
}

test "the step is saved as one that passes a field is" {
  expect json.encode_deep(Step { id: "1", action: add_label() })
    == `{"id":"1","action":{"add":["label","text",{"call":["show",["address"]]}]}}`
}

test "a rename inside the group conflicts, unless both branches made it first" {
  to_town = rename("address.city", "town")
  expect Example([to_town], [add_label()], addresses).answer() == "a1 b1 stale_read"
  expect Example([to_town], [to_town, add_label()], addresses).record().at("label").as_text()
    == `{"geo":{"zone":"N"},"town":"Oslo","zip":null}`
}

test "an earlier conflict hides neither a drop in the group nor a rename there" {
  bo = [rename("address", "place"), add("label", show(["place"]))]
  expect Example([rename("address", "home"), :drop("home.geo.zone")], bo, addresses).answer()
    == "a1 b1 both_move, a2 b2 dropped"

  ann = [set("name", text("Ann")), rename("address.city", "town")]
  expect Example(ann, [set("name", text("Bo")), add_label()], addresses).answer()
    == "a1 b1 both_write, a2 b2 stale_read"
}

test "a field that both add inside the group is added once, and a set of one conflicts" {
  add_all = add("address.all", show(["address"]))
  expect Example([add_all], [add_all], addresses).record() == addresses.after([add_all])

  set_city = set("address.city", show(["address"]))
  expect Example([set_city], [set_city], addresses).answer() == "a1 b1 both_write"
  expect Example([set_city], [set_city], addresses).record([:prefer("a1", over: "b1")])
    == addresses.after([set_city])
}

test "a field in the group can be dropped once both have caught up" {
  first = Example([rename("address", "home")], [add_label()], addresses)
  drop = Step { id: "a2", action: :drop("home.zip") }
  var whole = first.caught_up([])
  whole.ann.push(drop)
  expect whole.plan().right.steps == [drop] and whole.plan().left.steps.is_empty()
}
