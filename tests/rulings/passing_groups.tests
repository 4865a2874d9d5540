// Rulings on the conflicts of steps that pass a group.

import catchup { Action, Ruling, Step, rename }
import ../helpers/samples { Example, addresses }
import ../helpers/shorthand {
  a1_wins, add, add_label, apply, b1_again, b1_wins, b2_again, listed, set, show, text,
}

fn upper_city() -> Action { apply("upper", "address.city") }
fn add_all() -> Action { add("address.all", show(["address"])) }

// Expects the record that running Ann's steps and then Bo's would give.
fn expect_in_order(ann: [Action], bo: [Action], rulings: [Ruling]) {
  expect Example(ann, bo, addresses).record(rulings) == addresses.after(ann + bo)
}

test "a step that passes a group is recomputed after a set inside it" {
  expect Example([upper_city()], [add_label()], addresses).answer() == "a1 b1 stale_read"
  expect_in_order([upper_city()], [add_label()], [b1_again])
}

test "a field that was added to the group is kept out of it while it's recomputed" {
  expect_in_order([upper_city()], [add_all()], [b1_again])
  expect listed(Example([upper_city()], [add_all()], addresses).plan([b1_again]).right) == [
    "a1 (set address.city: text = upper(address.city))",
    "b1/lifted-for/a1 (move address.all to b1/lifted-for/a1)",
    "b1/redone-for/a1 (set b1/lifted-for/a1: text = show(address))",
    "b1/returned-for/a1 (move b1/lifted-for/a1 to address.all)",
  ]
}

test "and while the step that it's recomputed after is given the group" {
  ann = [set("address.city", show(["address"]))]
  expect_in_order(ann, [add("address.town", :field("address.city"))], [b1_again])
  expect_in_order(ann, [add_all()], [b1_again])
}

test "later steps that read or set that field can be recomputed too" {
  for later in [
    add_label(),
    add("copy", :field("address.all")),
    add("address.more", show(["address", "address.all"])),
    set("address.all", show(["address"])),
  ] {
    expect Example([upper_city()], [add_all(), later], addresses)
      .answer([b1_again])
      .starts_with("a1 b2")
    expect_in_order([upper_city()], [add_all(), later], [b1_again, b2_again])
  }
}

test "a later step can move that field out, or be preferred and drop it" {
  expect_in_order([upper_city()], [add_all(), :move("address.all", "all")], [b1_again])

  bo = [add_all(), :drop("address.all")]
  expect Example([upper_city()], bo, addresses).answer([b1_again]) == "a1 b2 dropped"
  expect_in_order([upper_city()], bo, [b1_again, :prefer("b2", over: "a1")])
}

test "the field isn't lifted over another" {
  branches = Example([add("b1/lifted-for/a2", text("mine")), upper_city()], [add_all()], addresses)
  expect branches.plan([:recompute("b1", after: "a2")]) fails catchup.BadRuling {
    objection: :taken_name("b1/lifted-for/a2"),
    ..,
  }
}

test "merging again runs none of that twice" {
  var whole = Example([upper_city()], [add_all()], addresses).caught_up([b1_again])
  drop = Step { id: "a2", action: :drop("address.all") }
  whole.ann.push(drop)
  again = whole.plan([b1_again])
  expect again.left.steps.is_empty() and again.right.steps == [drop]
}

test "a set can't be recomputed from a group whose field it has overwritten" {
  overwrite = set("address.zip", show(["address"]))
  expect Example([upper_city()], [overwrite], addresses).plan([b1_again]) fails catchup.BadRuling {
    objection: :lost("address.zip"),
    ..,
  }
}

test "an add, a rename or a move in the group is settled by either step, or by recomputing" {
  for change in [
    add("address.country", text("NO")),
    rename("address.city", "town"),
    :move("address.geo", "geo"),
    :move("name", "address.name"),
  ] {
    branches = Example([change], [add_label()], addresses)
    expect branches.record([a1_wins]) == addresses.after([change])
    expect branches.record([b1_wins]) == addresses.after([add_label()])
    expect_in_order([change], [add_label()], [b1_again])
    expect_in_order([change], [add_all()], [b1_again])
  }
}

test "a drop in the group has to win" {
  branches = Example([:drop("address.zip")], [add_label()], addresses)
  expect branches.record([a1_wins]) == addresses.after([:drop("address.zip")])
  expect branches.plan([b1_wins]) fails catchup.BadRuling { objection: :lost("address.zip"), .. }
  expect branches.plan([b1_again]) fails catchup.BadRuling { objection: :unfit(:dropped), .. }
}

test "a step that was given a field which a ruling renamed conflicts with that ruling's step" {
  branches =
    Example([add("address.n", text("Ann"))], [add("address.n", text("Bo")), add_label()], addresses)
  expect branches.answer([:keep_both("a1", "b1", name: "m")]) == "a1 b2 stale_read"
}

test "two steps that were given different groups don't count as one read, so a drop still conflicts" {
  shared = Step { id: "s", action: :add_group("extra") }
  apart = Example(
    [:move("name", "address.name"), add_label()],
    [add_label(), :drop("address.zip")],
    addresses,
  )
  branches = Example { ..apart, ann: apart.ann + [shared], bo: apart.bo + [shared] }
  expect branches.answer([b1_wins]) == "a2 b1 stale_read, a2 b2 dropped"
}
