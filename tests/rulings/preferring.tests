import catchup { Action, Ruling, Step, rename }
import json
import ../helpers/samples { Example }
import ../helpers/shorthand { a1_wins, add, apply, b1_wins, double, listed, lost, set, text, unfit }

test "of two renames, the preferred one stands, and later steps follow it" {
  branches = Example(
    [rename("email", "mail")],
    [rename("email", "contact"), apply("lower", "contact"), add("email", text("none"))],
  )
  expect branches.answer([a1_wins]) == "email=none, mail=ada@mail.example"

  plan = branches.plan([a1_wins])
  expect listed(plan.left) == ["b2 (set mail: text = lower(mail))", `b3 (add email: text = "none")`]
  expect plan.left.overruled == ["b1"] and plan.left.already_done.is_empty()
  expect listed(plan.right) == ["a1 (move contact to mail)"] and plan.right.overruled.is_empty()
  expect plan.unused.is_empty()
}

test "each read of a dropped field needs a ruling of its own, and the drop has to win" {
  branches = Example([:drop("fax")], [rename("fax", "telefax"), add("line", :field("telefax"))])
  expect branches.answer([a1_wins]) == "a1 b2 dropped"

  both = [a1_wins, :prefer("a1", over: "b2")]
  expect branches.answer(both) == "no fax"
  expect branches.plan(both).left.steps.is_empty()
  expect branches.plan(both).left.overruled == ["b1", "b2"]
  expect branches.answer([b1_wins]) == lost(b1_wins, "fax")
}

test "a ruling is weighed even while an earlier conflict keeps its steps apart" {
  branches = Example([:drop("fax")], [rename("fax", "telefax"), add("line", :field("telefax"))])
  expect branches.answer([:prefer("a1", over: "b2")]) == "a1 b1 dropped"
  expect branches.answer([:prefer("b2", over: "a1")]) == lost(:prefer("b2", over: "a1"), "fax")
  expect branches.answer([:recompute("b2", "a1")]) == unfit(:recompute("b2", "a1"), :dropped)
}

test "a field that was moved into a dropped group goes back where it was" {
  branches = Example([:drop("address")], [:move("name", "address.name")])
  expect branches.answer([a1_wins]) == "no address, no address.city"
  expect listed(branches.plan([a1_wins]).right)
    == ["b1/undone-for/a1 (move address.name to name)", "a1 (drop address)"]
}

test "a field that was moved out of a dropped group is dropped with it" {
  for to in ["city", "address.town"] {
    branches = Example([:drop("address")], [:move("address.city", to)])
    expect branches.answer([a1_wins]) == "no address, no address.city"
    expect branches.answer([b1_wins]) == lost(b1_wins, "address.city")
  }
}

test "two sets that do the same thing count as one, whichever is preferred" {
  branches = Example([double("price")], [double("price")])
  for ruling in [a1_wins, b1_wins] {
    expect branches.answer([ruling]) == "price=20"
    plan = branches.plan([ruling])
    expect plan.left.steps.is_empty() and plan.right.steps.is_empty()
    expect plan.left.already_done == ["b1"] and plan.right.already_done == ["a1"]
    expect plan.left.overruled.is_empty() and plan.right.overruled.is_empty()
  }
}

test "a set is only overruled by one that doesn't read its field, or by a drop of it" {
  branches = Example([double("price")], [:set("price", :int, :constant(json.from_int(0)))])
  rulings = [b1_wins, :prefer("x1", over: "b1")]
  expect branches.answer(rulings) == "price=0"
  expect branches.plan(rulings).unused == [rulings[1]]
  expect branches.answer([a1_wins]) == lost(a1_wins, "price")

  expect Example([:drop("price")], [double("price")]).answer([a1_wins]) == "no price"
  expect Example([:drop("fax")], [set("name", :field("fax"))]).answer([a1_wins])
    == lost(a1_wins, "name")
}

test "what an overruled step added goes, and each later step that uses it needs a ruling" {
  branches = Example(
    [:drop("fax")],
    [add("line", :field("fax")), set("line", :call("join", ["line", "fax"]))],
  )
  expect branches.answer([a1_wins]) == "a1 b2 dropped"
  expect branches.answer([a1_wins, :prefer("a1", over: "b2")]) == "no fax"
}

test "an overruled group isn't dropped with a field that a later step moved into it" {
  branches = Example([add("n", text("new"))], [:add_group("n"), :move("name", "n.name")])
  expect branches.answer([a1_wins]) == "a1 b2 dropped"
  expect branches.answer([a1_wins, :prefer("a1", over: "b2")]) == "n=new"
}

test "of two groups that were moved into each other, the overruled one comes back out" {
  branches = Example(
    [:add_group("g"), :move("address", "g.address")],
    [:add_group("g"), :move("g", "address.g")],
  )
  expect branches.answer() == "a2 b2 cycle"
  expect branches.answer([:prefer("b2", over: "a2")]) == "address.g=group"
}

test "an overruled step conflicts with earlier steps, and with no later ones" {
  bo = [add("n", :field("fax"))]
  expect Example([add("n", text("new")), :drop("fax")], bo).answer([a1_wins]) == "n=new, no fax"
  expect Example([:drop("fax"), add("n", text("new"))], bo).answer([:prefer("a2", over: "b1")])
    == "a1 b1 dropped"
}

test "a ruling on steps that don't conflict changes nothing" {
  branches = Example([rename("fax", "telefax")], [apply("upper", "fax")])
  expect branches.plan([a1_wins]) == catchup.Plan { ..branches.plan(), unused: [a1_wins] }
}

test "no ruling fits a conflict over a shared id" {
  for action in [Action.drop("name"), add("n", :field("fax"))] {
    branches = Example {
      ann: [Step { id: "s", action: :drop("fax") }],
      bo: [Step { id: "s", action }],
    }

    for ruling in [Ruling.prefer("s", "s"), :keep_both("s", "s", "n"), :recompute("s", "s")] {
      expect branches.answer([ruling]) == unfit(ruling, :same_id)
    }
  }
}

test "two rulings for one pair are refused" {
  expect Example([double("price")], [double("price")]).answer([a1_wins, b1_wins])
    == "can't prefer b1 over a1: another ruling names the same two steps"
}

test "a later step follows a field back to where it was, to move it or to drop it" {
  (ann, moved) = ([add("n", text("new"))], rename("name", "n"))
  expect Example(ann, [moved, rename("n", "m")]).answer([a1_wins]) == "m=Ada, n=new, no name"
  expect Example(ann, [moved, :drop("n")]).answer([a1_wins]) == "n=new, no name"
}

test "but one that takes the place that it goes back to needs a ruling" {
  branches = Example([add("n", text("new"))], [rename("name", "n"), add("name", text("Bo"))])
  expect branches.answer([a1_wins]) == "a1 b2 both_write"
  expect branches.answer([a1_wins, :prefer("a1", over: "b2")]) == "n=new"
  expect branches.answer([a1_wins, :keep_both("a1", "b2", name: "nick")]) == "n=new, nick=Bo"
}

test "and so does one that would move a field from where the preferred step puts it" {
  branches = Example([rename("email", "mail")], [rename("email", "e"), rename("e", "contact")])
  expect branches.answer([a1_wins]) == "a1 b2 both_move"
}
