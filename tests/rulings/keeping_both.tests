import catchup { Ruling, rename }
import ../helpers/samples { Example }
import ../helpers/shorthand { add, apply, double, listed, text, unfit }

fn keep(name: Str, a: Str = "a1", b: Str = "b1") -> Ruling { :keep_both(a, b, name) }

fn taken(ruling: Ruling, path: Str) -> Text {
  "can't {ruling}: the new name is taken, since {path} exists"
}

fn two_statuses() -> Example {
  Example(
    [add("status", text("new"))],
    [add("status", text("paid")), add("label", :call("upper", ["status"]))],
  )
}

test "both fields are kept, and later steps follow the one that's renamed" {
  expect two_statuses().answer([keep("billing")]) == "billing=paid, label=PAID, status=new"

  plan = two_statuses().plan([keep("billing")])
  expect listed(plan.left)
    == [`b1 (add billing: text = "paid")`, "b2 (add label: text = upper(billing))"]
  expect listed(plan.right)
    == ["b1/renamed-for/a1 (move status to billing)", `a1 (add status: text = "new")`]
  expect plan.left.overruled.is_empty() and plan.right.overruled.is_empty()
}

test "a new name that's empty or taken is refused" {
  for name in ["fax", "address", "status"] {
    expect two_statuses().answer([keep(name)]) == taken(keep(name), name)
  }

  expect two_statuses().answer([keep("")]) == "can't {keep("")}: the new name is empty"
}

test "so is the name that either field is being moved from" {
  branches = Example([rename("fax", "n")], [rename("name", "n")])
  for name in ["fax", "name"] {
    expect branches.answer([keep(name)]) == taken(keep(name), name)
  }

  expect branches.answer([keep("m")]) == "m=Ada, n=555, no fax, no name"
}

test "a name is taken or free as the earlier steps of both branches leave it" {
  branches = Example(
    [rename("fax", "telefax"), add("n", text("ann"))],
    [rename("address", "home"), add("n", text("bo"))],
  )
  for name in ["telefax", "home"] {
    expect branches.answer([keep(name, "a2", "b2")]) == taken(keep(name, "a2", "b2"), name)
  }

  for name in ["fax", "address"] {
    expect branches.answer([keep(name, "a2", "b2")]).contains("{name}=bo")
  }
}

test "a taken name is refused even while an earlier conflict has no ruling" {
  branches =
    Example([double("price"), add("n", text("ann"))], [double("price"), add("n", text("bo"))])
  expect branches.answer([keep("fax", "a2", "b2")]) == taken(keep("fax", "a2", "b2"), "fax")
  expect branches.answer([keep("m", "a2", "b2")]) == "a1 b1 both_write"
}

test "a later step that wants the new name needs a ruling of its own" {
  expect two_statuses().answer([keep("label")]) == "a1 b2 both_write"
  expect two_statuses().answer([keep("label"), keep("shout", "a1", "b2")])
    == "label=paid, shout=PAID, status=new"
}

test "a field with a new name is no longer one with the other branch's field of its old name" {
  branches = Example(
    [:add_group("m"), add("n", text("same")), :drop("n")],
    [add("m", text("bo")), add("n", text("same")), apply("upper", "n")],
  )
  expect branches.answer([keep("n"), keep("p", "a1", "b2"), :prefer("a2", over: "b1")])
    == "m=group, p=SAME"
}

test "the new name is one name, in the same group, wherever that has gone" {
  branches = Example(
    [rename("address", "home"), add("home.zip", text("0150"))],
    [:move("fax", "address.zip")],
  )
  expect listed(branches.plan([keep("a.b", "a2", "b1")]).left) == ["b1 (move fax to home.a~1b)"]
}

test "a group is kept with all that later steps put in it" {
  branches = Example([add("n", text("new"))], [:add_group("n"), :move("name", "n.name")])
  expect branches.answer([keep("m")]) == "m=group, m.name=Ada, n=new, no name"
}

test "a name that one branch only needs for a while can be settled" {
  branches = Example(
    [add("tmp", text("new"))],
    [rename("fax", "tmp"), rename("name", "fax"), rename("tmp", "name"), apply("upper", "fax")],
  )
  expect branches.answer([keep("spare")]) == "fax=ADA, name=555, tmp=new"
}

test "only steps that put different things at one path can both be kept" {
  ruling = keep("n")
  expect Example([double("price")], [double("price")]).answer([ruling])
    == unfit(ruling, :both_write)
  expect Example([rename("fax", "a")], [rename("fax", "b")]).answer([ruling])
    == unfit(ruling, :both_move)
  expect Example([:drop("fax")], [rename("fax", "b")]).answer([ruling]) == unfit(ruling, :dropped)
}
