import catchup { Action, Ruling }
import json
import ../helpers/samples { Example, Sample }
import ../helpers/shorthand {
  add, apply, b1_again, b2_again, double, listed, lost, price_of, set, text, unfit,
}

// Ann lowers the email, while Bo takes the domain from it and then does these.
fn after_domain(later: [Action]) -> Example {
  Example([apply("lower", "email")], [add("domain", :call("host", ["email"]))] + later)
}

test "a step that read a recomputed field needs recomputing too" {
  branches = after_domain([add("site", :field("domain"))])
  expect branches.answer([b1_again]) == "a1 b2 stale_read"
  expect branches.answer([b1_again, b2_again])
    == "domain=mail.example, email=ada@mail.example, site=mail.example"

  plan = branches.plan([b1_again, b2_again])
  expect plan.left.steps == branches.bo
  expect listed(plan.right) == [
    "a1 (set email: text = lower(email))",
    "b1/redone-for/a1 (set domain: text = host(email))",
    "b2/redone-for/a1 (set site: text = domain)",
  ]
}

test "one that reads both changed fields is recomputed once, after both" {
  branches = after_domain([set("domain", :call("join", ["domain", "email"]))])
  expect branches.answer([b1_again, b2_again])
    == "domain=mail.example ada@mail.example, email=ada@mail.example"
  expect branches.plan([b1_again, b2_again]).right.steps.size == 3
}

test "a step can't be recomputed from a value that it has overwritten" {
  expect Example([double("price")], [double("price")]).answer([b1_again]) == lost(b1_again, "price")

  ann = [apply("lower", "email")]
  expect Example(ann, [set("name", :call("join", ["name", "email"]))]).answer([b1_again])
    == lost(b1_again, "name")
  expect Example([set("fax", :field("name"))], [set("name", :field("fax"))]).answer([b1_again])
    == lost(b1_again, "name")
}

test "but it can be if the other step replaces that value" {
  expect Example([price_of(7)], [double("price")]).answer([b1_again]) == "price=14"
}

test "a later set isn't taken for the one that a step was recomputed after" {
  branches = Example([price_of(7)], [double("price"), price_of(7)])
  expect branches.answer([b1_again]) == "a1 b2 both_write"
  expect branches.answer([b1_again, :prefer("b2", over: "a1")]) == "price=7"
  expect branches.answer([b1_again, :prefer("a1", over: "b2")]) == "price=14"
}

test "nor can a step be recomputed from a value that its branch went on to overwrite" {
  branches = Example(
    [apply("lower", "email")],
    [add("to", :call("join", ["name", "email"])), set("name", text("Bo"))],
  )
  expect branches.answer([b1_again]) == "a1 b2 stale_read"
  ruling = Ruling.recompute("a1", after: "b2")
  expect branches.answer([b1_again, ruling]) == lost(ruling, "name")
}

test "a later drop of the recomputed field can be preferred, which only cancels the recomputing" {
  branches = after_domain([:drop("domain")])
  expect branches.answer([b1_again]) == "a1 b2 dropped"

  rulings = [b1_again, :prefer("b2", over: "a1")]
  expect branches.answer(rulings) == "email=ada@mail.example"
  expect branches.plan(rulings).right.overruled.is_empty()
}

test "a copy is only recomputed if its field can hold the new type" {
  ann = [set("price", text("free"))]
  expect Example(ann, [:add("cost", :int, :field("price"))]).answer([b1_again])
    == "can't recompute b1 after a1: the new value wouldn't fit the type of cost"
  expect Example(ann, [:add("cost", :json, :field("price"))]).answer([b1_again])
    == "cost=free, price=free"
}

test "only a step whose source reads a field that the other sets can be recomputed" {
  backward = Ruling.recompute("a1", after: "b1")
  expect after_domain([]).answer([backward]) == unfit(backward, :stale_read)
  expect Example([double("price")], [price_of(0)]).answer([b1_again])
    == unfit(b1_again, :both_write)
  expect Example([:drop("fax")], [add("n", :field("fax"))]).answer([b1_again])
    == unfit(b1_again, :dropped)
}

test "recomputing overwrites what the application has stored in the field since" {
  branches = Example(
    [:set("cost", :int, :constant(json.from_int(5)))],
    [:set("price", :int, :call("double", ["cost"]))],
    Sample([("cost", :int), ("price", :int)], `{"cost":1,"price":1}`),
  )
  stored = json.parse(`{"cost":1,"price":555}`).tree()
  expect branches.plan([b1_again]).right.converter().convert(stored, samples.functions).json()
    == `{"cost":5,"price":10}`
}
