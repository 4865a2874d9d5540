// Checks later merges with the same rulings, which are given each branch's whole history.

import catchup { Ruling, rename }
import ../helpers/samples { Example }
import ../helpers/shorthand { add, apply, ids, listed, step, text }

const recomputes: List<Ruling> = [:recompute("b1", after: "a1"), :recompute("b2", after: "a1")]

fn domains() -> Example {
  Example(
    [apply("lower", "email")],
    [add("domain", :call("host", ["email"])), add("site", :field("domain"))],
  )
}

const keep = Ruling.keep_both("a1", "b1", name: "billing")

fn statuses() -> Example {
  Example([add("status", text("new"))], [add("status", :field("fax"))])
}

test "once both have caught up, only the new work is run" {
  var branches = domains().caught_up(recomputes)
  branches.ann.push(step("a2", rename("domain", "mail_host")))
  branches.bo.push(step("b3", :drop("email")))
  expect branches.answer(recomputes) == "mail_host=mail.example, site=mail.example, no email"

  plan = branches.plan(recomputes)
  expect ids(plan.left.steps) == ["b3"] and ids(plan.right.steps) == ["a2"]
  expect plan.left.already_done == ["b1/redone-for/a1", "b2/redone-for/a1"]
  expect plan.unused.is_empty()
}

test "a field can be dropped after it was read to recompute another" {
  for has_bo_caught_up in [true, false] {
    var branches = domains().caught_up(recomputes, bo: has_bo_caught_up)
    branches.ann.push(step("a2", :drop("email")))
    expect branches.answer(recomputes) == "domain=mail.example, site=mail.example, no email"
  }
}

test "new work on a branch that hasn't caught up can clash with a ruling's" {
  var branches = domains().caught_up(recomputes, bo: false)
  branches.bo.push(step("b3", add("url", :field("site"))))
  expect branches.answer(recomputes) == "a1 b3 stale_read"
}

test "a field that was kept is one field on both branches, so no conflict hides its drop" {
  var branches = statuses().caught_up([keep])
  branches.ann += [step("a2", rename("billing", "p")), step("a3", :drop("p"))]
  branches.bo += [step("b2", rename("billing", "q")), step("b3", add("n", :field("q")))]
  expect branches.answer([keep]) == "a2 b2 both_move, a3 b2 dropped, a3 b3 dropped"
}

test "an overruled id is listed again, and its read doesn't stop a drop" {
  rulings = [Ruling.prefer("a1", over: "b1")]
  var branches = statuses().caught_up(rulings)
  branches.ann.push(step("a2", :drop("fax")))
  expect branches.answer(rulings) == "status=new, no fax"
  expect branches.plan(rulings).left.overruled == ["b1"]
}

test "a drop stays a conflict until a ruling names the reader, even one whose work is done" {
  branches =
    Example([add("n", text("new")), :drop("fax")], [rename("fax", "n"), rename("n", "fax")])
  first = Ruling.prefer("a1", over: "b1")
  expect branches.answer([first]) == "a2 b2 dropped"
  expect branches.answer([first, :prefer("x1", over: "b2")]) == "a2 b2 dropped"
  expect branches.answer([first, :prefer("a2", over: "b2")]) == "n=new, no fax"
}

test "but once its branch has caught up, such a reader doesn't stop a new drop" {
  rulings = [Ruling.prefer("a1", over: "b1")]
  var branches =
    Example([add("n", text("new"))], [rename("fax", "n"), rename("n", "fax")]).caught_up(rulings)
  branches.ann.push(step("a2", :drop("fax")))
  expect branches.answer(rulings) == "n=new, no fax"
}

test "a step that was copied to both branches isn't taken for a sign of catching up" {
  copied = step("s1", add("z", text("0")))
  apart = Example(
    [rename("name", "telefax"), :drop("fax")],
    [rename("fax", "telefax"), rename("telefax", "fax")],
  )
  branches = Example { ann: apart.ann + [copied], bo: apart.bo + [copied] }
  first = Ruling.prefer("a1", over: "b1")
  expect branches.answer([first]) == "a2 b2 dropped"

  both = [first, :prefer("a2", over: "b2")]
  expect branches.answer(both) == "telefax=Ada, z=0, no fax, no name"
  expect branches.plan(both).unused.is_empty()
}

test "a third branch conflicts with the step that a ruling's step was made for" {
  bo = domains().caught_up(recomputes).bo
  branches = Example { ann: domains().bo + [step("c1", add("url", :field("site")))], bo }
  expect branches.answer(recomputes) == "c1 a1 stale_read"

  more = recomputes + [:recompute("c1", after: "a1")]
  expect branches.answer(more).ends_with("url=mail.example")
  expect listed(branches.plan(more).left).last() == "c1/redone-for/a1 (set url: text = site)"
}

test "an author's step can't take the id of a ruling's" {
  taken = step("b1/renamed-for/a1", add("n", text("mine")))
  refusal = "can't {keep}: it needs the id b1/renamed-for/a1, which another step has"
  expect Example { ..statuses(), ann: [taken] + statuses().ann }.answer([keep]) == refusal
  expect Example { ..statuses(), bo: [taken] + statuses().bo }.answer([keep]) == refusal
}
