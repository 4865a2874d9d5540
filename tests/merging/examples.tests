// Examples of merges that have no rulings, and of their conflicts.

import catchup { Action, Plan, Step }
import json
import ../helpers/samples { Example, Sample, numbers }
import ../helpers/shorthand { double, numbered, step }

fn copied(from: Str, to: Str) -> Action { :add(to, :int, :field(from)) }

// Expects a record that went down either branch to end up as `expected`.
fn merged(left: [Step], right: [Step], expected: Str) -> Plan {
  example = Example { ann: left, bo: right, sample: numbers }
  expect example.record().json() == expected
  example.plan()
}

fn conflicts(left: [Step], right: [Step]) -> List<Text> {
  Example { ann: left, bo: right, sample: numbers }.conflicts()
}

test "later steps follow the other branch's renames" {
  left = [step("l1", catchup.rename("g", "h")), step("l2", double("a"))]
  right = [step("r1", catchup.rename("a", "c")), step("r2", copied("g.x", "g.z"))]
  plan = merged(left, right, `{"b":10,"c":2,"h":{"x":100,"y":1000,"z":100}}`)
  expect plan.left.steps == [right[0], step("r2", copied("h.x", "h.z"))]
  expect plan.right.steps == [left[0], step("l2", double("c"))]
  expect plan.schema.paths() == ["b", "c", "h", "h.x", "h.y", "h.z"]
}

test "a step follows its field when two fields trade names" {
  left = [step("l1", :move("a", "t")), step("l2", :move("b", "a")), step("l3", :move("t", "b"))]
  plan = merged(left, [step("r1", double("a"))], `{"a":10,"b":2,"g":{"x":100,"y":1000}}`)
  expect plan.left.steps == [step("r1", double("b"))]
}

test "a step that was copied to the other branch runs once, even under a new name" {
  left = [step("l1", :move("a", "c")), step("fix", double("c"))]
  right = [step("fix", double("a")), step("r1", :drop("g"))]
  plan = merged(left, right, `{"b":10,"c":2}`)
  expect plan.left.steps == [right[1]] and plan.right.steps == [left[0]]
  expect plan.left.already_done.is_empty() and plan.right.already_done.is_empty()
}

test "work that both branches did under different ids is marked as done" {
  left = [step("l1", :add_group("h")), step("l2", :move("a", "h.a")), step("l3", :drop("g.x"))]
  right = [step("r1", :drop("g")), step("r2", :add_group("h")), step("r3", :move("b", "h.b"))]
  plan = merged(left, right, `{"h":{"a":1,"b":10}}`)
  expect plan.left.already_done == ["r2"] and plan.right.already_done == ["l1", "l3"]
}

test "an empty branch catches up by running the other" {
  left = [step("l1", :drop("g"))]
  plan = merged(left, [], `{"a":1,"b":10}`)
  expect plan.left.steps.is_empty() and plan.right.steps == left
}

test "a drop of a field that the other branch reads names both steps, as they were written" {
  left = [step("l1", :move("g", "h")), step("l2", :drop("h.x"))]
  :conflicts(found) =
    catchup.merge(numbers.schema, left, [step("r1", copied("g.x", "c"))]) else panic("they merged")
  expect found.map(conflict => "{conflict}")
    == ["l2 (drop h.x) conflicts with r1 (add c: int = g.x): one drops what the other uses"]
}

test "an earlier conflict over a field's name doesn't hide that it's dropped" {
  left = [step("l1", :move("a", "c")), step("l2", :drop("c"))]
  right = [step("r1", :move("a", "d")), step("r2", copied("d", "e"))]
  expect conflicts(left, right) == ["l1 r1 both_move", "l2 r1 dropped", "l2 r2 dropped"]
}

test "nor does it for a field that both branches added" {
  left = [step("l0", copied("b", "n")), step("l1", :move("n", "c")), step("l2", :drop("c"))]
  right = [step("r0", copied("b", "n")), step("r1", :move("n", "d")), step("r2", double("d"))]
  expect conflicts(left, right) == ["l1 r1 both_move", "l2 r1 dropped", "l2 r2 dropped"]
}

test "nor for one that both added to a group whose name they disagree on" {
  left = [step("l1", :move("g", "c")), step("l2", copied("a", "c.n")), step("l3", :drop("c.n"))]
  right = [
    step("r1", :move("g", "d")),
    step("r2", copied("a", "d.n")),
    step("r3", copied("d.n", "e")),
  ]
  expect conflicts(left, right) == ["l1 r1 both_move", "l3 r3 dropped"]
}

test "nor do two steps that only look the same, after a conflict over a name" {
  for look_alike in [
    Action.add("n", :int, :call("f", ["c", "g.x"])),
    :set("c", :int, :field("g.x")),
  ] {
    left = [step("l1", :move("a", "c")), step("l2", look_alike), step("l3", :drop("g.x"))]
    right = [step("r1", :move("b", "c")), step("r2", look_alike)]
    expect conflicts(left, right).has("l3 r2 dropped")
    expect conflicts(right, left).has("r2 l3 dropped")
  }
}

test "nor two that put a copy in different groups of one name" {
  left = [step("l1", :add_group("h")), step("l2", copied("a", "h.n")), step("l3", :drop("a"))]
  right = [step("r1", :move("g", "h")), step("r2", copied("a", "h.n"))]
  expect conflicts(left, right).has("l3 r2 dropped")
}

test "nor one id for two different reads" {
  for (ours, theirs) in [
    (copied("a", "c"), copied("a", "d")),
    (copied("a", "c"), Action.add("c", :number, :field("a"))),
    (copied("a", "c"), Action.add("c", :int, :call("f", ["a"]))),
  ] {
    left = [step("s", ours), step("l1", :move("a", "p")), step("l2", :drop("p"))]
    right = [step("r1", :move("a", "q")), step("s", theirs.after_move("a", "q"))]
    expect conflicts(left, right).has("l2 s dropped")
  }
}

test "an id that the branches use for different fields doesn't make those one field" {
  left = [step("2", copied("a", "n")), step("l1", :drop("n"))]
  right = [step("1", copied("a", "n")), step("2", copied("b", "m")), step("r1", copied("m", "e"))]
  expect conflicts(left, right) == ["2 2 same_id"]
  expect conflicts(right, left) == ["2 2 same_id"]
  expect conflicts(left, right[1..]) == ["2 2 same_id"]
}

test "a field that one id adds under one name is one field, even if the step was amended" {
  left = [step("s", copied("a", "n")), step("l1", :move("n", "c")), step("l2", :drop("c"))]
  right = [step("s", copied("b", "n")), step("r1", :move("n", "d")), step("r2", double("d"))]
  expect conflicts(left, right).has("l2 r2 dropped")
}

test "a name that's added twice is two fields" {
  again = [copied("a", "n"), :move("n", "m"), copied("a", "n")]
  left = numbered("l", again + [:drop("n")])
  right = numbered("r", again)
  expect conflicts(left, right + [step("r4", double("m"))]).is_empty()
  expect conflicts(left, right + [step("r4", double("n"))]) == ["l4 r4 dropped"]
}

test "adds of different constants aren't taken for each other" {
  (zero, one) = (
    Action.add("n", :int, :constant(json.from_int(0))),
    Action.add("n", :int, :constant(json.from_int(1))),
  )
  left = [step("l1", zero), step("l2", :move("n", "m")), step("l3", one), step("l4", :drop("n"))]
  right = [step("r1", one), step("r2", :move("n", "d")), step("r3", double("d"))]
  expect conflicts(left, right).has("l4 r3 dropped")
}

test "each argument of a function counts as a read" {
  left = [step("l1", :move("a", "c")), step("l2", :drop("c"))]
  right = [step("r1", :move("a", "d")), step("r2", :add("n", :int, :call("f", ["b", "d"])))]
  expect conflicts(left, right).has("l2 r2 dropped")
}

test "a field can be dropped after a read that both branches made" {
  left = [step("l1", copied("a", "c")), step("l2", :drop("a"))]
  _ = merged(left, [step("r1", copied("a", "c"))], `{"b":10,"c":1,"g":{"x":100,"y":1000}}`)
}

test "a field that both branches added can be dropped by one" {
  right = [step("r1", copied("a", "c")), step("r2", :drop("c"))]
  _ = merged([step("l1", copied("a", "c"))], right, `{"a":1,"b":10,"g":{"x":100,"y":1000}}`)
}

test "a change that both branches make through a scratch field is made once" {
  actions = [Action.add("t", :int, :call("double", ["a"])), :drop("a"), :move("t", "a")]
  (left, right) = (numbered("l", actions), numbered("r", actions))
  _ = merged(left, right, `{"a":2,"b":10,"g":{"x":100,"y":1000}}`)
}

test "each conflict is listed" {
  left = [step("l1", double("a")), step("l2", :drop("b"))]
  right = [step("r1", copied("b", "c")), step("r2", copied("a", "d")), step("r3", double("b"))]
  expect conflicts(left, right) == ["l1 r2 stale_read", "l2 r1 dropped", "l2 r3 dropped"]
}

test "a pair that conflicts for two reasons is listed once" {
  expect conflicts([step("s", :drop("a"))], [step("s", copied("a", "c"))]) == ["s s dropped"]
}

test "a shared step conflicts with one that only one branch ran before it" {
  shared = step("fix", double("a"))
  expect conflicts([step("l1", copied("a", "c")), shared], [shared]) == ["l1 fix stale_read"]
  expect conflicts([shared, step("l1", copied("a", "c"))], [shared]).is_empty()
}

test "an id is never run again, even if its work cancels out against another step's" {
  left = [step("s", copied("a", "c"))]
  right = [step("r1", copied("a", "c")), step("r2", :drop("c")), left[0]]
  expect conflicts(left, right) == ["s s same_id"]
}

test "two ids that both add the tax conflict, even across a rename" {
  left = [
    step("l1", :move("a", "total")),
    step("l2", :set("total", :int, :call("add", ["b", "total"]))),
  ]
  right = [step("r1", :set("a", :int, :call("add", ["b", "a"])))]
  expect conflicts(left, right) == ["l2 r1 both_write"]
}

test "a branch that can't run by itself is refused" {
  _ = catchup.merge(
    numbers.schema,
    [],
    [step("r1", :drop("a")), step("r2", double("a"))],
  ) catch bad {
    expect "{bad}" == "right branch, step r2 (set a: int = double(a)): a doesn't exist"
    return
  }

  expect false
}

test "a field isn't taken for the group that the other branch put at its path" {
  left = [step("l1", copied("a", "n")), step("l2", :add("m", :int, :call("double", ["n"])))]
  right = [step("r1", :move("g", "n")), step("r2", :move("n.x", "x"))]
  expect conflicts(left, right) == ["l1 r1 both_write", "l2 r1 stale_read"]
}

test "each pair that conflicts over one field is listed, whatever it has been renamed to" {
  branches = Example(
    [double("price"), catchup.rename("price", "cost"), :drop("cost")],
    [catchup.rename("price", "amount"), double("amount")],
    Sample([("price", :int)], `{"price":10}`),
  )
  expect branches.conflicts()
    == ["a1 b2 both_write", "a2 b1 both_move", "a3 b1 dropped", "a3 b2 dropped"]
}
