import ./paths { Path }

fn zero(path: Str) -> Action { :set(path, :json, :constant(:null)) }
fn double(path: Str) -> Action { :set(path, :int, :call("double", [path])) }
fn add_tax(arguments: [Path]) -> Action { :set("total", :int, :call("add", arguments)) }
fn copied(from: Str, to: Str) -> Action { :add(to, :int, :field(from)) }

// What's left of each step once the other has run, or why they conflict.
fn outcome(a: Action, b: Action, b_id: Str = "b") -> Text {
  var left: Step? = Step { id: "a", action: a }, right: Step? = Step { id: b_id, action: b }
  if adjust(edit left, edit right) is :conflict(reason) { return reason.name }
  [left, right].map(step => if step is some(kept) { "{kept.action}" } else { "-" }).join("; ")
}

test "steps on different fields, or that only read the same one, are left alone" {
  expect outcome(:drop("a"), :drop("ab")) == "drop a; drop ab"
  expect outcome(copied("a", "b"), copied("a", "c")) == "add b: int = a; add c: int = a"
  expect outcome(:move("g.a", "a"), :move("b", "g.b")) == "move g.a to a; move b to g.b"
}

test "a step follows the other's move" {
  expect outcome(:move("a", "b"), double("a")) == "move a to b; set b: int = double(b)"
  expect outcome(copied("g.a", "g.b"), :move("g", "h")) == "add h.b: int = h.a; move g to h"
  expect outcome(:move("g", "h"), :drop("g.a")) == "move g to h; drop h.a"
  expect outcome(:move("g", "h"), :move("g.a", "a")) == "move g to h; move h.a to a"
  expect outcome(:move("a", "g.a"), :move("g", "h")) == "move a to h.a; move g to h"
}

test "work that both steps do is done once" {
  expect outcome(double("a"), double("a"), b_id: "a") == "-; -"
  expect outcome(copied("a", "b"), copied("a", "b")) == "-; -"
  expect outcome(:move("a", "b"), :move("a", "b")) == "-; -"
  expect outcome(:drop("g"), :drop("g.a")) == "drop g; -"
  expect outcome(:drop("g.a"), :drop("g")) == "-; drop g"
}

fn conflict(a: Action, b: Action) -> Text {
  expect outcome(a, b) == outcome(b, a)
  outcome(a, b)
}

test conflict {
  :drop("a"), copied("a", "b")         => "dropped"
  :drop("g"), copied("g.a", "b")       => "dropped"
  :drop("g"), copied("a", "g.a")       => "dropped"
  :drop("a"), zero("a")                => "dropped"
  :drop("a"), :move("a", "b")          => "dropped"
  :drop("g"), :move("g.a", "a")        => "dropped"
  :drop("g"), :move("a", "g.a")        => "dropped"
  zero("a"), copied("a", "b")          => "stale_read"
  zero("a"), double("a")               => "both_write"
  double("a"), double("a")             => "both_write"
  :move("a", "c"), :move("b", "c")     => "both_write"
  :move("a", "c"), :add_group("c")     => "both_write"
  :move("a", "b"), :move("a", "c")     => "both_move"
  :move("g", "h.g"), :move("h", "g.h") => "cycle"
}

test "two ids that build on a field conflict, wherever it comes among the arguments" (
  others: [Text],
) {
  arguments = others.filter(path => path != "total")
  expect conflict(add_tax(arguments), add_tax(arguments)) == "-; -"
  for at in 0..=arguments.size {
    action = add_tax(arguments[..at] + ["total"] + arguments[at..])
    expect conflict(action, action) == "both_write"
  }
}

expect outcome(:drop("a"), :drop("b"), b_id: "a") == "same_id"

fn shown(group: Str, at: Str = "n") -> Action { :add(at, :text, :call("show", [group])) }

test "a step that passes a group follows it, or a group that holds it" {
  expect outcome(:move("g", "h"), shown("g")) == "move g to h; add n: text = show(h)"
  expect outcome(shown("g.k", at: "g.k.n"), :move("g", "h.g"))
    == "add h.g.k.n: text = show(h.g.k); move g to h.g"
  expect outcome(shown("g.k"), :move("g.ka", "g.b")) == "add n: text = show(g.k); move g.ka to g.b"
}

test "it conflicts with any change inside the group" {
  for inner in ["g.a", "g.k.a"] {
    expect conflict(shown("g"), :drop(inner)) == "dropped"
    for change in [
      zero(inner),
      copied("a", inner),
      :add_group(inner),
      :move(inner, "g.b"),
      :move(inner, "b"),
      :move("b", inner),
    ] {
      expect conflict(shown("g"), change) == "stale_read"
    }
  }
}

test "a set inside the group that it passes builds on its field, and an add doesn't" {
  rebuilt = Action.set("g.a", :text, :call("show", ["g"]))
  expect conflict(rebuilt, rebuilt) == "both_write"
  expect conflict(shown("g", at: "g.n"), shown("g", at: "g.n")) == "-; -"
}
