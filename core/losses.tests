import ../tests/helpers/shorthand { numbered }

fn show(group: Str) -> Action { :add("label", :text, :call("show", [group])) }

// The positions of each left step and right step of which one drops what the other reads.
fn losses_of(on_left: [Action], on_right: [Action]) -> List<(Size, Size)> {
  common = Schema([("a", :int), ("g.a", :int), ("g.k.a", :int), ("ga", :int)])
  (left, right) = (numbered("l", on_left), numbered("r", on_right))
  find(common, left, right, find_twins(common, left, right)).map(each => (each.left, each.right))
}

test "a step that passes a group reads all that's in it, and nothing else" {
  for path in ["g", "g.a", "g.k", "g.k.a"] {
    expect losses_of([show("g")], [:drop(path)]) == [(0, 0)]
  }

  expect losses_of([show("g.k")], [:drop("g.a"), :drop("ga"), :drop("a")]).is_empty()
  expect losses_of([:move("g", "h")], [:drop("g.a")]).is_empty()
}

test "that's what the group holds on its own branch, wherever the other has put it" {
  expect losses_of([show("g")], [:move("g.k.a", "b"), :drop("b")]) == [(0, 1)]
  expect losses_of([:move("a", "g.b"), show("g")], [:drop("a")]) == [(0, 0), (1, 0)]
  expect losses_of([:drop("g.a"), show("g")], [:drop("g.a")]).is_empty()
}

test "both branches only made the same read if the group held the same fields" {
  expect losses_of([show("g")], [show("g"), :drop("g.a")]).is_empty()
  expect losses_of([show("g")], [:drop("g.a"), show("g")]) == [(0, 0)]
}
