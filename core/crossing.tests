import ./schemas { Schema }
import ./steps { Action }

fn three_groups() -> Schema { Schema([("a.x", :int), ("b.x", :int), ("c.x", :int)]) }

fn repeated(prefix: Str, actions: [Action], count: Size) -> List<Step> {
  List.filled_by(count, i => Step { id: "{prefix}{i}", action: actions[i % actions.size] })
}

// The most names in a path of any move, once it has crossed the other branch.
fn deepest_move(left: [Step], right: [Step]) -> Int {
  _ = three_groups().after(left)
  _ = three_groups().after(right)
  crossed = cross(left, right)
  var deepest = 0
  for step in crossed.left + crossed.right {
    if step?.action is some(:move(from, to)) {
      deepest = max(deepest, max(from.split('.').count(), to.split('.').count()))
    }
  }

  deepest
}

test "conflicting moves of three groups don't pile up into ever longer paths" {
  left: List<Action> = [
    :move("a", "c.c"),
    :move("c", "a"),
    :move("b", "a.c.d"),
    :move("a.c.d", "c"),
    :move("a.c", "b"),
  ]
  right: List<Action> = [:move("c", "b.a"), :move("b", "c"), :move("c.a", "b")]
  expect deepest_move(repeated("l", left, 48), repeated("r", right, 48)) <= 4
}
