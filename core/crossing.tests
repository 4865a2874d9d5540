import random
import ./steps { Action }

fn three_groups() -> Schema { Schema([("a.x", :int), ("b.x", :int), ("c.x", :int)]) }

fn repeated(prefix: Str, actions: [Action], count: Size) -> List<Step> {
  List.filled_by(count, i => Step { id: "{prefix}{i}", action: actions[i % actions.size] })
}

// The most names in a path of any move, once it has crossed the other branch.
fn deepest_move(left: [Step], right: [Step]) -> Int {
  _ = three_groups().after(left)
  _ = three_groups().after(right)
  crossed = cross(three_groups(), left, right)
  var deepest = 0
  for step in crossed.left + crossed.right {
    if step?.action is some(:move(from, to)) {
      deepest = max(deepest, max(from.split('.').count(), to.split('.').count()))
    }
  }

  deepest
}

test "conflicting moves of three groups don't pile up into ever longer paths" {
  left: List<Action> = [
    :move("a", "c.c"),
    :move("c", "a"),
    :move("b", "a.c.d"),
    :move("a.c.d", "c"),
    :move("a.c", "b"),
  ]
  right: List<Action> = [:move("c", "b.a"), :move("b", "c"), :move("c.a", "b")]
  expect deepest_move(repeated("l", left, 48), repeated("r", right, 48)) <= 4
}

// Moves of any field or group, to anywhere that it can go.
fn random_moves(prefix: Str, count: Size, edit rng: random.Rng) -> List<Step> {
  var schema = three_groups(), moves = List<Step>()
  while moves.size < count {
    existing = schema.paths()
    group: Text = if rng.below(3) == 0 { "" } else { existing[rng.below(existing.size)] + "." }
    to = group + ["a", "b", "c"][rng.below(3)]
    step = Step {
      id: "{prefix}{moves.size}",
      action: :move(existing[rng.below(existing.size)], to),
    }

    schema = (copy schema).after([step]) catch _ { continue }
    moves.push(step)
  }

  moves
}

test "no move is left with a path that has more groups than there are" (seed: u32) {
  var rng = random.new(seed)
  left = random_moves("l", 40, edit rng)
  expect deepest_move(left, random_moves("r", 40, edit rng)) <= 4
}

test "a move through all of the groups, old and new, is still followed after a conflict" {
  left = repeated("l", [:drop("a.x"), :move("a", "b.a")], 2)
  right = repeated(
    "r",
    [
      :move("a.x", "x"),
      :add_group("d"),
      :move("c", "a.c"),
      :move("d", "a.c.d"),
      :move("b.x", "a.c.d.x"),
    ],
    5,
  )
  expect cross(three_groups(), left, right).right[4]?.action == Action.move("b.x", "b.a.c.d.x")
}
