// Checks the README's list of the conflicts that no ruling can settle.

import catchup { Action, Ruling, Step }
import ../helpers/disputes { answer }

fn actions() -> List<Action> {
  var all: List<Action> = [
    :add_group("n"),
    :add("n", :json, :field("a")),
    :add("g.n", :json, :field("g.a")),
    :move("a", "n"),
    :move("g.a", "n"),
    :move("ab", "g.n"),
    :move("g", "h.g"),
    :move("h", "g.h"),
    :drop("a"),
    :drop("g"),
    :drop("g.k"),
    :add("n", :json, :call("f", ["g"])),
    :add("g.n", :json, :call("f", ["g"])),
    :set("g.k.d", :json, :call("f", ["g"])),
    :set("g.a", :text, :field("a")),
  ]

  for field in ["a", "g.a"] {
    for reads in [[], ["a"], ["g.a"], ["a", "g.a"], ["g"], ["g.k"], ["a", "g"]] {
      for function in ["f", "g"] {
        all.push(:set(field, :json, :call(function, reads.map(path => Text(path)))))
      }
    }
  }

  all
}

fn reads(action: Action, field: Str) -> Bool {
  action.reads().any(path => field == path or field.starts_with("{path}."))
}

fn is_dead_end(a: Action, b: Action) -> Bool {
  :set(field, _, source) = b else return false
  match a {
    :drop(root) => field != root and not field.starts_with("{root}.")
    :set(other, _, _) if other == field => a != b and reads(a, field) and reads(b, field)
    :set(other, type, _) => reads(b, other)
      and (reads(b, field) or reads(a, field) or (source is :field(_) and type != :text))
    else => false
  }
}

test "some ruling settles each conflict between two steps, but for those that the README lists" {
  rulings = [("l", "r"), ("r", "l")].flat_map(((a, b)) => [
    Ruling.prefer(a, over: b),
    :keep_both(a, b, name: "new"),
    :recompute(b, after: a),
  ])

  var dead_ends = 0
  for a in actions() {
    for b in actions() {
      (left, right) = ([Step { id: "l", action: a }], [Step { id: "r", action: b }])
      if answer(left, right, []) is :answered(:merged(_)) { continue }

      is_settled = rulings.any(ruling => answer(left, right, [ruling]) is :answered(:merged(_)))
      expect is_settled == not (is_dead_end(a, b) or is_dead_end(b, a))
      if not is_settled { dead_ends += 1 }
    }
  }

  expect dead_ends > 20
}
