// Checks catch-ups that recompute a value which the converted record doesn't depend on.

import catchup { Action, Ruling, Schema, Step }
import ./customers { Branches }
import ./samples { Sample }

fn times(record: Str = `{"start":10,"end":25}`) -> Sample {
  Sample { schema: Schema([("start", :int), ("end", :int)]), record }
}

fn to_ms(path: Str) -> Action { :set(path, :int, :call("to_ms", [path])) }

const span = catchup.Source.call("span", ["start", "end"])
const b1_twice: List<Ruling> = [:recompute("b1", after: "a1"), :recompute("b1", after: "a2")]
const in_ms = `{"end":25000,"length":15000,"start":10000}`

// Ann changes the unit of each time, while Bo adds the length and then does these.
fn after_length(later: [Action]) -> Branches {
  Branches([to_ms("start"), to_ms("end")], [Action.add("length", :int, span)] + later)
}

test "a step that's recomputed twice needs no answer for what it's given in between" {
  expect times().merged(after_length([]), b1_twice) == in_ms
}

test "nor does one that's recomputed from its value" {
  branches = after_length([:add("twice", :int, :call("double", ["length"]))])
  rulings = b1_twice + [:recompute("b2", after: "a1"), :recompute("b2", after: "a2")]
  expect times().merged(branches, rulings)
    == `{"end":25000,"length":15000,"start":10000,"twice":30000}`
}

fn saved() -> List<Step> {
  [
    Step { id: "b1", action: :add("length", :int, span) },
    Step { id: "a1", action: to_ms("start") },
    Step { id: "b1/redone-for/a1", action: :set("length", :int, span) },
    Step { id: "a2", action: to_ms("end") },
    Step { id: "b1/redone-for/a2", action: :set("length", :int, span) },
  ]
}

test "a saved history that recomputes it twice has nothing more to run" {
  branches = after_length([])
  plan = times().plan(saved(), branches.ann + branches.bo, b1_twice)
  expect plan.left.steps.is_empty() and plan.right.steps.is_empty()
}

test "an installation that's in between can run the step itself, if it's then recomputed" {
  expect times().caught_up(after_length([]).ann[..1], saved(), b1_twice) == in_ms
}
