// Recomputes a step that passes a group after each of 2,000 steps that add to that group, converts
// a record down both routes, and merges the whole histories again.
import catchup { Converter, Ruling, Schema, Step }
import json { Tree }

const size = 2_000

// This only has an answer before all of the adds, or after them.
fn count(_name: Str, arguments: [Tree]) -> Tree? {
  :object(members) = arguments[0] else return none
  if [1, size + 1].has(members.names.size) { json.from_int(members.names.size) } else { none }
}

fn main() {
  common = Schema([("g.first", :json)])
  left =
    List.filled_by(size, i => Step { id: "l{i}", action: :add("g.f{i}", :json, :constant(:null)) })
  right: List<Step> = [Step { id: "r", action: :add("n", :int, :call("count", ["g"])) }]
  rulings = left.map(step => Ruling.recompute("r", after: step.id))

  start = Clock.monotonic()
  :merged(plan) =
    catchup.merge_with_rulings(common, left, right, rulings) else panic("a conflict is left")
  for (own, catch_up) in [(left, plan.left), (right, plan.right)] {
    stored = Converter(common, own).convert(json.from_members([]), count)
    converted = catch_up.converter().convert(stored, count)
    if converted.at("n").as_int() != size + 1 { panic("the function wasn't given every field") }
  }

  converted = Clock.monotonic()
  Console.print("settled and converted in {converted - start}")

  (whole_left, whole_right) = (left + plan.left.steps, right + plan.right.steps)
  :merged(again) = catchup.merge_with_rulings(common, whole_left, whole_right, rulings)
    else panic("the whole histories conflict")
  if not (again.left.steps + again.right.steps).is_empty() { panic("a step would run again") }
  Console.print("merged again in {Clock.monotonic() - converted}")
}
