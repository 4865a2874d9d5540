// Settles 2,000 conflicts between two branches of 2,000 steps, and merges the whole histories
// again.
import catchup { Action, Ruling, Schema, Step, Type }

const size = 2_000

// Each field has one conflict, and the three kinds of ruling take turns.
fn dispute(i: Int) -> (Action, Action, Ruling) {
  (field, a, b) = ("f{i}", "l{i}", "r{i}")
  match i % 3 {
    0 => (:move(field, "left{i}"), :move(field, "right{i}"), :prefer(a, over: b))
    1 => (:add_group("n{i}"), :move(field, "n{i}"), :keep_both(a, b, name: "kept{i}"))
    else => (
      :set(field, :int, :call("add_one", [field])),
      :add("copy{i}", :int, :field(field)),
      :recompute(b, after: a),
    )
  }
}

fn main() {
  names = List.filled_by(size, i => "f{i}")
  common = Schema(names.map(name => (name[..], Type.int)))
  left = List.filled_by(size, i => Step { id: "l{i}", action: dispute(i).0 })
  right = List.filled_by(size, i => Step { id: "r{i}", action: dispute(i).1 })
  rulings = List.filled_by(size, i => dispute(i).2)

  start = Clock.monotonic()
  :merged(plan) =
    catchup.merge_with_rulings(common, left, right, rulings) else panic("a conflict is left")
  merged = Clock.monotonic()
  Console.print("settled in {merged - start}")

  (whole_left, whole_right) = (left + plan.left.steps, right + plan.right.steps)
  :merged(again) = catchup.merge_with_rulings(common, whole_left, whole_right, rulings)
    else panic("the whole histories conflict")
  if not plan.unused.is_empty() { panic("a ruling wasn't used") }
  if not (again.left.steps + again.right.steps).is_empty() { panic("a step would run again") }
  Console.print("merged again in {Clock.monotonic() - merged}")
}
