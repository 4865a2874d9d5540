// Ann and Bo each migrate the same customer records. One shop ran Ann's steps and another ran Bo's,
// and each catches up. Then a third branch turns out to conflict with Bo's.
import catchup { Converter, Schema, Step }
import json { Tree }

const anns_steps: List<Step> = [
  Step { id: "ann-1", action: catchup.rename("name", "full_name") },
  Step { id: "ann-2", action: :add_group("address") },
  Step { id: "ann-3", action: :move("city", "address.city") },
]

const bos_steps: List<Step> = [
  Step { id: "bo-1", action: :set("city", :text, :call("upper", ["city"])) },
  Step { id: "bo-2", action: :add("label", :text, :call("join", ["name", "city"])) },
  Step { id: "bo-3", action: :drop("fax") },
]

const cys_steps: List<Step> = [
  Step { id: "cy-1", action: :add("phone", :optional(:text), :field("fax")) },
]

fn functions(name: Str, arguments: [Tree]) -> Tree? {
  match (name, arguments) {
    ("upper", [:text(text)]) => :text(text.upper_ascii())
    ("join", [:text(first), :text(second)]) => :text("{first}, {second}")
    else => none
  }
}

fn show_merge(common: Schema, left: [Step], right: [Step]) {
  match catchup.merge(common, left, right) {
    :conflicts(conflicts) => for conflict in conflicts { Console.print("{conflict}") }
    :merged(plan) => {
      show_shop(common, left, plan.left)
      show_shop(common, right, plan.right)
    }
  }
}

fn show_shop(common: Schema, own_steps: [Step], catch_up: catchup.CatchUp) {
  original = json.parse(`{"name":"Ada","city":"Oslo","fax":null}`).tree()
  stored = Converter(common, own_steps).convert(original, functions)
  Console.print("A shop that has {stored.json()}")
  for step in catch_up.steps { Console.print("  runs {step}") }
  Console.print("  and gets {catch_up.converter().convert(stored, functions).json()}")
}

fn main() {
  common = Schema([("name", :text), ("city", :text), ("fax", :optional(:text))])
  show_merge(common, anns_steps, bos_steps)
  show_merge(common, cys_steps, bos_steps)
}
