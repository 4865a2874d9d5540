// Short ways to write the steps and rulings of an example, and the answers that it expects.

import catchup { Action, CatchUp, Conflict, Reason, Ruling, Source, Step }
import json

pub fn step(id: Str, take action: Action) -> Step { Step { id, action } }

// With the prefix "a", the steps are a1, a2 and so on.
pub fn numbered(prefix: Str, actions: [Action]) -> List<Step> {
  List.filled_by(actions.size, i => step("{prefix}{i + 1}", actions[i]))
}

pub fn text(value: Str) -> Source { :constant(:text(value)) }
pub fn show(arguments: [Text]) -> Source { :call("show", arguments) }
pub const span = Source.call("span", ["start", "end"])

// These three write a text.
pub fn add(path: Str, take source: Source) -> Action { :add(path, :text, source) }
pub fn set(path: Str, take source: Source) -> Action { :set(path, :text, source) }
pub fn apply(function: Str, path: Str) -> Action { set(path, :call(function, [path])) }

pub fn add_label() -> Action { add("label", show(["address"])) }
pub fn double(path: Str) -> Action { :set(path, :int, :call("double", [path])) }
pub fn to_ms(path: Str) -> Action { :set(path, :int, :call("to_ms", [path])) }
pub fn price_of(amount: Int) -> Action { :set("price", :int, :constant(json.from_int(amount))) }

pub const a1_wins = Ruling.prefer("a1", over: "b1")
pub const b1_wins = Ruling.prefer("b1", over: "a1")
pub const b1_again = Ruling.recompute("b1", after: "a1")
pub const b2_again = Ruling.recompute("b2", after: "a1")

pub fn ids(steps: [Step]) -> List<Text> { steps.map(each => each.id) }
pub fn listed(catch_up: CatchUp) -> List<Text> { catch_up.steps.map(each => "{each}") }

// Each conflict's ids and reason, as in "a1 b2 dropped".
pub fn named(found: [Conflict]) -> List<Text> {
  found.map(each => "{each.left.id} {each.right.id} {each.reason.name}")
}

pub fn lost(ruling: Ruling, path: Str) -> Text {
  "can't {ruling}: it needs the data that was in {path}, which some installations have lost"
}

pub fn unfit(ruling: Ruling, reason: Reason) -> Text {
  "can't {ruling}: it doesn't fit their conflict, in which {reason.explanation}"
}
