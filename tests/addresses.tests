// The record of the examples that pass a group, and a short way to write their steps.

import catchup { Action, Converter, Ruling, Schema, Step }
import json { Tree }
import ./customers { Branches }
import ./helpers/shorthand { named }

pub fn common() -> Schema {
  Schema([
    ("name", :text),
    ("address.city", :text),
    ("address.geo.zone", :text),
    ("address.zip", :optional(:text)),
  ]) catch problem {
    panic("{problem}")
  }
}

const start = `{"name":"Ada","address":{"geo":{"zone":"N"},"city":"Oslo"}}`

fn functions(name: Str, arguments: [Tree]) -> Tree? {
  match (name, arguments) {
    ("upper", [:text(text)]) => :text(text.upper_ascii())
    ("show", _) => :text(arguments.map(value => value.json()).join(" "))
    else => none
  }
}

// The record after one list of steps.
pub fn after(actions: [Action]) -> Tree { run(Branches(actions, []).ann) }

fn run(steps: [Step]) -> Tree {
  Converter(common(), steps).convert(json.parse(start).tree(), functions)
}

pub fn plan(branches: Branches, rulings: [Ruling] = []) -> catchup.Plan {
  :merged(merged) = catchup.merge_with_rulings(common(), branches.ann, branches.bo, rulings)
    else panic("they conflict: {conflicts(branches, rulings)}")
  merged
}

// The record that both installations get.
pub fn merged(branches: Branches, rulings: [Ruling] = []) -> Tree {
  lists = plan(branches, rulings)
  record = lists.left.converter().convert(run(branches.ann), functions)
  expect record == lists.right.converter().convert(run(branches.bo), functions)
  record
}

pub fn conflicts(branches: Branches, rulings: [Ruling] = []) -> Text {
  outcome = catchup.merge_with_rulings(common(), branches.ann, branches.bo, rulings)
  :conflicts(found) = outcome else return ""
  named(found).join(", ")
}
