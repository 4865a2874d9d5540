// The customer records of the examples of rulings, and a short way to write their steps.

import catchup { Action, CatchUp, Converter, Plan, Ruling, Schema, Step }
import json { Tree }
import ./helpers/shorthand { named, numbered }

pub fn common() -> Schema {
  Schema([
    ("email", :text),
    ("fax", :text),
    ("name", :text),
    ("address.city", :text),
    ("price", :int),
  ]) catch problem {
    panic("{problem}")
  }
}

const start =
  `{"address":{"city":"Oslo"},"email":"Ada@Mail.Example","fax":"555","name":"Ada","price":10}`

fn functions(name: Str, arguments: [Tree]) -> Tree? {
  match (name, arguments) {
    ("lower", [:text(text)]) => :text(text.lower_ascii())
    ("upper", [:text(text)]) => :text(text.upper_ascii())
    ("host", [:text(text)]) => :text(try text.cut('@').1)
    ("join", [:text(first), :text(second)]) => :text("{first} {second}")
    ("double", [number]) => json.from_int(try number.as_int() * 2)
    else => none
  }
}

// Ann's steps are a1, a2 and so on, and Bo's are b1, b2.
pub data Branches { ann: List<Step>, bo: List<Step> }

pub fn Branches.new(ann: [Action], bo: [Action]) -> Branches {
  Branches { ann: numbered("a", ann), bo: numbered("b", bo) }
}

// The histories once the installations that are named have caught up.
pub fn Branches.caught_up(self, rulings: [Ruling], ann: Bool = true, bo: Bool = true) -> Branches {
  plan = @plan(rulings)
  Branches {
    ann: if ann { @ann + plan.left.steps } else { @ann },
    bo: if bo { @bo + plan.right.steps } else { @bo },
  }
}

// Expects a plan, and the same one with the branches swapped and the rulings reversed.
pub fn Branches.plan(self, rulings: [Ruling]) -> Plan {
  :merged(plan) = catchup.merge_with_rulings(common(), @ann, @bo, rulings)
    else panic("the answer is {@answer(rulings)}")
  expect catchup.merge_with_rulings(common(), @bo, @ann, rulings.reversed())
    == :merged(Plan { ..plan, left: plan.right, right: plan.left })
  plan
}

// The conflicts, or the refusal, or how the record that both installations get differs from the
// one that they began with.
pub fn Branches.answer(self, rulings: [Ruling]) -> Text {
  outcome = catchup.merge_with_rulings(common(), @ann, @bo, rulings) catch catchup.BadRuling(bad) {
    _ = catchup.merge_with_rulings(common(), @bo, @ann, rulings.reversed()) catch swapped {
      expect "{swapped}" == "{bad}"
      return "{bad}"
    }

    panic("only one order is refused")
  }

  if outcome is :conflicts(found) { return named(found).join(", ") }

  plan = @plan(rulings)
  record = caught_up(@ann, plan.left)
  expect record == caught_up(@bo, plan.right)
  (before, after) = (fields(json.parse(start).tree()), fields(record))
  gone = before.keys().filter(path => not after.has(path)).map(path => "no {path}")
  changed = after.keys().filter(path => before.get(path) != after[path])
  (changed.map(path => "{path}={after[path]}") + gone).join(", ")
}

fn caught_up(own: [Step], catch_up: CatchUp) -> Tree {
  stored = Converter(common(), own).convert(json.parse(start).tree(), functions)
  catch_up.converter().convert(stored, functions)
}

fn fields(record: Tree, prefix: Str = "") -> Map<Text, Text> {
  var found = Map<Text, Text>()
  :object(members) = record else panic("a group is an object")
  for i, name in members.names {
    value = members.values[i]
    found[prefix + name] = if value is :object(_) {
      "group"
    } else {
      value.as_text() else value.json()
    }

    if value is :object(_) {
      for path, each in fields(value, "{prefix}{name}.") { found[path] = each }
    }
  }

  found
}
