// The schemas and records that examples start from, and the one way to merge an example's branches
// and convert its record down both routes.

import catchup { Action, BadRuling, Converter, Outcome, Plan, Ruling, Schema, Step, Type }
import json { Tree }
import ./shorthand { named, numbered }

pub data Sample { schema: Schema, record: Text }

pub fn Sample.new(fields: [(Str, Type)], record: Str) -> Sample {
  Sample { schema: Schema(fields) catch problem { panic("{problem}") }, record }
}

pub const customers = Sample(
  [("email", :text), ("fax", :text), ("name", :text), ("address.city", :text), ("price", :int)],
  `{"address":{"city":"Oslo"},"email":"Ada@Mail.Example","fax":"555","name":"Ada","price":10}`,
)

pub const addresses = Sample(
  [
    ("name", :text),
    ("address.city", :text),
    ("address.geo.zone", :text),
    ("address.zip", :optional(:text)),
  ],
  `{"name":"Ada","address":{"geo":{"zone":"N"},"city":"Oslo"}}`,
)

pub const numbers = Sample(
  [("a", :int), ("b", :int), ("g.x", :int), ("g.y", :int)],
  `{"a":1,"b":10,"g":{"x":100,"y":1000}}`,
)

pub const times = Sample([("start", :int), ("end", :int)], `{"start":10,"end":25}`)

pub fn functions(name: Str, arguments: [Tree]) -> Tree? {
  match (name, arguments) {
    ("lower", [:text(text)]) => :text(text.lower_ascii())
    ("upper", [:text(text)]) => :text(text.upper_ascii())
    ("host", [:text(text)]) => :text(try text.cut('@').1)
    ("join", [:text(first), :text(second)]) => :text("{first} {second}")
    ("show", _) => :text(arguments.map(value => value.json()).join(" "))
    ("double", [number]) => json.from_int(try number.as_int() * 2)
    ("to_ms", [seconds]) => json.from_int(try seconds.as_int() * 1_000)
    ("span", [start, end]) => json.from_int(try Size.of(try end.as_int() - try start.as_int()))
    else => none
  }
}

// The record after one list of steps.
pub fn Sample.run(self, steps: [Step]) -> Tree {
  Converter(@schema, steps).convert(json.parse(@record).tree(), functions)
}

pub fn Sample.after(self, actions: [Action]) -> Tree { @run(numbered("a", actions)) }

// Two histories to merge. Ann's is on the left.
pub data Example { ann: List<Step>, bo: List<Step>, sample: Sample = customers }

// Ann's steps are a1, a2 and so on, and Bo's are b1, b2.
pub fn Example.new(ann: [Action], bo: [Action], sample: Sample = customers) -> Example {
  Example { ann: numbered("a", ann), bo: numbered("b", bo), sample }
}

pub fn Example.swapped(self) -> Example { Example { ..self, ann: @bo, bo: @ann } }

fn Example.outcome(self, rulings: [Ruling]) -> Outcome {
  outcome = catchup.merge_with_rulings(@sample.schema, @ann, @bo, rulings)
  if rulings.is_empty() { expect catchup.merge(@sample.schema, @ann, @bo) == outcome }
  outcome
}

pub fn Example.conflicts(self, rulings: [Ruling] = []) -> List<Text> {
  if @outcome(rulings) is :conflicts(found) { named(found) } else { [] }
}

// Expects a plan, and the same one with the branches swapped and the rulings reversed.
pub fn Example.plan(self, rulings: [Ruling] = []) -> Plan {
  :merged(plan) = @outcome(rulings) else panic("they conflict: {@conflicts(rulings)}")
  expect @swapped().outcome(rulings.reversed())
    == :merged(Plan { ..plan, left: plan.right, right: plan.left })
  plan
}

// The histories once the installations that are named have caught up.
pub fn Example.caught_up(self, rulings: [Ruling], ann: Bool = true, bo: Bool = true) -> Example {
  plan = @plan(rulings)
  Example {
    ..self,
    ann: if ann { @ann + plan.left.steps } else { @ann },
    bo: if bo { @bo + plan.right.steps } else { @bo },
  }
}

// The record that Ann's installation gets by catching up.
pub fn Example.anns_record(self, rulings: [Ruling]) -> Tree {
  @plan(rulings).left.converter().convert(@sample.run(@ann), functions)
}

// The record that both installations get.
pub fn Example.record(self, rulings: [Ruling] = []) -> Tree {
  record = @anns_record(rulings)
  expect record.json() == @swapped().anns_record(rulings).json()
  record
}

// The conflicts, or the refusal, or how the record that both installations get differs from the
// one that they began with.
pub fn Example.answer(self, rulings: [Ruling] = []) -> Text {
  found = @conflicts(rulings) catch BadRuling(bad) {
    expect @swapped().outcome(rulings.reversed()) fails BadRuling(swapped) and swapped == bad
    return "{bad}"
  }

  if not found.is_empty() { return found.join(", ") }

  (before, after) = (fields(json.parse(@sample.record).tree()), fields(@record(rulings)))
  gone = before.keys().filter(path => not after.has(path)).map(path => "no {path}")
  changed = after.keys().filter(path => before.get(path) != after[path])
  (changed.map(path => "{path}={after[path]}") + gone).join(", ")
}

fn fields(record: Tree, prefix: Str = "") -> Map<Text, Text> {
  var found = Map<Text, Text>()
  :object(members) = record else panic("a group is an object")
  for i, name in members.names {
    value = members.values[i]
    found[prefix + name] = if value is :object(_) {
      "group"
    } else {
      value.as_text() else value.json()
    }

    if value is :object(_) {
      for path, each in fields(value, "{prefix}{name}.") { found[path] = each }
    }
  }

  found
}
