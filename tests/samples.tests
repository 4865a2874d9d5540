// Merges that need a schema and a record of their own.

import catchup { Converter, Plan, Ruling, Schema, Step }
import json { Tree }
import ./customers { Branches }

pub data Sample { schema: Schema, record: Text }

fn functions(name: Str, arguments: [Tree]) -> Tree? {
  match (name, arguments) {
    ("show", [value]) => :text(value.json())
    ("double", [number]) => json.from_int(try number.as_int() * 2)
    ("to_ms", [seconds]) => json.from_int(try seconds.as_int() * 1_000)
    ("span", [start, end]) => json.from_int(try Size.of(try end.as_int() - try start.as_int()))
    else => none
  }
}

pub fn Sample.plan(self, left: [Step], right: [Step], rulings: [Ruling]) -> Plan {
  :merged(plan) =
    catchup.merge_with_rulings(@schema, left, right, rulings) else panic("they conflict")
  plan
}

pub fn Sample.after(self, steps: [Step]) -> Tree {
  Converter(@schema, steps).convert(json.parse(@record).tree(), functions)
}

// The record of an installation that ran `own`, once it has caught up with `other`.
pub fn Sample.caught_up(self, own: [Step], other: [Step], rulings: [Ruling]) -> Text {
  @plan(own, other, rulings).left.converter().convert(@after(own), functions).json()
}

// The record that both installations get.
pub fn Sample.merged(self, branches: Branches, rulings: [Ruling]) -> Text {
  record = @caught_up(branches.ann, branches.bo, rulings)
  expect record == @caught_up(branches.bo, branches.ann, rulings)
  record
}
