// The proofs are about `content`, so this checks that it says what a converter really does.

import catchup { Converter, Schema, Step }
import json { Tree }
import random
import ../core/meaning { Content, content }
import ./helpers/model

// The type and the value at a path. A group's value is left out.
type Found = nothing | group | field(catchup.Type, Tree)

fn contents(schema: Schema, record: Tree, prefix: Str = "") -> Map<List<u8>, Found> {
  var found = Map<List<u8>, Found>()
  :object(members) = record else panic("a group is an object")
  for i, name in members.names {
    path = prefix + name.replace("~", "~0").replace(".", "~1")
    match schema.get(path) else panic("the schema doesn't have that member") {
      :field(type) => found[path.bytes] = :field(type, members.values[i])
      :group => {
        found[path.bytes] = :group
        for inner, each in contents(schema, members.values[i], "{path}.") { found[inner] = each }
      }
    }
  }

  found
}

// What should be found, with the model's functions.
spec fn expected(held: Content, start: Map<List<u8>, Found>) -> Found {
  match held {
    :nothing => :nothing
    :original(path) => start.get(path) else :nothing
    :group => :group
    :constant(type, value) => :field(type, value)
    :copied(type, inner) => :field(type, value_of(expected(inner, start)))
    :computed(type, name, arguments) => :field(
      type,
      model.functions(name, arguments.map(each => value_of(expected(each, start)))) else :null,
    )
    :whole(parts) => {
      var object = json.from_members([])
      for each in parts {
        value = if each.held is :group {
          json.from_members([])
        } else {
          value_of(expected(each.held, start))
        }

        _ = object.put_at(each.path.utf8_lossy().split('.').list(), value)
      }

      :field(:json, object)
    }
  }
}

fn value_of(found: Found) -> Tree {
  :field(_, value) = found else panic("a step only reads fields")
  value
}

fn converted_at(steps: [Step], path: Str) -> Found {
  tested claim if succeeds {
    result == expected(
      content(model.common_schema(), steps, path),
      contents(model.common_schema(), model.common().record()),
    )
  }

  record = Converter(model.common_schema(), steps).convert(model.common().record(), model.functions)
  contents(model.common_schema().after(steps), record).get(path.bytes) else :nothing
}

test "the claims' account of each step agrees with the converter" (seed: u32) {
  common = model.common_schema()
  var rng = random.new(seed)
  var state = model.common()
  var steps = List<Step>()
  var seen = Set.of(common.paths())
  for n in 0..12 {
    step = Step { id: "{n}", action: state.random_action(edit rng) }
    if state.run(step) is none { continue }
    steps.push(step)
    seen.extend(common.after(steps).paths())
  }

  in_model = contents(common.after(steps), state.record())
  for path in seen {
    expect converted_at(steps, path) == (in_model.get(path.bytes) else :nothing)
  }
}

test "the account holds for a name with a dot in it" {
  expect converted_at([Step { id: "", action: :add("~1", :json, :call("f", [])) }], "~1")
    == :field(:json, :text("f()"))
}
