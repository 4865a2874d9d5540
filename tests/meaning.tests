// The proofs are about `content`, so this checks that it says what a converter really does.

import catchup { Converter, Step }
import json { Tree }
import random
import ../core/meaning { Content, content }
import ./model

// The text at each of a record's paths.
fn texts(record: Tree, prefix: Str = "") -> Map<List<u8>, Text> {
  var found = Map<List<u8>, Text>()
  :object(members) = record else return found
  for i, name in members.names {
    path = prefix + name.replace("~", "~0").replace(".", "~1")
    value = members.values[i]
    found[path.bytes] = if value is :object(_) { "group" } else { value.as_text() else "?" }
    for inner, text in texts(value, "{path}.") { found[inner] = text }
  }

  found
}

fn text_at(record: Tree, path: Str) -> Text { texts(record).get(path.bytes) else "nothing" }

// What `text_at` should find, with the model's functions.
spec fn spelled(held: Content, start: Map<List<u8>, Text>) -> [u8] {
  match held {
    :nothing => "nothing"
    :original(path) => start.get(path) else "nothing"
    :group => "group"
    :constant(_, value) => value.as_text() else "?"
    :copied(_, inner) => spelled(inner, start)
    :computed(_, name, arguments) => {
      spec all = arguments.flat_map(each => spelled(each, start) + ",")
      name + "(" + all[..max(all.size - 1, 0)] + ")"
    }
  }
}

fn converted_at(steps: [Step], path: Str) -> Text {
  tested claim if succeeds {
    result == spelled(content(steps, path), texts(model.common().record()))
  }

  record = Converter(model.common_schema(), steps).convert(model.common().record(), model.functions)
  text_at(record, path)
}

test "the claims' account of each step agrees with the converter" (seed: u32) {
  common = model.common_schema()
  var rng = random.new(seed)
  var state = model.common()
  var steps = List<Step>()
  var seen = Set.of(common.paths())
  for n in 0..12 {
    step = Step { id: "{n}", action: state.random_action(edit rng) }
    if state.run(step) is none { continue }
    steps.push(step)
    seen.extend(common.after(steps).paths())
  }

  for path in seen {
    expect converted_at(steps, path) == text_at(state.record(), path)
  }
}

test "the account holds for a name with a dot in it" {
  expect converted_at([Step { id: "", action: :add("~1", :json, :call("f", [])) }], "~1") == "f()"
}
