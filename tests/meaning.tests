// The proofs are about `content`, so this checks that it says what a converter really does.

import catchup { Converter, Step }
import json { Tree }
import random
import ../core/meaning { Content, content }
import ./model

fn text_at(record: Tree, path: Str) -> Text? {
  (name, rest) = path.cut('.')
  member = try record.get(name)
  if rest is some(inner) { text_at(member, inner) } else { member.as_text() else "group" }
}

// What `text_at` should find, with the model's functions.
spec fn spelled(held: Content, start: Map<List<u8>, Text>) -> [u8] {
  match held {
    :nothing => "nothing"
    :original(path) => start.get(path) else "nothing"
    :group => "group"
    :constant(_, value) => value.as_text() else "?"
    :copied(_, inner) => spelled(inner, start)
    :computed(_, name, arguments) => {
      spec all = arguments.flat_map(each => spelled(each, start) + ",")
      name + "(" + all[..max(all.size - 1, 0)] + ")"
    }
  }
}

fn starting_texts() -> Map<List<u8>, Text> {
  record = model.common().record()
  Map.of(
    model.common_schema().paths(),
    path => (copy path.bytes, text_at(record, path) else "nothing"),
  )
}

fn converted_at(steps: [Step], path: Str) -> Text {
  tested claim if succeeds { result == spelled(content(steps, path), starting_texts()) }

  record = Converter(model.common_schema(), steps).convert(model.common().record(), model.functions)
  text_at(record, path) else "nothing"
}

test "the claims' account of each step agrees with the converter" (seed: u32) {
  common = model.common_schema()
  var rng = random.new(seed)
  var state = model.common()
  var steps = List<Step>()
  var seen = Set.of(common.paths())
  for n in 0..12 {
    step = Step { id: "{n}", action: state.random_action(edit rng) }
    if state.run(step) is none { continue }
    steps.push(step)
    seen.extend(common.after(steps).paths())
  }

  for path in seen {
    expect converted_at(steps, path) == (text_at(state.record(), path) else "nothing")
  }
}
