// Finds each step that reads something that the other branch drops.
//
// Crossing the branches finds these too, but once two moves conflict, it no longer knows which
// paths name the same field. So this follows each branch by itself, and knows a field by its
// origin.

import ./crossing { Clash }
import ./paths { Path }
import ./schemas { Schema }
import ./steps { Step }

type Origin = common(Path) | added_by(Text)
type Read { id: Text, origin: Origin }

// The positions of the steps that make each read, and that drop each field or group.
type Usage { reads: Map<Read, Size>, drops: Map<Origin, Size> }

// `left_ids` gives the left branch's id for each right step that's the same as one of its own. Both
// branches have to fit the schema.
pub fn find(common: Schema, left: [Step], right: [Step], left_ids: Map<Text, Text>) -> List<Clash> {
  on_left = usage(common, left, Map())
  on_right = usage(common, right, left_ids)
  lost(on_left, on_right)
      .map(((reader, dropper)) => Clash { left: reader, right: dropper, reason: :dropped })
    + lost(on_right, on_left)
      .map(((reader, dropper)) => Clash { left: dropper, right: reader, reason: :dropped })
}

// A read that the dropping branch made too has been done in time.
fn lost(reading: Usage, dropping: Usage) -> List<(Size, Size)> {
  reading.reads.filter_map((each, reader) => {
    dropper = try dropping.drops.get(each.origin)
    if dropping.reads.has(each) { none } else { (reader, dropper) }
  })
}

fn usage(common: Schema, steps: [Step], aliases: Map<Text, Text>) -> Usage {
  var origins = Map.of(common.paths(), path => (path, Origin.common(path)))
  var found = Usage { reads: Map(), drops: Map() }
  for at, step in steps {
    id = aliases.get(step.id) else step.id
    for path in step.action.reads() { found.reads[Read { id, origin: origins[path] }] = at }

    match step.action {
      :add(path, _, _) | :add_group(path) => origins[path] = :added_by(id)
      :set(_, _, _) => {}
      :move(from, to) => paths.move_keys(edit origins, from, to)
      :drop(path) => for _, origin in paths.drop_keys(edit origins, path) {
        found.drops[origin] = at
      }
    }
  }

  found
}
