// Finds each step that reads something that the other branch drops.
//
// Crossing the branches finds these too, but once two moves conflict, it no longer knows which
// paths name the same field. So this follows each branch by itself, and knows a field by its
// origin.

import ./crossing { Clash }
import ./paths { Path }
import ./schemas { Schema }
import ./steps { Action, Step }
import ./types { Type }

type Origin = common(Path) | added_by(Text)

// What a step does, whatever its fields are called at the time. Two steps can have the same paths
// and mean different fields, so a matching id isn't enough to make them one.
type Work { id: Text, reads: List<Origin>, target: Target, type: Type?, function: Text? }
type Target = existing(Origin) | new(group: Origin?, name: Text)

// Each step's work, and the positions of the steps that drop each field or group.
type Usage { works: List<Work>, drops: Map<Origin, List<Size>> }

// `left_ids` gives the left branch's id for each right step that's the same as one of its own. Both
// branches have to fit the schema.
pub fn find(common: Schema, left: [Step], right: [Step], left_ids: Map<Text, Text>) -> List<Clash> {
  on_left = usage(common, left, Map())
  on_right = usage(common, right, left_ids)
  lost(on_left, on_right)
      .map(((reader, dropper)) => Clash { left: reader, right: dropper, reason: :dropped })
    + lost(on_right, on_left)
      .map(((reader, dropper)) => Clash { left: dropper, right: reader, reason: :dropped })
}

// A read that the dropping branch made too has been done in time.
fn lost(reading: Usage, dropping: Usage) -> List<(Size, Size)> {
  var found = List<(Size, Size)>()
  for reader, work in reading.works {
    for origin in work.reads {
      droppers = dropping.drops.get(origin) else continue
      if dropping.works.has(work) { break }
      for dropper in droppers { found.push((reader, dropper)) }
    }
  }

  found
}

fn usage(common: Schema, steps: [Step], aliases: Map<Text, Text>) -> Usage {
  var origins = Map.of(common.paths(), path => (path, Origin.common(path)))
  var found = Usage { works: [], drops: Map() }
  for at, step in steps {
    id = aliases.get(step.id) else step.id
    found.works.push(work_of(id, step.action, origins))

    match step.action {
      :add(path, _, _) | :add_group(path) => origins[path] = :added_by(id)
      :set(_, _, _) => {}
      :move(from, to) => paths.move_keys(edit origins, from, to)
      :drop(path) => for _, origin in paths.drop_keys(edit origins, path) {
        found.drops.get_or_insert(origin, []).push(at)
      }
    }
  }

  found
}

fn work_of(id: Str, action: Action, origins: Map<Path, Origin>) -> Work {
  target: Target = match action {
    :set(path, _, _) | :drop(path) => :existing(origins[path])
    :add(path, _, _) | :add_group(path) | :move(_, path) =>
      :new(paths.parent(path).map(group => origins[group]), paths.last_name(path))
  }

  Work {
    id,
    reads: action.reads().map(path => origins[path]),
    target,
    type: if action is :add(_, type, _) | :set(_, type, _) { type } else { none },
    function: if action is :add(_, _, :call(name, _)) | :set(_, _, :call(name, _)) {
      name
    } else {
      none
    },
  }
}
