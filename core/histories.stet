// What a saved history says about the rulings that it has caught up by.
//
// All of it comes from the ids of the steps that those rulings made. For one id, ask
// `Rulings.that_made`. For the step to name in a conflict, or to look a ruling up by, use
// `listed_as`. The rest goes by ids alone, so it needs no rulings.

import ./paths { Path }
import ./rulings { MadeId, Rulings }
import ./steps { Step }

// For each step of a history, the position of the step that a conflict lists for it. An author's
// step is listed as itself. One that a ruling made is listed as the step that stood in that ruling,
// or as the one that gave way if the first isn't there.
pub fn listed_as(history: [Step], book: Rulings) -> List<Size> {
  claim result.size == history.size
  claim every at, step in history {
    if book.that_made(step.id) is none { result[at] == at }
  }

  positions = steps.positions(history)
  List.filled_by(history.size, at => {
    (stood, gave_way) = (book.that_made(history[at].id) else return at).ids()
    positions.get(stood) else positions.get(gave_way) else at
  })
}

// The ids of the steps that rulings made to redo others, and of those others.
pub fn recomputed_ids(history: [Step]) -> Set<Text> {
  var ids = Set<Text>()
  for step in history {
    var id: Str = step.id
    while MadeId.parse(id) is some(made) and made.task is :redone {
      ids.extend([id, made.subject])
      id = made.subject
    }
  }

  ids
}

// For the id of each set that a ruling went on to overwrite, that of the step that did.
pub fn overwriters(history: [Step]) -> Map<Text, Text> {
  var found = Map<Text, Text>()

  // Each chunk is a step and the steps that were made for it. `listed_as` would split those if
  // that step was already done, and so isn't there.
  for work in history.chunks_by(step => MadeId.parse(step.id)?.made_for else step.id) {
    var setters = Map<Path, Text>()
    for step in work {
      match step.action {
        :set(path, _, _) => {
          if setters.get(path) is some(id) { found[id] = step.id }
          setters[path] = step.id
        }
        :move(from, to) => paths.move_keys(edit setters, from, to)
        :drop(root) => _ = paths.drop_keys(edit setters, root)
        :add(_, _, _) | :add_group(_) => {}
      }
    }
  }

  found
}
