// Compares what the model says that two branches' steps did.

import ./branches { Branch }
import ./model { Effect }

// Whether one step changes a field that the other reads, or what's in a group that it passes.
pub fn changes_input(a: Effect, b: Effect) -> Bool {
  read = b.reads + b.members
  a.writes.any(id => read.has(id))
    or (a.moved is some(id) and b.members.has(id))
    or (a.placed is some((parent, _)) and read.has(parent))
}

// The fields that a step reads, writes or moves, and the group in which it puts one.
pub fn subjects(effect: Effect) -> List<Text> {
  var ids = effect.reads + effect.members + effect.writes
  if effect.moved is some(id) { ids.push(id) }
  if effect.placed is some((parent, _)) { ids.push(parent) }
  ids
}

// A read that the dropping branch made too is left out, since it may be the same step.
pub fn loses(reading: Branch, at: Size, dropping: Branch, dropper: Effect) -> Bool {
  reader = reading.effects[at]
  work = by_birth(reading, reader)
  dropper.drops.any(id => reader.reads.has(id) or reader.members.has(id) or reader.moved == id)
    and not dropping.effects.any(each => by_birth(dropping, each) == work)
}

// The model knows an added field by its step's id, so one that both branches added has two
// identities. Here it's known by where it was first put.
fn birth(branch: Branch, id: Str) -> Text {
  at = branch.steps.find_where(step => step.id == id) else return id
  (parent, name) = branch.effects[at].placed else panic("that step added nothing")
  "{birth(branch, parent)}/{name}"
}

pub fn by_birth(branch: Branch, effect: Effect) -> Effect {
  Effect {
    reads: effect.reads.map(id => birth(branch, id)),
    members: Set.of(effect.members.map(id => birth(branch, id))).keys().sorted(),
    writes: effect.writes.map(id => birth(branch, id)),
    drops: effect.drops.map(id => birth(branch, id)),
    moved: effect.moved.map(id => birth(branch, id)),
    placed: effect.placed.map(((parent, name)) => (birth(branch, parent), name)),
  }
}
