// What a history of steps does to a record, for the claims to speak of. None of this is compiled.

part proofs/meaning

import json
import ./paths { Place, inside, joined, moved, within }
import ./schemas { Schema, entry_for }
import ./steps { Action, Source, Step }
import ./types { Type }

// What's at a path, in terms of the record that the history began with. Equal contents have the
// same type and the same value, whatever that record held and whatever the functions compute.
pub spec type Content =
  | nothing
  | original(List<u8>)  // Whatever was at that path to begin with.
  | group
  | constant(Type, json.Tree)
  | copied(Type, Content)
  | computed(Type, Text, List<Content>)
  | whole(List<Part>)  // A group as a function is given it, with all that's inside it.

// A field or a group inside another, by its path from there.
pub spec data Part { path: List<u8>, held: Content }

pub spec fn content(start: Schema, history: [Step], path: [u8]) -> Content {
  decreases (history.size, 0)

  last = history.last() else return :original(path)
  earlier = history[..history.size - 1]
  match last.action {
    :add(target, type, source) | :set(target, type, source) => if path == target {
      return match source {
        :constant(value) => :constant(type, value)
        :field(from) => :copied(type, content(start, earlier, from))
        :call(name, arguments) =>
          :computed(type, name, arguments.map(from => argument(start, earlier, from)))
      }
    }
    :add_group(target) => if path == target { return :group }
    :move(from, to) => {
      if within(path, to) { return content(start, earlier, moved(path, to, from)) }
      if within(path, from) { return :nothing }
    }
    :drop(root) => if within(path, root) { return :nothing }
  }

  content(start, earlier, path)
}

// What a function is given for this path, once the history has run. `members_are_inside` shows that
// a group's parts are just what the history has left in it.
pub spec fn argument(start: Schema, history: [Step], root: [u8]) -> Content {
  opaque

  decreases (history.size, 2)

  held = content(start, history, root)
  if entry_for(start, held) is not some(:group) { return held }
  :whole(parts(start, history, root, members(start, history, root)))
}

pub spec fn parts(start: Schema, history: [Step], root: [u8], inner: [List<u8>]) -> [Part] {
  decreases (history.size, 1)

  inner.map(path => part(start, path, content(start, history, joined(root, path))))
}

// An inner group is only said to be a group, since what it holds has parts of its own.
pub spec fn part(start: Schema, path: [u8], held: Content) -> Part {
  Part { path, held: if entry_for(start, held) is some(:group) { :group } else { held } }
}

// The paths from a group to the fields and groups inside it, sorted.
pub spec fn members(start: Schema, history: [Step], root: [u8]) -> [List<u8>] {
  opaque
  paths.in_order(
    places(start, history).filter(path => inside(path, root)).map(path => path[root.size + 1..])
  )
}

// The path of each field and group that a history leaves.
spec fn places(start: Schema, history: [Step]) -> [List<u8>] {
  last = history.last() else return start.places()
  earlier = places(start, history[..history.size - 1])
  match last.action {
    :add(path, _, _) | :set(path, _, _) | :add_group(path) => earlier + [path.bytes]
    :move(from, to) => earlier
      .filter(path => within(path, from) or not within(path, to))
      .map(path => moved(path, from, to))
    :drop(root) => earlier.filter(path => not within(path, root))
  }
}

pub spec fn exists(start: Schema, history: [Step], path: [u8]) -> Bool {
  entry_for(start, content(start, history, path)) is not none
}

// This lets a claim range over histories of any length.
pub spec data Past { steps: List<Step> }

// Whether two histories leave the same content at every path, whatever schema they begin with.
pub spec fn alike(a: [Step], b: [Step]) -> Bool {
  every start: Schema {
    every place: Place {
      content(start, a, place.path) == content(start, b, place.path)
    }
  }
}

// Whether two lists of steps can stand in for each other, whatever has run before.
pub spec fn interchangeable(a: [Step], b: [Step]) -> Bool {
  every past: Past { alike(past.steps + a, past.steps + b) }
}

// The steps to run for one that may have been canceled.
pub spec fn run(step: Step?) -> [Step] {
  if step is some(kept) { [kept] } else { [] }
}

pub spec fn run_all(steps: [Step?]) -> [Step] { steps.flat_map(step => run(step)) }

pub spec fn has_id(steps: [Step], id: [u8]) -> Bool {
  any step in steps { step.id == id }
}

pub spec fn has_no_repeats(steps: [Step]) -> Bool {
  every i in 0..steps.size {
    every j in 0..i { steps[i].id != steps[j].id }
  }
}

// Whether an adjusted step, unless it was canceled, still has its id.
pub spec fn keeps_id(before: Step?, after: Step?) -> Bool {
  if after is some(kept) { before is some(step) and kept.id == step.id } else { true }
}

// Whether a field's new value is made from its old one, as in `total = add(tax, total)`.
pub spec fn builds_on_itself(action: Action) -> Bool {
  action is :add(target, _, source) | :set(target, _, source) and match source {
    :constant(_) => false
    :field(path) => path == target
    :call(_, arguments) => any path in arguments {
      path == target or (action is :set(_, _, _) and within(target, path))
    }
  }
}

// Whether a step that builds on its field still does once it's adjusted, or is one of `others`.
pub spec fn still_builds(before: Step?, after: Step?, others: [Step]) -> Bool {
  if before is some(step) and builds_on_itself(step.action) {
    if after is some(kept) { builds_on_itself(kept.action) } else { has_id(others, step.id) }
  } else {
    true
  }
}

// Running the same step keeps two histories alike.
pub proof fn stays_alike(a: [Step], b: [Step], step: Step) {
  require alike(a, b)
  claim alike(a + [step], b + [step])
  prove every start: Schema {
    every place: Place {
      argument(start, a, place.path) == argument(start, b, place.path)
    }
  } by {
    same_argument(start, a, place.path, b, place.path)
  }
}

// A branch can run the other's adjusted steps with no repeats, if each shared one was canceled.
pub proof fn runs_once(own: [Step], other: [Step], adjusted: [Step?]) {
  require has_no_repeats(own), has_no_repeats(other), adjusted.size == other.size
  require every i, step in other {
    keeps_id(step, adjusted[i]) and (adjusted[i] is none or not has_id(own, step.id))
  }

  claim has_no_repeats(own + run_all(adjusted))
  claim every step in run_all(adjusted) { has_id(other, step.id) }

  last = adjusted.last() else return
  spec count = adjusted.size - 1
  runs_once(own, other[..count], adjusted[..count])
  spec earlier = own + run_all(adjusted[..count])
  prove identical(own + run_all(adjusted), earlier + run(last))
  if last is some(step) { prove not has_id(earlier, step.id) }
}
