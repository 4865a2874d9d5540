// Why a schema stays nested, and follows the account of each step.

part of schemas

spec fn is_free(entries: Map<Path, Entry>, path: [u8]) -> Bool {
  is_held(entries, path) and every place: Place {
    if within(place.path, path) { lookup(entries, place.path) is none }
  }
}

spec fn entry_after(before: Map<Path, Entry>, action: Action, path: [u8]) -> Entry? {
  match action {
    :add(target, type, _) | :set(target, type, _) => if path == target { return :field(type) }
    :add_group(target) => if path == target { return :group }
    :move(from, to) => {
      if within(path, to) { return lookup(before, moved(path, to, from)) }
      if within(path, from) { return none }
    }
    :drop(root) => if within(path, root) { return none }
  }

  lookup(before, path)
}

spec fn is_allowed(before: Map<Path, Entry>, action: Action) -> Bool {
  match action {
    :add(path, _, _) | :add_group(path) => is_free(before, path)
    :set(path, _, _) => lookup(before, path) is some(:field(_))
    :move(from, to) => is_free(before, to) and not within(to, from)
    :drop(_) => true
  }
}

spec fn is_applied(before: Map<Path, Entry>, action: Action, after: Map<Path, Entry>) -> Bool {
  is_allowed(before, action) and every place: Place {
    lookup(after, place.path) == entry_after(before, action, place.path)
  }
}

proof fn stays_nested(before: Map<Path, Entry>, after: Map<Path, Entry>, path: [u8]) {
  require is_nested(before), is_free(before, path)
  require every place: Place {
    place.path == path or lookup(after, place.path) == lookup(before, place.path)
  }

  claim is_nested(after)
}

proof fn keeps_nesting(before: Map<Path, Entry>, action: Action, after: Map<Path, Entry>) {
  require is_nested(before), is_applied(before, action, after)
  claim is_nested(after)

  prove every place: Place {
    every root: Place {
      if lookup(after, place.path) is not none
          and within(place.path, root.path)
          and root.path != place.path {
        lookup(after, root.path) is some(:group)
      }
    }
  } by {
    stays_in_group(before, action, place.path, root.path)
  }
}

proof fn stays_in_group(before: Map<Path, Entry>, action: Action, path: [u8], root: [u8]) {
  require is_nested(before), is_allowed(before, action)
  require entry_after(before, action, path) is not none, within(path, root), root != path
  claim entry_after(before, action, root) is some(:group)
}

proof fn next_step(start: Schema, steps: [Step], at: Int, before: Schema, after: Schema) {
  require 0 <= at < steps.size
  require start.leads_to(steps[..at], before), start.has_room_for(steps[..at])
  require is_applied(before.entries, steps[at].action, after.entries)
  claim start.leads_to(steps[..at + 1], after) and start.has_room_for(steps[..at + 1])
}

proof fn leads_on_at(start: Schema, first: [Step], middle: Schema, second: [Step], path: [u8]) {
  require start.leads_to(first, middle)
  claim entry_for(middle, content(middle, second, path))
    == entry_for(start, content(start, first + second, path))

  last = second.last() else return
  spec earlier = second[..second.size - 1]
  leads_on_at(start, first, middle, earlier, path)
  if last.action is :move(from, to) {
    leads_on_at(start, first, middle, earlier, moved(path, to, from))
  }
}

proof fn still_nested(start: Schema, steps: [Step], at: Int, before: Schema) {
  require 0 <= at < steps.size
  require start.leads_to(steps[..at], before), start.stays_nested_for(steps[..at])
  claim start.stays_nested_for(steps[..at + 1])
}
