// Why following a branch forward finds each loss that tracing its paths back does.

part of losses

spec fn is_followed(origins: Map<Path, Origin>, trail: Trail, count: Int) -> Bool {
  every place: Place {
    lookup(origins, place.path) == trail.origin(count, place.path)
  }
}

spec fn has_drop(drops: Map<Origin, List<Size>>, origin: Origin, at: Int) -> Bool {
  drops.get(origin) is some(droppers) and any dropper in droppers { dropper == at }
}

spec fn keeps_drops(before: Map<Origin, List<Size>>, after: Map<Origin, List<Size>>) -> Bool {
  every origin: Origin {
    every at: Size {
      if has_drop(before, origin, at) { has_drop(after, origin, at) }
    }
  }
}

spec fn is_found(reading: Usage, reader: Int, dropping: Usage, dropper: Int) -> Bool {
  reading.works.get(reader) is some(work)
    and not dropping.works.has(work)
    and ((any origin in work.effect.reads { has_drop(dropping.drops, origin, dropper) })
      or (any origin in work.members { has_drop(dropping.drops, origin, dropper) }))
}

spec fn are_members(members: Set<Origin>, trail: Trail, at: Int) -> Bool {
  every origin: Origin { members.has(origin) == trail.passes(at, origin) }
}

// The parts of an Effect that don't depend on where its fields came from.
spec fn has_form(effect: Effect, action: Action) -> Bool {
  effect.reads.size == paths_read(action).size and match action {
    :add(_, type, source) | :set(_, type, source) =>
      effect.type == type and effect.function == function_of(source)
    else => effect.type is none
  }
}

spec fn is_effect(effect: Effect, action: Action, origins: Map<Path, Origin>) -> Bool {
  has_form(effect, action)
    and (every k, path in paths_read(action) { origins.get(path) == effect.reads[k] })
    and match action {
      :set(path, _, _) | :drop(path) =>
        effect.target is :existing(origin) and origins.get(path) == origin
      :add(path, _, _) | :add_group(path) | :move(_, path) => effect.target is :new(group, name)
        and name == paths.last_name(path)
        and if paths.parent(path) is some(parent) {
          group is not none and origins.get(parent) == group
        } else {
          group is none
        }
    }
}

spec fn is_work_at(work: Work, trail: Trail, at: Int) -> Bool {
  opaque
  step = trail.steps.get(at) else return false
  work.identity == trail.identity(step)
    and has_form(work.effect, step.action)
    and are_members(work.members, trail, at)
    and (every k, path in paths_read(step.action) {
      trail.origin(at, path) == work.effect.reads[k]
    })
    and match step.action {
      :set(path, _, _) | :drop(path) =>
        work.effect.target is :existing(origin) and trail.origin(at, path) == origin
      :add(path, _, _) | :add_group(path) | :move(_, path) => work.effect.target
          is :new(group, name)
        and name == paths.last_name(path)
        and if paths.parent(path) is some(parent) {
          group is not none and trail.origin(at, parent) == group
        } else {
          group is none
        }
    }
}

spec fn is_usage(found: Usage, trail: Trail, count: Int) -> Bool {
  found.works.size == count
    and (every at, work in found.works { is_work_at(work, trail, at) })
    and every at in 0..count {
      every origin: Origin {
        if trail.drops(at, origin) { has_drop(found.drops, origin, at) }
      }
    }
}

// A path that has an origin is in the schema.
proof fn is_in_schema(trail: Trail, count: Int, path: [u8]) {
  require 0 <= count <= trail.steps.size
  decreases count
  claim if trail.origin(count, path) is not none {
    entry_for(trail.common, content(trail.common, trail.steps[..count], path)) is not none
  }

  if count == 0 { return }
  is_in_schema(trail, count - 1, path)
  if trail.steps[count - 1].action is :move(from, to) {
    is_in_schema(trail, count - 1, moved(path, to, from))
  }
}

proof fn has_room(trail: Trail, at: Int) {
  require 0 <= at < trail.steps.size, trail.common.has_room_for(trail.steps)
  claim if trail.steps[at].action is :move(_, to) {
    every place: Place {
      if within(place.path, to) { trail.origin(at, place.path) is none }
    }
  }

  :move(_, to) = trail.steps[at].action else return
  prove every place: Place {
    if within(place.path, to) { trail.origin(at, place.path) is none }
  } by {
    is_in_schema(trail, at, place.path)
  }
}

proof fn has_no_members(trail: Trail, at: Int) {
  require 0 <= at < trail.steps.size, trail.common.stays_nested_for(trail.steps)
  require not trail.common.passes_group(trail.steps, at)
  claim every origin: Origin { not trail.passes(at, origin) }

  prove every place: Place {
    if is_passed(place.path, trail.steps[at].action) { trail.origin(at, place.path) is none }
  } by {
    is_in_schema(trail, at, place.path)
  }
}

proof fn notes_step(
  trail: Trail,
  at: Size,
  origins: Map<Path, Origin>,
  before: Usage,
  after: Usage,
) {
  require at < trail.steps.size, is_followed(origins, trail, at), is_usage(before, trail, at)
  require after.works.size == at + 1, identical(after.works[..at], before.works)
  require after.works[at].identity == trail.identity(trail.steps[at]),
    is_effect(after.works[at].effect, trail.steps[at].action, origins)
  require are_members(after.works[at].members, trail, at)
  require keeps_drops(before.drops, after.drops)
  require every origin: Origin {
    if trail.drops(at, origin) { has_drop(after.drops, origin, at) }
  }

  claim is_usage(after, trail, at + 1)
}

proof fn same_work(work: Work, a: Trail, at: Int, other_work: Work, b: Trail, other_at: Int) {
  require is_work_at(work, a, at),
    is_work_at(other_work, b, other_at),
    work == other_work,
    not work.effect.reads.is_empty()
  claim a.is_same_step(at, b, other_at)
}

proof fn finds_loss(
  a: Trail,
  reading: Usage,
  reader: Int,
  b: Trail,
  dropping: Usage,
  dropper: Int,
) {
  require is_usage(reading, a, a.steps.size), is_usage(dropping, b, b.steps.size)
  claim if a.loses_read(reader, b, dropper) { is_found(reading, reader, dropping, dropper) }

  if not a.loses_read(reader, b, dropper) { return }
  spec work = reading.works[reader]
  prove every twin, each in dropping.works { each != work } by {
    if each == work { same_work(work, a, reader, each, b, twin) }
  }
}
