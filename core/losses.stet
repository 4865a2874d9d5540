// Finds each step that reads something that the other branch drops.
//
// Crossing the branches finds these too, but once two moves conflict, it no longer knows which
// paths name the same field. So this follows each branch by itself, and knows a field by its
// origin.

part twins, proofs/losses

import ./crossing { Clash }
import ./meaning { content }
import ./pairs
import ./paths { Path, Place, inside, is_text, lookup, moved, within }
import ./schemas { Schema, entry_for }
import ./steps { Action, Source, Step }
import ./types { Type }

// An added field keeps its first name here, since the branches may use one id for unrelated steps.
// Twins add one field, even if a ruling gave it another name on one branch, so theirs has none.
type Origin = common(Path) | added_by(Identity, name: Text?)

// A step is known by the number that it shares with its twin, or else by its id.
type Identity = twin(Size) | id(Text)

// Two steps can have the same paths and mean different fields, so a matching id isn't enough to
// make them one. `members` has all that's in the groups that the step passes.
type Work { identity: Identity, effect: Effect, members: Set<Origin> }

// What a step does, whatever its fields are called at the time. A constant is kept as its JSON.
type Effect { reads: List<Origin>, target: Target, type: Type?, function: Text?, constant: Text? }
type Target = existing(Origin) | new(group: Origin?, name: Text)

// Each step's work, and the positions of the steps that drop each field or group.
type Usage { works: List<Work>, drops: Map<Origin, List<Size>> }

// Both branches have to fit the schema.
pub fn find(common: Schema, left: [Step], right: [Step], twins: Twins) -> List<Clash> {
  proved require common.has_room_for(left), common.has_room_for(right)
  proved require common.stays_nested_for(left), common.stays_nested_for(right)
  claim every i in 0..left.size {
    every j in 0..right.size {
      if is_loss(common, left, right, twins, i, j) {
        any clash in result {
          clash.left == i and clash.right == j and clash.reason is :dropped
        }
      }
    }
  }

  on_left = usage(common, left, twins.left)
  on_right = usage(common, right, twins.right)
  spec a = Trail { common, steps: left, twins: twins.left }
  spec b = Trail { common, steps: right, twins: twins.right }
  prove every i in 0..left.size {
    every j in 0..right.size {
      (not a.loses_read(i, b, j) or is_found(on_left, i, on_right, j))
        and (not b.loses_read(j, a, i) or is_found(on_right, j, on_left, i))
    }
  } by {
    finds_loss(a, on_left, i, b, on_right, j)
    finds_loss(b, on_right, j, a, on_left, i)
  }

  lost(on_left, on_right)
      .map(((reader, dropper)) => Clash { left: reader, right: dropper, reason: :dropped })
    + lost(on_right, on_left)
      .map(((reader, dropper)) => Clash { left: dropper, right: reader, reason: :dropped })
}

// A read that the dropping branch made too has been done in time.
fn lost(reading: Usage, dropping: Usage) -> List<(Size, Size)> {
  claim every reader in 0..reading.works.size {
    every dropper: Size {
      if is_found(reading, reader, dropping, dropper) { result.has((reader, dropper)) }
    }
  }

  var found = List<(Size, Size)>()
  for reader, work in reading.works {
    read = work.effect.reads + work.members.keys()
    droppers = Set.of(dropping.droppers_of(read)).keys()
    prove every dropper: Size {
      if is_found(reading, reader, dropping, dropper) { droppers.has(dropper) }
    }

    if droppers.is_empty() or dropping.works.has(work) { continue }
    found += droppers.map(dropper => (reader, dropper))
  }

  found
}

fn Usage.droppers_of(self, origins: [Origin]) -> List<Size> {
  claim every origin in origins {
    every at: Size {
      if has_drop(@drops, origin, at) { result.has(at) }
    }
  }

  var droppers = List<Size>()
  for origin in origins {
    if @drops.get(origin) is some(more) { droppers.extend(more) }
  }

  droppers
}

fn usage(common: Schema, steps: [Step], twins: Map<Text, Size>) -> Usage {
  proved require common.has_room_for(steps), common.stays_nested_for(steps)
  spec trail = Trail { common, steps, twins }
  claim is_usage(result, trail, steps.size)

  passers = common.group_passers(steps)
  var origins = common_origins(common)
  var found = Usage { works: [], drops: Map() }
  for at, step in steps {
    invariant is_followed(origins, trail, at) and is_usage(found, trail, at)

    spec old_origins = origins
    spec old_found = found
    identity: Identity = if twins.get(step.id) is some(number) {
      :twin(number)
    } else {
      :id(step.id)
    }

    members: Set<Origin> = if passers.has(step.id) {
      members_of(step.action, origins)
    } else {
      Set()
    }

    prove are_members(members, trail, at) by {
      if not passers.has(step.id) { has_no_members(trail, at) }
    }

    found.works.push(Work { identity, effect: effect_of(step.action, origins), members })

    note_drops(edit found.drops, follow(edit origins, step.action, identity), at)

    prove is_followed(origins, trail, at + 1) by { has_room(trail, at) }
    prove every origin: Origin {
      if trail.drops(at, origin) { has_drop(found.drops, origin, at) }
    }

    proof notes_step(trail, at, old_origins, old_found, found)
  }

  found
}

inline fn common_origins(common: Schema) -> Map<Path, Origin> {
  Map.of(common.paths(), path => (path, Origin.common(path)))
}

// Brings the origins up to date with a step, and returns those that it drops.
inline fn follow(
  edit origins: Map<Path, Origin>,
  action: Action,
  identity: Identity,
) -> Map<Path, Origin> {
  match action {
    :add(path, _, _) | :add_group(path) => origins[path] =
      :added_by(identity, if identity is :id(_) { paths.last_name(path) } else { none })
    :set(_, _, _) => {}
    :move(from, to) => paths.move_keys(edit origins, from, to)
    :drop(path) => return paths.drop_keys(edit origins, path)
  }

  Map()
}

fn note_drops(edit drops: Map<Origin, List<Size>>, dropped: Map<Path, Origin>, at: Size) {
  claim every _, origin in dropped { has_drop(drops, origin, at) }
  claim keeps_drops(old drops, drops)

  for _, origin in dropped {
    invariant keeps_drops(old drops, drops)
    invariant every path, each in dropped { _rest.has(path) or has_drop(drops, each, at) }

    drops.get_or_insert(origin, []).push(at)
  }
}

fn members_of(action: Action, origins: Map<Path, Origin>) -> Set<Origin> {
  claim every origin: Origin {
    result.has(origin) == any path, each in origins { each == origin and is_passed(path, action) }
  }

  var members = Set<Origin>()
  for path, origin in origins {
    invariant every wanted: Origin {
      members.has(wanted) == any key, each in origins {
        each == wanted and is_passed(key, action) and not _rest.has(key)
      }
    }

    if action.passes_holder_of(path) { members.add(origin) }
  }

  members
}

fn effect_of(action: Action, origins: Map<Path, Origin>) -> Effect {
  claim is_effect(result, action, origins)

  target: Target = match action {
    :set(path, _, _) | :drop(path) => :existing(origins[path])
    :add(path, _, _) | :add_group(path) | :move(_, path) =>
      :new(paths.parent(path).map(group => origins[group]), paths.last_name(path))
  }

  source: Source? = if action is :add(_, _, given) | :set(_, _, given) { given } else { none }
  Effect {
    reads: action.reads().map(path => origins[path]),
    target,
    type: if action is :add(_, type, _) | :set(_, type, _) { type } else { none },
    function: if source is some(:call(name, _)) { name } else { none },
    constant: if source is some(:constant(value)) { value.json() } else { none },
  }
}

// Whether one of these two steps reads something that the other drops, under any name.
pub spec fn is_loss(
  common: Schema,
  left: [Step],
  right: [Step],
  twins: Twins,
  i: Int,
  j: Int,
) -> Bool {
  spec on_left = Trail { common, steps: left, twins: twins.left }
  spec on_right = Trail { common, steps: right, twins: twins.right }
  on_left.loses_read(i, on_right, j) or on_right.loses_read(j, on_left, i)
}

// A branch, for the claims to trace each of its paths back through.
spec data Trail { common: Schema, steps: List<Step>, twins: Map<Text, Size> }

// Whether step `at` reads what the other branch's `dropper` drops, and that branch has no such
// step.
spec fn Trail.loses_read(self, at: Int, other: Trail, dropper: Int) -> Bool {
  @steps.get(at) is some(step)
    and ((any path in paths_read(step.action) {
      @origin(at, path) is some(origin) and other.drops(dropper, origin)
    }) or (any origin: Origin { @passes(at, origin) and other.drops(dropper, origin) }))
    and not any twin in 0..other.steps.size { @is_same_step(at, other, twin) }
}

// Whether step `at` passes a group that has this field or group inside it.
spec fn Trail.passes(self, at: Int, origin: Origin) -> Bool {
  @steps.get(at) is some(step) and any place: Place {
    is_passed(place.path, step.action) and @origin(at, place.path) == origin
  }
}

spec fn is_passed(path: [u8], action: Action) -> Bool {
  action is :add(_, _, :call(_, arguments)) | :set(_, _, :call(_, arguments))
    and any root in arguments { inside(path, root) }
}

spec fn Trail.drops(self, at: Int, origin: Origin) -> Bool {
  @steps.get(at) is some(step) and step.action is :drop(root) and any place: Place {
    within(place.path, root) and @origin(at, place.path) == origin
  }
}

// Where the field or group that's at `path` after `count` steps came from.
spec fn Trail.origin(self, count: Int, path: [u8]) -> Origin? {
  decreases count

  last = @steps.get(count - 1) else {
    return if is_text(path) and @common.at(path) is not none { :common(path) } else { none }
  }

  match last.action {
    :add(target, _, _) | :add_group(target) => if path == target {
      if @twins.get(last.id) is some(number) { return :added_by(:twin(number), none) }
      return :added_by(:id(last.id), paths.last_name(target))
    }
    :set(_, _, _) => {}
    :move(from, to) => {
      if within(path, to) { return @origin(count - 1, moved(path, to, from)) }
      if within(path, from) { return none }
    }
    :drop(root) => if within(path, root) { return none }
  }

  @origin(count - 1, path)
}

spec fn Trail.identity(self, step: Step) -> Identity {
  if @twins.get(step.id) is some(number) { :twin(number) } else { :id(step.id) }
}

// Whether two steps are twins or have one id, and do the same thing to the same fields.
spec fn Trail.is_same_step(self, at: Int, other: Trail, other_at: Int) -> Bool {
  a = @steps.get(at) else return false
  b = other.steps.get(other_at) else return false
  @identity(a) == other.identity(b)
    and paths_read(a.action).map(path => @origin(at, path))
      == paths_read(b.action).map(path => other.origin(other_at, path))
    and (every origin: Origin { @passes(at, origin) == other.passes(other_at, origin) })
    and match (a.action, b.action) {
      (:set(path, type, source), :set(other_path, other_type, other_source)) => @origin(at, path)
          == other.origin(other_at, other_path)
        and type == other_type
        and function_of(source) == function_of(other_source)
      (:add(path, type, source), :add(other_path, other_type, other_source)) => @is_same_place(
        at, path, other, other_at, other_path,
      )
        and type == other_type
        and function_of(source) == function_of(other_source)
      (:move(_, path), :move(_, other_path)) =>
        @is_same_place(at, path, other, other_at, other_path)
      else => false
    }
}

// Whether two new paths have the same name, in the same group.
spec fn Trail.is_same_place(
  self,
  at: Int,
  path: Path,
  other: Trail,
  other_at: Int,
  other_path: Path,
) -> Bool {
  paths.last_name(path) == paths.last_name(other_path)
    and match (paths.parent(path), paths.parent(other_path)) {
      (some(group), some(other_group)) => @origin(at, group) == other.origin(other_at, other_group)
      (none, none) => true
      else => false
    }
}

spec fn paths_read(action: Action) -> [Path] {
  match action {
    :add(_, _, :field(path)) | :set(_, _, :field(path)) | :move(path, _) => [path]
    :add(_, _, :call(_, arguments)) | :set(_, _, :call(_, arguments)) => arguments
    else => []
  }
}

spec fn function_of(source: Source) -> Text? {
  if source is :call(name, _) { name } else { none }
}
