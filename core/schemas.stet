// A record's schema, and how each step changes it.

part proofs/schemas

import ./meaning { Content, content, has_no_repeats }
import ./paths { Path, Place, inside, lookup, moved, within }
import ./steps { Action, Source, Step }
import ./types { Type }

pub type Entry = group | field(Type)

pub type Schema { entries: Map<Path, Entry> }
  // Whatever holds an entry is a group, and is an entry too.
  claim is_nested(@entries)

pub Schema is Equal

// Why a schema or a step is refused.
pub type Problem =
  | bad_path(Path)
  | missing(Path)
  | taken(Path)
  | not_a_field(Path)
  | not_a_group(Path)
  | moved_into_itself(Path)
  | wrong_type(Type)
  | repeated_id

pub data BadStep { step: Step, problem: Problem }

// Makes a schema of these fields, and of the groups that their paths imply.
pub fn Schema.new(fields: [(Str, Type)]) -> Schema fails Problem {
  var schema = Schema { entries: Map() }
  for (path, type) in fields {
    if not paths.is_valid(path) { fail Problem.bad_path(path) }
    for at, byte in path.bytes {
      if byte == '.' and not schema.entries.has(path[..at]) { schema.apply(:add_group(path[..at])) }
    }

    schema.check_free(path)
    spec before = schema.entries
    schema.entries[path] = :field(type)
    proof stays_nested(before, schema.entries, path)
  }

  schema
}

pub fn Schema.get(self, path: Str) -> read Entry? { @entries.get(path) }

// The path of every field and group, sorted, so that each group comes before what it holds.
pub fn Schema.paths(self) -> List<Path> {
  claim every path: Path { result.has(path) == (@at(path) is not none) }

  @entries.keys().sorted()
}

// Whether there's something at `path` after these steps, which aren't checked.
internal fn Schema.has_after(self, steps: [Step], path: Str) -> Bool {
  var at: Path = path
  for step in reverse steps {
    if step.action is :move(from, to) and paths.is_within(at, to) {
      at = paths.after_move(at, to, from)
    } else if step.action.removes() is some(root) and paths.is_within(at, root) {
      return false
    } else if step.action.writes() == at {
      return true
    }
  }

  @entries.has(at)
}

// The ids of the steps that pass a group to a function. The steps aren't checked.
internal fn Schema.group_passers(self, steps: [Step]) -> Set<Text> {
  claim every at, step in steps {
    if @passes_group(steps, at) { result.has(step.id) }
  }

  var groups = copy @entries, ids = Set<Text>()
  groups.retain((_, entry) => entry is :group)
  for at, step in steps {
    invariant @has_each_group(steps[..at], groups)
    invariant every k in 0..at {
      if @passes_group(steps, k) { ids.has(steps[k].id) }
    }

    if step.action.arguments().any(path => groups.has(path)) { ids.add(step.id) }

    match step.action {
      :add(_, _, _) | :set(_, _, _) => {}
      :add_group(path) => groups[path] = :group
      :move(from, to) => paths.move_keys(edit groups, from, to)
      :drop(path) => _ = paths.drop_keys(edit groups, path)
    }
  }

  ids
}

// The schema that these steps lead to.
pub fn Schema.after(self, steps: [Step]) -> Schema fails BadStep {
  claim if succeeds { has_no_repeats(steps) }

  // It has just what the proofs' account of the steps says, and nothing was put over anything else.
  claim if succeeds { @leads_to(steps, result) and @has_room_for(steps) }
  claim if succeeds { @stays_nested_for(steps) }

  var schema = self, ids = Set<Text>()
  for at, step in steps {
    invariant has_no_repeats(steps[..at]) and every earlier in steps[..at] { ids.has(earlier.id) }
    invariant @leads_to(steps[..at], schema) and @has_room_for(steps[..at])
    invariant @stays_nested_for(steps[..at])

    if ids.has(step.id) { fail BadStep { step, problem: :repeated_id } }
    ids.add(step.id)
    spec before = schema
    schema.apply(step.action) catch problem { fail BadStep { step, problem } }
    proof next_step(self, steps, at, before, schema)
    proof still_nested(self, steps, at, before)
  }

  schema
}

fn Schema.apply(edit self, action: Action) fails Problem {
  claim if succeeds { is_applied(old @entries, action, @entries) }

  spec before = @entries
  match action {
    :add(path, type, source) => {
      @check_free(path)
      @check_source(source, type)
      @entries[path] = :field(type)
    }
    :set(path, type, source) => {
      _ = @type_of(path)
      @check_source(source, type)
      @entries[path] = :field(type)
    }
    :add_group(path) => {
      @check_free(path)
      @entries[path] = :group
    }
    :move(from, to) => {
      if not @entries.has(from) { fail Problem.missing(from) }
      if paths.is_within(to, from) { fail Problem.moved_into_itself(from) }
      @check_free(to)
      paths.move_keys(edit @entries, from, to)
    }
    :drop(path) => {
      if not @entries.has(path) { fail Problem.missing(path) }
      _ = paths.drop_keys(edit @entries, path)
    }
  }

  prove is_applied(before, action, @entries)
  proof keeps_nesting(before, action, @entries)
}

// Checks that something new can be put at `path`.
fn Schema.check_free(self, path: Str) fails Problem {
  claim if succeeds { is_free(@entries, path) }

  if not paths.is_valid(path) { fail Problem.bad_path(path) }
  if @entries.has(path) { fail Problem.taken(path) }

  parent = paths.parent(path) else return
  entry = @entries.get(parent) else fail Problem.missing(parent)
  if entry is not :group { fail Problem.not_a_group(parent) }
  prove every root: Place {
    if within(path, root.path) and root.path != path { within(parent, root.path) }
  }
}

// What a function returns isn't known until a record is converted, so it's checked then.
fn Schema.check_source(self, source: Source, type: Type) fails Problem {
  match source {
    :constant(value) => if not type.holds(value) { fail Problem.wrong_type(type) }
    :field(path) => if not type.includes(@type_of(path)) { fail Problem.wrong_type(type) }
    :call(_, arguments) => for path in arguments {
      if not @entries.has(path) { fail Problem.missing(path) }
    }
  }
}

fn Schema.type_of(self, path: Str) -> Type fails Problem {
  entry = @entries.get(path) else fail Problem.missing(path)
  :field(type) = entry else fail Problem.not_a_field(path)
  type
}

Schema is Shown {
  fn text(self) -> Text { @paths().map(path => "{path}: {@entries[path]}").join("\n") }
}

Entry is Shown {
  fn text(self) -> Text {
    match self {
      :group => "group"
      :field(type) => "{type}"
    }
  }
}

Problem is Shown {
  fn text(self) -> Text {
    match self {
      :bad_path(path) => "\"{path}\" has an empty name, or a ~ that isn't part of ~0 or ~1"
      :missing(path) => "{path} doesn't exist"
      :taken(path) => "{path} already exists"
      :not_a_field(path) => "{path} is a group, not a field"
      :not_a_group(path) => "{path} is a field, not a group"
      :moved_into_itself(path) => "{path} can't be moved into itself"
      :wrong_type(type) => "the value doesn't fit the type {type}"
      :repeated_id => "an earlier step has the same id"
    }
  }
}

BadStep is Shown {
  fn text(self) -> Text { "step {@step}: {@problem}" }
}

// The entry at a path of any length.
pub spec fn Schema.at(self, path: [u8]) -> Entry? { lookup(@entries, path) }

pub spec fn Schema.places(self) -> [List<u8>] {
  claim every place: Place { result.has(place.path) == (@at(place.path) is not none) }

  @entries.keys().map(path => path.bytes)
}

// The entry for something that a history left, if it began with this schema.
pub spec fn entry_for(start: Schema, held: Content) -> Entry? {
  match held {
    :nothing | :whole(_) => none
    :original(path) => start.at(path)
    :group => :group
    :constant(type, _) | :copied(type, _) | :computed(type, _, _) => :field(type)
  }
}

pub spec fn Schema.leads_to(self, steps: [Step], after: Schema) -> Bool {
  opaque
  every place: Place {
    after.at(place.path) == entry_for(self, content(self, steps, place.path))
  }
}

pub spec fn Schema.is_group_after(self, steps: [Step], path: [u8]) -> Bool {
  entry_for(self, content(self, steps, path)) is some(:group)
}

pub spec fn Schema.passes_group(self, steps: [Step], at: Int) -> Bool {
  steps.get(at) is some(step)
    and any root in step.action.arguments() { @is_group_after(steps[..at], root) }
}

spec fn Schema.has_each_group(self, steps: [Step], groups: Map<Path, Entry>) -> Bool {
  every place: Place {
    if @is_group_after(steps, place.path) { lookup(groups, place.path) is not none }
  }
}

// Whether only groups have anything inside them, when each step runs.
pub spec fn Schema.stays_nested_for(self, steps: [Step]) -> Bool {
  opaque
  every at in 0..steps.size {
    every place: Place {
      every root: Place {
        if inside(place.path, root.path) and meaning.exists(self, steps[..at], place.path) {
          @is_group_after(steps[..at], root.path)
        }
      }
    }
  }
}

// Whether there's nothing at or inside each path where a step puts something new.
pub spec fn Schema.has_room_for(self, steps: [Step]) -> Bool {
  opaque
  every at, step in steps {
    if step.action is :add(new, _, _) | :add_group(new) | :move(_, new) {
      every place: Place {
        if within(place.path, new) {
          entry_for(self, content(self, steps[..at], place.path)) is none
        }
      }
    }
  }
}

spec fn is_nested(entries: Map<Path, Entry>) -> Bool {
  every place: Place {
    if lookup(entries, place.path) is not none { is_held(entries, place.path) }
  }
}

// Whether each path that would hold this one is a group.
spec fn is_held(entries: Map<Path, Entry>, path: [u8]) -> Bool {
  every root: Place {
    if within(path, root.path) and root.path != path { lookup(entries, root.path) is some(:group) }
  }
}

// Running one list of steps and then another leads where running them together does.
pub proof fn leads_on(start: Schema, first: [Step], middle: Schema, second: [Step], end: Schema) {
  require start.leads_to(first, middle), middle.leads_to(second, end)
  claim start.leads_to(first + second, end)

  prove every place: Place {
    entry_for(middle, content(middle, second, place.path))
      == entry_for(start, content(start, first + second, place.path))
  } by {
    leads_on_at(start, first, middle, second, place.path)
  }
}

pub proof fn leads_to_equal(start: Schema, steps: [Step], end: Schema, other: Schema) {
  require start.leads_to(steps, end), end == other
  claim start.leads_to(steps, other)
}
