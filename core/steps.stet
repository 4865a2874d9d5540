// The steps of a migration, and the paths that each one reads, writes and removes.

import json { Json }
import ./paths { Path, moved }
import ./types { Type }

// Where a field's new value comes from.
pub type Source =
  | constant(json.Tree)
  | field(Path)
  | call(Text, List<Path>)  // One of the program's functions, and the fields or groups to pass it.

pub type Action =
  | add(Path, Type, Source)
  | set(Path, Type, Source)  // Replaces an existing field's values, and perhaps its type.
  | add_group(Path)
  | move(Path, Path)  // Moves or renames a field, or a group with all that it holds.
  | drop(Path)

// A step keeps its id when it's copied to another branch, or adjusted to follow a move.
pub data Step { id: Text, action: Action }

pub Source is Json
pub Action is Json
pub Step is Json

// The move that gives a field or a group a new name, and leaves it where it is.
pub fn rename(path: Str, name: Str) -> Action { :move(path, paths.child(paths.parent(path), name)) }

// Where each id is in a list that has none twice.
pub fn positions(steps: [Step]) -> Map<Text, Size> {
  claim every id, at in result { at < steps.size and steps[at].id == id }
  claim every step in steps { result.has(step.id) }

  var found = Map<Text, Size>()
  for at, step in steps { found[step.id] = at }
  found
}

pub fn Source.reads(self) -> List<Path> {
  match self {
    :constant(_) => []
    :field(path) => [path]
    :call(_, arguments) => arguments
  }
}

// The paths that this action takes its data from.
pub fn Action.reads(self) -> List<Path> {
  match self {
    :add(_, _, source) | :set(_, _, source) => source.reads()
    :move(from, _) => [from]
    :add_group(_) | :drop(_) => []
  }
}

// The fields and groups that this action gives to a function.
internal fn Action.arguments(self) -> [Path] {
  if self is :add(_, _, :call(_, given)) | :set(_, _, :call(_, given)) { given } else { [] }
}

// Whether this action gives a function a group that holds `path`.
internal fn Action.passes_holder_of(self, path: Str) -> Bool {
  @arguments().any(root => paths.is_inside(path, root))
}

// The path that this action creates or overwrites.
pub fn Action.writes(self) -> Str? {
  match self {
    :add(path, _, _) | :set(path, _, _) | :add_group(path) | :move(_, path) => path
    :drop(_) => none
  }
}

// The path that's gone after this action, along with all that it held.
pub fn Action.removes(self) -> Str? {
  match self {
    :move(path, _) | :drop(path) => path
    :add(_, _, _) | :set(_, _, _) | :add_group(_) => none
  }
}

// Whether any path that this action reads, writes or removes passes the test.
pub fn Action.any_path(self, passes: fn(Str) -> Bool) -> Bool {
  match self {
    :add(path, _, source) | :set(path, _, source) => passes(path) or source.any_path(passes)
    :add_group(path) | :drop(path) => passes(path)
    :move(from, to) => passes(from) or passes(to)
  }
}

fn Source.any_path(self, passes: fn(Str) -> Bool) -> Bool {
  match self {
    :constant(_) => false
    :field(path) => passes(path)
    :call(_, arguments) => arguments.any(path => passes(path))
  }
}

// The same action, for a record in which `from` has been moved to `to`.
pub fn Action.after_move(self, from: Str, to: Str) -> Action {
  claim result.is_moved(self, from, to)

  match self {
    :add(path, type, source) =>
      :add(paths.after_move(path, from, to), type, source.after_move(from, to))
    :set(path, type, source) =>
      :set(paths.after_move(path, from, to), type, source.after_move(from, to))
    :add_group(path) => :add_group(paths.after_move(path, from, to))
    :move(start, end) => :move(paths.after_move(start, from, to), paths.after_move(end, from, to))
    :drop(path) => :drop(paths.after_move(path, from, to))
  }
}

fn Source.after_move(self, from: Str, to: Str) -> Source {
  claim result.is_moved(self, from, to)

  match self {
    :constant(_) => self
    :field(path) => :field(paths.after_move(path, from, to))
    :call(name, arguments) => :call(name, arguments.map(path => paths.after_move(path, from, to)))
  }
}

// Whether this is `original`, with each of its paths moved and nothing else changed.
pub spec fn Action.is_moved(self, original: Action, from: [u8], to: [u8]) -> Bool {
  match (self, original) {
    (:add(path, type, source), :add(old_path, old_type, old_source))
      | (:set(path, type, source), :set(old_path, old_type, old_source)) => path
          == moved(old_path, from, to)
        and type == old_type
        and source.is_moved(old_source, from, to)
    (:add_group(path), :add_group(old_path)) | (:drop(path), :drop(old_path)) =>
      path == moved(old_path, from, to)
    (:move(start, end), :move(old_start, old_end)) =>
      start == moved(old_start, from, to) and end == moved(old_end, from, to)
    else => false
  }
}

pub spec fn Source.is_moved(self, original: Source, from: [u8], to: [u8]) -> Bool {
  match (self, original) {
    (:constant(_), :constant(_)) => identical(self, original)
    (:field(path), :field(old_path)) => path == moved(old_path, from, to)
    (:call(name, arguments), :call(old_name, old_arguments)) => name == old_name
      and arguments.size == old_arguments.size
      and every i, path in arguments { path == moved(old_arguments[i], from, to) }
    else => false
  }
}

Source is Shown {
  fn text(self) -> Text {
    match self {
      :constant(value) => value.json()
      :field(path) => path
      :call(name, arguments) => "{name}({arguments.join(", ")})"
    }
  }
}

Action is Shown {
  fn text(self) -> Text {
    match self {
      :add(path, type, source) => "add {path}: {type} = {source}"
      :set(path, type, source) => "set {path}: {type} = {source}"
      :add_group(path) => "add group {path}"
      :move(from, to) => "move {from} to {to}"
      :drop(path) => "drop {path}"
    }
  }
}

Step is Shown {
  fn text(self) -> Text { "{@id} ({@action})" }
}
