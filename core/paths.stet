// Paths name the fields of a record, and the groups that hold them.

// Names joined by dots, as in "address.city". Inside a name, a dot is written "~1" and a tilde
// "~0".
pub type Path = Text

// Whether `path` is `root` itself, or something inside it.
pub fn is_within(path: Str, root: Str) -> Bool {
  claim result == within(path, root)

  path.starts_with(root) and (path.size == root.size or path[root.size] == '.')
}

pub fn overlap(a: Str, b: Str) -> Bool { is_within(a, b) or is_within(b, a) }

// Where `path` is once `from` has been moved to `to`.
pub fn after_move(path: Str, from: Str, to: Str) -> Path {
  claim result == moved(path, from, to)

  if is_within(path, from) { to + path[from.size..] } else { path }
}

// Gives the entries at or inside `from` the keys that they have once it's moved to `to`.
pub fn move_keys<T: Owned + Copy>(edit entries: Map<Path, T>, from: Str, to: Str) {
  for path, value in drop_keys(edit entries, from) { entries[after_move(path, from, to)] = value }
}

// Removes the entries at or inside `root`, and returns them.
pub fn drop_keys<T: Owned + Copy>(edit entries: Map<Path, T>, root: Str) -> Map<Path, T> {
  var dropped = Map<Path, T>()
  for path, value in entries {
    if is_within(path, root) { dropped[path] = value }
  }

  for path, _ in dropped { _ = entries.swap_remove(path) }
  dropped
}

// The group that holds `path`, or none at the top of the record.
pub fn parent(path: Str) -> Str? {
  (group, name) = path.cut_last('.')
  if name is none { none } else { group }
}

// The name that `path` has in its group, still escaped.
pub fn last_name(path: Str) -> Str { path.cut_last('.').1 else path }

// The path of a JSON member called `name`, in a group or at the top of the record.
pub fn child(group: Str?, name: Str) -> Path {
  escaped = name.replace("~", "~0").replace(".", "~1")
  if group is some(path) { "{path}.{escaped}" } else { escaped }
}

// The names of the JSON members that lead to `path`.
pub fn names(path: Str) -> List<Text> { path.split('.').map(name => unescape(name)) }

// Paths are compared by their spelling, so a stray tilde, which would give a name a second one, is
// refused. So is an empty name, which is how a doubled or trailing dot would be read.
pub fn is_valid(path: Str) -> Bool {
  path.split('.').all(name => not name.is_empty() and child(none, unescape(name)) == name)
}

fn unescape(name: Str) -> Text { name.replace("~1", ".").replace("~0", "~") }

// The claims speak of paths as bytes, of any length.

pub spec fn within(path: [u8], root: [u8]) -> Bool {
  path.size >= root.size
    and (every i in 0..root.size { path[i] == root[i] })
    and (path.size == root.size or path[root.size] == '.')
}

pub spec fn moved(path: [u8], from: [u8], to: [u8]) -> [u8] {
  if within(path, from) { to + path[from.size..] } else { path }
}
