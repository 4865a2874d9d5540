// Paths name the fields of a record, and the groups that hold them.

// Names joined by dots, as in "address.city". Inside a name, a dot is written "~1" and a tilde
// "~0".
pub type Path = Text

// Whether `path` is `root` itself, or something inside it.
pub fn is_within(path: Str, root: Str) -> Bool {
  claim result == within(path, root)

  path.starts_with(root) and (path.size == root.size or path[root.size] == '.')
}

// Whether `path` is something that the group `root` holds, at any depth.
pub fn is_inside(path: Str, root: Str) -> Bool {
  claim result == inside(path, root)

  path.size > root.size and is_within(path, root)
}

pub fn overlap(a: Str, b: Str) -> Bool { is_within(a, b) or is_within(b, a) }

// Where `path` is once `from` has been moved to `to`.
pub fn after_move(path: Str, from: Str, to: Str) -> Path {
  claim result == moved(path, from, to)

  if is_within(path, from) { to + path[from.size..] } else { path }
}

// Gives the entries at or inside `from` the keys that they have once it's moved to `to`.
pub fn move_keys<T: Owned + Copy>(edit entries: Map<Path, T>, from: Str, to: Str) {
  claim every place: Place {
    spec arriving = if within(place.path, to) {
      lookup(old entries, moved(place.path, to, from))
    } else {
      none
    }

    spec staying = if within(place.path, from) { none } else { lookup(old entries, place.path) }
    identical(lookup(entries, place.path), arriving else staying)
  }

  moving = drop_keys(edit entries, from)
  spec others = entries
  for path, value in moving {
    invariant every place: Place {
      spec source = moved(place.path, to, from)
      spec has_arrived = within(place.path, to)
        and lookup(moving, source) is not none
        and not (is_text(source) and _rest.has(source))
      identical(
        lookup(entries, place.path),
        if has_arrived { lookup(moving, source) } else { lookup(others, place.path) },
      )
    }

    prove every place: Place {
      (place.path == moved(path, from, to))
        == (within(place.path, to) and moved(place.path, to, from) == path)
    } by {
      round_trip(path, from, to)
    }

    entries[after_move(path, from, to)] = value
  }
}

// Removes the entries at or inside `root`, and returns them.
pub fn drop_keys<T: Owned + Copy>(edit entries: Map<Path, T>, root: Str) -> Map<Path, T> {
  claim every path: Path {
    identical(result.get(path), if within(path, root) { (old entries).get(path) } else { none })
  }

  claim every path: Path {
    identical(entries.get(path), if within(path, root) { none } else { (old entries).get(path) })
  }

  var dropped = Map<Path, T>()
  for path, value in entries {
    invariant every key: Path {
      identical(
        dropped.get(key),
        if within(key, root) and not _rest.has(key) { entries.get(key) } else { none },
      )
    }

    if is_within(path, root) { dropped[path] = value }
  }

  for path, _ in dropped {
    invariant every key: Path {
      identical(
        entries.get(key),
        if dropped.has(key) and not _rest.has(key) { none } else { (old entries).get(key) },
      )
    }

    _ = entries.swap_remove(path)
  }

  dropped
}

// The group that holds `path`, or none at the top of the record.
pub fn parent(path: Str) -> Str? {
  (group, name) = path.cut_last('.')
  if name is none { none } else { group }
}

// The name that `path` has in its group, still escaped.
pub fn last_name(path: Str) -> Str { path.cut_last('.').1 else path }

// The path of a JSON member called `name`, in a group or at the top of the record.
pub fn child(group: Str?, name: Str) -> Path {
  escaped = name.replace("~", "~0").replace(".", "~1")
  if group is some(path) { "{path}.{escaped}" } else { escaped }
}

// The paths from `root` to the entries inside it, sorted.
pub fn keys_inside<T: Owned + Copy>(entries: Map<Path, T>, root: Str) -> List<Path> {
  claim is_in_order(result.map(path => path.bytes))
  claim every place: Place {
    (any path in result { path == place.path })
      == (lookup(entries, joined(root, place.path)) is not none)
  }

  var found = List<Path>()
  for path, _ in entries {
    invariant every j in 0..found.size {
      every i in 0..j { found[i] != found[j] }
    }

    invariant every place: Place {
      spec key = joined(root, place.path)
      (any each in found { each == place.path })
        == (lookup(entries, key) is not none and not (is_text(key) and _rest.has(key)))
    }

    if not is_inside(path, root) { continue }
    rest = path[root.size + 1..]
    spec tail = Place { path: rest }
    prove joined(root, tail.path) == path
    prove not any each in found { each == tail.path }
    found.push(rest)
  }

  found.sorted()
}

// The names of the JSON members that lead to `path`.
pub fn names(path: Str) -> List<Text> { path.split('.').map(name => unescape(name)) }

// Paths are compared by their spelling, so a stray tilde, which would give a name a second one, is
// refused. So is an empty name, which is how a doubled or trailing dot would be read.
pub fn is_valid(path: Str) -> Bool {
  path.split('.').all(name => not name.is_empty() and child(none, unescape(name)) == name)
}

fn unescape(name: Str) -> Text { name.replace("~1", ".").replace("~0", "~") }

// The claims speak of paths as bytes, of any length.

pub spec data Place { path: List<u8> }

pub spec fn lookup<T: Owned + Copy>(entries: Map<Path, T>, path: [u8]) -> T? {
  if is_text(path) { entries.get(path) } else { none }
}

pub spec fn within(path: [u8], root: [u8]) -> Bool {
  path.size >= root.size
    and (every i in 0..root.size { path[i] == root[i] })
    and (path.size == root.size or path[root.size] == '.')
}

pub spec fn inside(path: [u8], root: [u8]) -> Bool { path.size > root.size and within(path, root) }

pub spec fn joined(root: [u8], rest: [u8]) -> [u8] { root + "." + rest }

pub spec fn moved(path: [u8], from: [u8], to: [u8]) -> [u8] {
  if within(path, from) { to + path[from.size..] } else { path }
}

// These paths, sorted, with none twice.
pub spec fn in_order(all: [List<u8>]) -> [List<u8>] {
  claim is_in_order(result)
  claim every place: Place { result.has(place.path) == all.has(place.path) }

  last = all.last() else return []
  rest = in_order(all[..all.size - 1])
  rest.filter(path => path.less(last)) + [last] + rest.filter(path => last.less(path))
}

pub spec fn is_in_order(all: [List<u8>]) -> Bool {
  every j in 0..all.size {
    every i in 0..j { all[i].less(all[j]) }
  }
}

// Whether these bytes could be a Text in a running program.
pub spec fn is_text(path: [u8]) -> Bool { is_utf8(path) and path.size <= 1 << 48 }

pub proof fn round_trip(path: [u8], from: [u8], to: [u8]) {
  require within(path, from)
  claim within(moved(path, from, to), to) and moved(moved(path, from, to), to, from) == path
}

pub proof fn one_order(a: [List<u8>], b: [List<u8>]) {
  require is_in_order(a), is_in_order(b)
  require every place: Place { a.has(place.path) == b.has(place.path) }
  claim identical(a, b)

  prove every path in a { b.has(path) }

  prove every path in b { a.has(path) }
}
