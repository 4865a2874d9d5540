// Why what a function is given depends on all that's in the group, and on nothing else.

part of meaning

pub proof fn members_are_inside(start: Schema, history: [Step], root: [u8]) {
  spec found = members(start, history, root)
  claim paths.is_in_order(found)
  claim every place: Place {
    found.has(place.path) == exists(start, history, joined(root, place.path))
  }

  prove every place: Place {
    found.has(place.path) == exists(start, history, joined(root, place.path))
  } by {
    is_place(start, history, joined(root, place.path))
    has_tail(places(start, history), root, place.path)
  }
}

proof fn has_tail(all: [List<u8>], root: [u8], tail: [u8]) {
  claim all.filter(path => inside(path, root)).map(path => path[root.size + 1..]).has(tail)
    == all.has(joined(root, tail))
}

proof fn is_place(start: Schema, history: [Step], path: [u8]) {
  claim places(start, history).has(path) == exists(start, history, path)

  last = history.last() else return
  spec earlier = history[..history.size - 1]
  is_place(start, earlier, path)
  if last.action is :move(from, to) {
    is_place(start, earlier, moved(path, to, from))
    has_moved(places(start, earlier), from, to, path)
  }
}

proof fn has_moved(all: [List<u8>], from: [u8], to: [u8], target: [u8]) {
  claim all
      .filter(path => within(path, from) or not within(path, to))
      .map(path => moved(path, from, to))
      .has(target)
    == if within(target, to) {
      all.has(moved(target, to, from))
    } else {
      all.has(target) and not within(target, from)
    }

  if within(target, to) { paths.round_trip(target, to, from) }
}

// Two paths that have the same contents, all the way down, give a function the same thing.
pub proof fn same_argument(start: Schema, a: [Step], one: [u8], b: [Step], other: [u8]) {
  require content(start, a, one) == content(start, b, other)
  require every place: Place {
    content(start, a, joined(one, place.path)) == content(start, b, joined(other, place.path))
  }

  claim argument(start, a, one) == argument(start, b, other)

  members_are_inside(start, a, one)
  members_are_inside(start, b, other)
  paths.one_order(members(start, a, one), members(start, b, other))
  unfold argument(start, a, one)
  unfold argument(start, b, other)
}
