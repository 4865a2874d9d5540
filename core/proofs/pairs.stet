// Why two steps that don't conflict can run in either order. There's a lemma for each relation.

part of pairs

proof fn independent_at(start: Schema, past: [Step], a: Step, b: Step, path: [u8]) {
  require not disturbs(a.action, b.action), not disturbs(b.action, a.action)
  claim content(start, past + [a] + [b], path) == content(start, past + [b] + [a], path)

  keeps_arguments(start, past, a, b)
  keeps_arguments(start, past, b, a)
}

// A step that keeps clear of another's arguments doesn't change what its function is given.
proof fn keeps_arguments(start: Schema, past: [Step], a: Step, b: Step) {
  require every root in b.action.arguments() { is_clear(a.action, root) }
  claim if b.action is :add(_, _, :call(_, roots)) | :set(_, _, :call(_, roots)) {
    roots.map(root => argument(start, past + [a], root))
      == roots.map(root => argument(start, past, root))
  }

  prove every root in b.action.arguments() {
    argument(start, past + [a], root) == argument(start, past, root)
  } by {
    keeps_argument(start, past, a, root)
  }
}

spec fn is_clear(action: Action, root: [u8]) -> Bool {
  match action {
    :add(path, _, _) | :set(path, _, _) | :add_group(path) => not within(path, root)
    :move(from, to) => are_apart(from, root) and are_apart(to, root)
    :drop(path) => are_apart(path, root)
  }
}

spec fn are_apart(a: [u8], b: [u8]) -> Bool { not within(a, b) and not within(b, a) }

proof fn keeps_argument(start: Schema, past: [Step], a: Step, root: [u8]) {
  require is_clear(a.action, root)
  claim argument(start, past + [a], root) == argument(start, past, root)

  meaning.same_argument(start, past + [a], root, past, root)
}

proof fn same_at(start: Schema, past: [Step], a: Step, b: Step, path: [u8]) {
  require a.action == b.action
  claim content(start, past + [a], path) == content(start, past + [b], path)
}

proof fn covered_at(start: Schema, past: [Step], a: Step, b: Step, path: [u8]) {
  require covers(a.action, b.action)
  claim content(start, past + [a], path) == content(start, past + [b] + [a], path)
}

// A move carries each content with it.
proof fn carried(start: Schema, past: [Step], a: Step, from: [u8], to: [u8], path: [u8]) {
  require a.action is :move(begin, end) and begin == from and end == to
  require not within(path, to)
  claim content(start, past + [a], moved(path, from, to)) == content(start, past, path)
}

// So it carries a whole group, unless it takes something out of it or puts something in.
proof fn carried_argument(start: Schema, past: [Step], a: Step, from: [u8], to: [u8], root: [u8]) {
  require a.action is :move(begin, end) and begin == from and end == to
  require are_apart(root, to), not inside(from, root)
  claim argument(start, past + [a], moved(root, from, to)) == argument(start, past, root)

  meaning.same_argument(start, past + [a], moved(root, from, to), past, root)
}

// A path is inside a moved root just if it was inside that root before the move.
proof fn moved_root(path: [u8], root: [u8], from: [u8], to: [u8]) {
  require not within(root, to), not within(to, root)
  claim if within(path, to) {
    if within(root, from) {
      within(path, moved(root, from, to)) == within(moved(path, to, from), root)
    } else {
      not within(path, root)
    }
  }

  claim if not within(path, to) and within(root, from) { not within(path, moved(root, from, to)) }
}

proof fn led_at(start: Schema, past: [Step], a: Step, b: Step, follower: Step, path: [u8]) {
  require leads(a.action, b.action), not moves_a_member(a.action, b.action)
  require a.action is :move(from, to) and follower.action.is_moved(b.action, from, to)
  claim content(start, past + [a] + [follower], path) == content(start, past + [b] + [a], path)

  :move(from, to) = a.action else return
  match b.action {
    :add(_, _, _) | :set(_, _, _) | :add_group(_) =>
      write_follows(start, past, a, b, follower, from, to, path)
    :drop(_) => drop_follows(start, past, a, b, follower, from, to, path)
    :move(_, _) => move_follows(start, past, a, b, follower, from, to, path)
  }
}

proof fn write_follows(
  start: Schema,
  past: [Step],
  a: Step,
  b: Step,
  follower: Step,
  from: Str,
  to: Str,
  path: [u8],
) {
  require a.action == :move(from, to), follower.action.is_moved(b.action, from, to)
  require leads(a.action, b.action),
    b.action.removes() is none,
    not moves_a_member(a.action, b.action)
  claim content(start, past + [a] + [follower], path) == content(start, past + [b] + [a], path)

  target = b.action.writes() else return
  if within(path, to) { paths.round_trip(path, to, from) }
  if within(target, from) { paths.round_trip(target, from, to) }
  if b.action is :add(_, _, source) | :set(_, _, source) {
    match source {
      :constant(_) => {}
      :field(each) => carried(start, past, a, from, to, each)
      :call(_, arguments) => {
        prove every each in arguments {
          argument(start, past + [a], moved(each, from, to)) == argument(start, past, each)
        } by {
          carried_argument(start, past, a, from, to, each)
        }

        if follower.action is :add(_, _, :call(_, followed)) | :set(_, _, :call(_, followed)) {
          prove followed.map(each => argument(start, past + [a], each))
            == arguments.map(each => argument(start, past, each))
        }
      }
    }
  }
}

proof fn drop_follows(
  start: Schema,
  past: [Step],
  a: Step,
  b: Step,
  follower: Step,
  from: Str,
  to: Str,
  path: [u8],
) {
  require a.action == :move(from, to), follower.action.is_moved(b.action, from, to)
  require leads(a.action, b.action), b.action is :drop(_)
  claim content(start, past + [a] + [follower], path) == content(start, past + [b] + [a], path)

  :drop(root) = b.action else return
  moved_root(path, root, from, to)
}

proof fn move_follows(
  start: Schema,
  past: [Step],
  a: Step,
  b: Step,
  follower: Step,
  from: Str,
  to: Str,
  path: [u8],
) {
  require a.action == :move(from, to), follower.action.is_moved(b.action, from, to)
  require leads(a.action, b.action), b.action is :move(_, _)
  claim content(start, past + [a] + [follower], path) == content(start, past + [b] + [a], path)

  :move(begin, end) = b.action else return
  spec new_begin = moved(begin, from, to)
  spec new_end = moved(end, from, to)
  if within(path, new_end) {
    // In both orders, this path gets what was at `source`.
    spec source = moved(path, new_end, begin)
    spec target = moved(path, new_end, end)
    same_tail(path, new_end, begin, from, to)
    same_tail(path, new_end, end, from, to)
    carried(start, past, a, from, to, source)
    carried(start, past + [b], a, from, to, target)
    prove moved(target, end, begin) == source
  } else if within(path, new_begin) {
    // In both orders, this path is left empty.
    spec source = moved(path, new_begin, begin)
    same_tail(path, new_begin, begin, from, to)
    carried(start, past + [b], a, from, to, source)
    prove not within(source, end)
  } else if within(path, to) {
    // Only the leader brings anything here.
    prove not within(moved(path, to, from), begin) and not within(moved(path, to, from), end)
  }
}

// A path's tail, put under a root that's clear of a move, goes wherever that root goes.
proof fn same_tail(path: [u8], head: [u8], root: [u8], from: [u8], to: [u8]) {
  require within(path, head)
  require not within(from, root), not within(root, to), not within(to, root)

  spec joined = moved(path, head, root)
  claim within(joined, root) and not within(joined, to)
  claim moved(joined, from, to) == moved(path, head, moved(root, from, to))
  claim within(moved(joined, from, to), moved(root, from, to))
}

// What `adjust` leaves of two steps that are related in this way.
spec fn is_adjusted(a: Step, b: Step, relation: Relation, new_a: Step?, new_b: Step?) -> Bool {
  match relation {
    :independent => not disturbs(a.action, b.action)
      and not disturbs(b.action, a.action)
      and identical(new_a, some(a))
      and identical(new_b, some(b))
    :left_leads => identical(new_a, some(a)) and is_led(a, b, new_b)
    :right_leads => identical(new_b, some(b)) and is_led(b, a, new_a)
    :same => a.action == b.action and new_a is none and new_b is none
    :left_covers => covers(a.action, b.action) and identical(new_a, some(a)) and new_b is none
    :right_covers => covers(b.action, a.action) and identical(new_b, some(b)) and new_a is none
    :conflict(_) => true
  }
}

spec fn is_led(leader: Step, step: Step, follower: Step?) -> Bool {
  leads(leader.action, step.action)
    and not moves_a_member(leader.action, step.action)
    and leader.action is :move(from, to)
    and follower is some(kept)
    and kept.action.is_moved(step.action, from, to)
}

proof fn either_order(a: Step, b: Step, relation: Relation, new_a: Step?, new_b: Step?) {
  require is_adjusted(a, b, relation, new_a, new_b)
  claim relation is :conflict(_) or interchangeable([a] + run(new_b), [b] + run(new_a))

  if relation is :conflict(_) { return }
  prove every past: Past {
    every start: Schema {
      every place: Place {
        content(start, past.steps + ([a] + run(new_b)), place.path)
          == content(start, past.steps + ([b] + run(new_a)), place.path)
      }
    }
  } by {
    either_order_at(start, past.steps, a, b, relation, new_a, new_b, place.path)
  }
}

proof fn either_order_at(
  start: Schema,
  past: [Step],
  a: Step,
  b: Step,
  relation: Relation,
  new_a: Step?,
  new_b: Step?,
  path: [u8],
) {
  require is_adjusted(a, b, relation, new_a, new_b), relation is not :conflict(_)
  claim content(start, past + ([a] + run(new_b)), path)
    == content(start, past + ([b] + run(new_a)), path)

  match relation {
    :independent => independent_at(start, past, a, b, path)
    :left_leads => if new_b is some(follower) { led_at(start, past, a, b, follower, path) }
    :right_leads => if new_a is some(follower) { led_at(start, past, b, a, follower, path) }
    :same => same_at(start, past, a, b, path)
    :left_covers => covered_at(start, past, a, b, path)
    :right_covers => covered_at(start, past, b, a, path)
    :conflict(_) => {}
  }
}

proof fn needless(done: Step, step: Step) {
  require covers(done.action, step.action)
    or (done.action == step.action and not builds_on_itself(step.action))
  claim is_needless_after(step, done)

  if step.action is :move(_, _) or adds_to_argument(step.action) { return }
  prove every past: Past {
    every start: Schema {
      every place: Place {
        content(start, past.steps + ([done] + [step]), place.path)
          == content(start, past.steps + [done], place.path)
      }
    }
  } by {
    needless_at(start, past.steps, done, step, place.path)
  }
}

proof fn needless_at(start: Schema, past: [Step], done: Step, step: Step, path: [u8]) {
  require covers(done.action, step.action)
    or (done.action == step.action and not builds_on_itself(step.action))
  require step.action is not :move(_, _), not adds_to_argument(step.action)
  claim content(start, past + ([done] + [step]), path) == content(start, past + [done], path)

  keeps_arguments(start, past, done, step)
}
