// Why a converter's slots keep up with the account of each step.

part of records

// Whether just the fields and groups are named, and each field has the one with its content.
spec fn is_placed(
  slots: Map<Path, Node<Size>>,
  contents: [Content],
  start: Schema,
  steps: [Step],
) -> Bool {
  every place: Place {
    holds(lookup(slots, place.path), contents, start, content(start, steps, place.path))
  }
}

spec fn holds(node: Node<Size>?, contents: [Content], start: Schema, held: Content) -> Bool {
  match entry_for(start, held) {
    some(:field(_)) => node is some(:field(at)) and at < contents.size and contents[at] == held
    some(:group) => node is some(:group)
    none => node is none
  }
}

spec fn is_formula(formula: Formula, source: Source, slots: Map<Path, Node<Size>>) -> Bool {
  match (formula, source) {
    (:constant(value), :constant(given)) => value == given
    (:slot(slot), :field(path)) => lookup(slots, path) is some(:field(at)) and at == slot
    (:call(name, arguments), :call(given, fields)) => name == given
      and arguments.size == fields.size
      and every k, path in fields { is_argument(arguments[k], path, slots) }
    else => false
  }
}

spec fn is_argument(given: Argument, root: [u8], slots: Map<Path, Node<Size>>) -> Bool {
  match given {
    :field(slot) => lookup(slots, root) is some(:field(at)) and at == slot
    :group(members) => lookup(slots, root) is some(:group)
      and paths.is_in_order(members.map(each => each.path.bytes))
      and (every place: Place {
        (any each in members { each.path == place.path })
          == (lookup(slots, joined(root, place.path)) is not none)
      })
      and every each in members { lookup(slots, joined(root, each.path)) == each.node }
  }
}

proof fn wrote(
  start: Schema,
  steps: [Step],
  at: Size,
  slots: Map<Path, Node<Size>>,
  contents: [Content],
  write: Write,
) {
  require at < steps.size, is_placed(slots, contents, start, steps[..at])
  require steps[at].action is :add(_, type, source) | :set(_, type, source)
    and write.type == type
    and is_formula(write.formula, source, slots)
  claim steps[at].action is :add(path, _, _) | :set(path, _, _)
    and write.makes(content(start, steps[..at + 1], path), contents)

  :add(_, _, :call(_, roots)) | :set(_, _, :call(_, roots)) = steps[at].action else return
  :call(_, given) = write.formula else return
  prove every k, root in roots { given[k].makes(argument(start, steps[..at], root), contents) } by {
    passes(start, steps[..at], slots, contents, root, given[k])
  }
}

proof fn passes(
  start: Schema,
  steps: [Step],
  slots: Map<Path, Node<Size>>,
  contents: [Content],
  root: [u8],
  given: Argument,
) {
  require is_placed(slots, contents, start, steps), is_argument(given, root, slots)
  claim given.makes(argument(start, steps, root), contents)

  unfold argument(start, steps, root)
  :group(members) = given else return
  meaning.members_are_inside(start, steps, root)
  paths.one_order(members.map(each => each.path.bytes), meaning.members(start, steps, root))
}

proof fn one_more_write(
  contents: [Content],
  inputs: [Input],
  writes: [Write],
  write: Write,
  held: Content,
) {
  require describes(contents, inputs, writes), write.makes(held, contents)
  claim describes(contents + [held], inputs, writes + [write])
}

spec fn slot_after(
  before: Map<Path, Node<Size>>,
  action: Action,
  next: Int,
  path: [u8],
  slot: Node<Size>?,
) -> Bool {
  match action {
    :add(target, _, _) | :set(target, _, _) => if path == target {
      return slot is some(:field(at)) and at == next
    }
    :add_group(target) => if path == target { return slot is some(:group) }
    :move(from, to) => {
      if within(path, to) and lookup(before, moved(path, to, from)) is some(arriving) {
        return slot == arriving
      }

      if within(path, from) { return slot is none }
    }
    :drop(root) => if within(path, root) { return slot is none }
  }

  slot == lookup(before, path)
}

spec fn contents_after(start: Schema, contents: [Content], steps: [Step], at: Int) -> [Content] {
  if steps.get(at)?.action is some(:add(path, _, _) | :set(path, _, _)) {
    contents + [content(start, steps[..at + 1], path)]
  } else {
    contents
  }
}

proof fn stays_placed(
  start: Schema,
  steps: [Step],
  at: Size,
  before: Map<Path, Node<Size>>,
  contents: [Content],
  after: Map<Path, Node<Size>>,
  new_contents: [Content],
) {
  require at < steps.size,
    start.has_room_for(steps),
    is_placed(before, contents, start, steps[..at])
  require identical(new_contents, contents_after(start, contents, steps, at))
  require every place: Place {
    slot_after(before, steps[at].action, contents.size, place.path, lookup(after, place.path))
  }

  claim is_placed(after, new_contents, start, steps[..at + 1])
}

spec fn Write.gives(
  self,
  value: Tree,
  slots: [Tree],
  functions: pure fn(Str, [Tree]) -> Tree?,
) -> Bool {
  match @formula {
    :constant(given) => identical(value, given)
    :slot(slot) => identical(slots.get(slot), some(value))
    :call(name, arguments) => identical(
      functions(name, arguments.map(each => each.given(slots) else Tree.null)),
      some(value),
    )
  }
}

spec fn Argument.given(self, slots: [Tree]) -> Tree? {
  match self {
    :field(slot) => slots.get(slot)
    :group(members) => laid_out(members.map(each => filled(each, slots)))
  }
}

spec fn filled(member: Member<Size>, slots: [Tree]) -> Member<Tree> {
  item(member.path, if member.node is :field(slot) { slots.get(slot) } else { none })
}

proof fn gives_value(
  write: Write,
  value: Tree,
  slots: [Tree],
  skipped: Set<Size>,
  contents: [Content],
  fields: Map<Path, Tree>,
  functions: pure fn(Str, [Tree]) -> Tree?,
) {
  require slots.size < contents.size, write.makes(contents[slots.size], contents[..slots.size])
  require are_values(slots, skipped, contents, fields, functions),
    write.gives(value, slots, functions)
  require every slot in skipped { not write.reads(slot) }
  claim value_of(contents[slots.size], fields, functions) == value

  :call(_, given) = write.formula else return
  :computed(_, _, arguments) = contents[slots.size] else return
  prove every k, each in given {
    identical(value_of(arguments[k], fields, functions), each.given(slots))
  } by {
    gives_argument(each, arguments[k], slots, skipped, contents, fields, functions)
  }
}

proof fn gives_argument(
  given: Argument,
  held: Content,
  slots: [Tree],
  skipped: Set<Size>,
  contents: [Content],
  fields: Map<Path, Tree>,
  functions: pure fn(Str, [Tree]) -> Tree?,
) {
  require are_values(slots, skipped, contents, fields, functions),
    given.makes(held, contents[..slots.size])
  require every slot in skipped { not given.reads(slot) }
  claim identical(value_of(held, fields, functions), given.given(slots))
}

proof fn same_calls(a: Converter, i: Size, b: Converter, j: Size, equal: Set<(Size, Size)>) {
  require a.inputs.size <= i < a.contents.size, b.inputs.size <= j < b.contents.size
  claim if are_equal(equal, a, b)
      and a.writes[i - a.inputs.size].formula is :call(_, given)
      and b.writes[j - b.inputs.size].formula is :call(_, others)
      and given.size == others.size
      and (every k, each in given { each.is_like(others[k], equal) }) {
    a.contents[i] is :computed(_, _, one)
      and b.contents[j] is :computed(_, _, other)
      and one == other
  }
}
