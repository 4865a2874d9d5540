// Why a converter's slots keep up with the account of each step.

part of records

// Whether just the fields and groups are named, and each field has the one with its content.
spec fn is_placed(
  slots: Map<Path, Named>,
  contents: [Content],
  start: Schema,
  steps: [Step],
) -> Bool {
  every place: Place {
    holds(lookup(slots, place.path), contents, start, content(start, steps, place.path))
  }
}

spec fn holds(named: Named?, contents: [Content], start: Schema, held: Content) -> Bool {
  match entry_for(start, held) {
    some(:field(_)) => named is some(:field(at)) and at < contents.size and contents[at] == held
    some(:group) => named is some(:group)
    none => named is none
  }
}

spec fn is_formula(formula: Formula, source: Source, slots: Map<Path, Named>) -> Bool {
  match (formula, source) {
    (:constant(value), :constant(given)) => value == given
    (:slot(slot), :field(path)) => lookup(slots, path) is some(:field(at)) and at == slot
    (:call(name, arguments), :call(given, fields)) => name == given
      and arguments.size == fields.size
      and every k, path in fields { is_argument(arguments[k], path, slots) }
    else => false
  }
}

spec fn is_argument(given: Argument, root: [u8], slots: Map<Path, Named>) -> Bool {
  match given {
    :field(slot) => lookup(slots, root) is some(:field(at)) and at == slot
    :group(_) => lookup(slots, root) is some(:group)
  }
}

proof fn wrote(
  start: Schema,
  steps: [Step],
  at: Size,
  slots: Map<Path, Named>,
  contents: [Content],
  write: Write,
) {
  require at < steps.size, is_placed(slots, contents, start, steps[..at])
  require steps[at].action is :add(_, type, source) | :set(_, type, source)
    and write.type == type
    and is_formula(write.formula, source, slots)
  claim steps[at].action is :add(path, _, _) | :set(path, _, _)
    and write.makes(content(start, steps[..at + 1], path), contents)
}

proof fn one_more_write(
  contents: [Content],
  inputs: [Input],
  writes: [Write],
  write: Write,
  held: Content,
) {
  require describes(contents, inputs, writes), write.makes(held, contents)
  claim describes(contents + [held], inputs, writes + [write])
}

spec fn slot_after(
  before: Map<Path, Named>,
  action: Action,
  next: Int,
  path: [u8],
  slot: Named?,
) -> Bool {
  match action {
    :add(target, _, _) | :set(target, _, _) => if path == target {
      return slot is some(:field(at)) and at == next
    }
    :add_group(target) => if path == target { return slot is some(:group) }
    :move(from, to) => {
      if within(path, to) and lookup(before, moved(path, to, from)) is some(arriving) {
        return slot == arriving
      }

      if within(path, from) { return slot is none }
    }
    :drop(root) => if within(path, root) { return slot is none }
  }

  slot == lookup(before, path)
}

spec fn contents_after(start: Schema, contents: [Content], steps: [Step], at: Int) -> [Content] {
  if steps.get(at)?.action is some(:add(path, _, _) | :set(path, _, _)) {
    contents + [content(start, steps[..at + 1], path)]
  } else {
    contents
  }
}

proof fn stays_placed(
  start: Schema,
  steps: [Step],
  at: Size,
  before: Map<Path, Named>,
  contents: [Content],
  after: Map<Path, Named>,
  new_contents: [Content],
) {
  require at < steps.size,
    start.has_room_for(steps),
    is_placed(before, contents, start, steps[..at])
  require identical(new_contents, contents_after(start, contents, steps, at))
  require every place: Place {
    slot_after(before, steps[at].action, contents.size, place.path, lookup(after, place.path))
  }

  claim is_placed(after, new_contents, start, steps[..at + 1])
}

spec fn Write.gives(
  self,
  value: Tree,
  slots: [Tree],
  functions: pure fn(Str, [Tree]) -> Tree?,
) -> Bool {
  match @formula {
    :constant(given) => identical(value, given)
    :slot(slot) => identical(slots.get(slot), some(value))
    :call(name, arguments) => identical(
      functions(name, arguments.map(each => each.given(slots) else Tree.null)),
      some(value),
    )
  }
}

spec fn Argument.given(self, slots: [Tree]) -> Tree? {
  match self {
    :field(slot) => slots.get(slot)
    :group(_) => none
  }
}

proof fn gives_value(
  write: Write,
  value: Tree,
  slots: [Tree],
  contents: [Content],
  fields: Map<Path, Tree>,
  functions: pure fn(Str, [Tree]) -> Tree?,
) {
  require slots.size < contents.size, write.makes(contents[slots.size], contents[..slots.size])
  require are_values(slots, contents, fields, functions), write.gives(value, slots, functions)
  claim value_of(contents[slots.size], fields, functions) == value
}
