// The terms that a converter's claims use. They share no logic with the code that they check, but
// for `object_of`, so how a group's object is laid out is only tested.

part of records

// Whether this is an object whose members are all in the schema, as are those of each group in it.
spec fn has_only_known(object: Tree, group: Str?, schema: Schema) -> Bool {
  object is :object(members) and every i, name in members.names {
    if paths.child(group, name) returns path {
      schema.get(path) is some(entry)
        and (entry is :field(_) or has_only_known(members.values[i], path, schema))
    }
  }
}

// Whether the outputs are just the fields and groups that these steps leave, each with its content.
pub spec fn Converter.follows(self, start: Schema, steps: [Step]) -> Bool {
  (every path: Path {
    (any output in @outputs { output.path == path })
      == (entry_for(start, content(start, steps, path)) is not none)
  })
    and every output in @outputs {
      spec held = content(start, steps, output.path)
      if output.node is :field(slot) {
        @contents.get(slot) == held
      } else {
        entry_for(start, held) is some(:group)
      }
    }
}

// Whether `contents` has an item for each slot, which says where its value comes from.
spec fn describes(contents: [Content], inputs: [Input], writes: [Write]) -> Bool {
  contents.size == inputs.size + writes.size
    and (every at, input in inputs { contents[at] == :original(input.path) })
    and every at, write in writes {
      write.makes(contents[inputs.size + at], contents[..inputs.size + at])
    }
}

spec fn Write.makes(self, held: Content, earlier: [Content]) -> Bool {
  match @formula {
    :constant(value) => held == :constant(@type, value)
    :slot(slot) => slot < earlier.size and held == :copied(@type, earlier[slot])
    :call(name, given) => held is :computed(type, function, arguments)
      and type == @type
      and function == name
      and arguments.size == given.size
      and every k, each in given { each.makes(arguments[k], earlier) }
  }
}

spec fn Argument.makes(self, held: Content, earlier: [Content]) -> Bool {
  match self {
    :field(slot) => slot < earlier.size and held == earlier[slot]
    :group(members) => held is :whole(parts)
      and parts.size == members.size
      and every k, member in members {
        parts[k].path == member.path
          and if member.node is :field(slot) {
            slot < earlier.size and parts[k].held == earlier[slot]
          } else {
            parts[k].held is :group
          }
      }
  }
}

// Whether no output has one of these slots, and only their own writes read them.
spec fn are_unused(slots: Set<Size>, first: Int, writes: [Write], outputs: [Output]) -> Bool {
  (every output in outputs { not (output.node is :field(slot) and slots.has(slot)) })
    and every at, write in writes {
      slots.has(first + at) or every slot in slots { not write.reads(slot) }
    }
}

spec fn Write.reads(self, slot: Int) -> Bool {
  match @formula {
    :constant(_) => false
    :slot(source) => source == slot
    :call(_, given) => any each in given { each.reads(slot) }
  }
}

spec fn Argument.reads(self, slot: Int) -> Bool {
  match self {
    :field(source) => source == slot
    :group(members) => any member in members { member.node is :field(source) and source == slot }
  }
}

spec fn are_inputs(slots: [Tree], inputs: [Input], fields: Map<Path, Tree>) -> Bool {
  every at, input in inputs {
    slots.get(at) is some(value) and lookup(fields, input.path) == value
  }
}

spec fn are_values(
  slots: [Tree],
  skipped: Set<Size>,
  contents: [Content],
  fields: Map<Path, Tree>,
  functions: pure fn(Str, [Tree]) -> Tree?,
) -> Bool {
  slots.size <= contents.size and every at, value in slots {
    skipped.has(at) or value_of(contents[at], fields, functions) == value
  }
}

// The value that a content stands for, if the record began with these fields.
spec fn value_of(
  held: Content,
  fields: Map<Path, Tree>,
  functions: pure fn(Str, [Tree]) -> Tree?,
) -> Tree? {
  match held {
    :nothing | :group => none
    :original(path) => lookup(fields, path)
    :constant(_, value) => value
    :copied(_, inner) => value_of(inner, fields, functions)
    :computed(_, name, arguments) => {
      spec values = arguments.map(each => value_of(each, fields, functions) else Tree.null)
      if is_text(name) and values.size <= 1 << 48 { functions(name, values) } else { none }
    }
    :whole(parts) => {
      spec items = parts.map(each => item(each.path, value_of(each.held, fields, functions)))
      if items.size <= 1 << 48 { laid_out(items) } else { none }
    }
  }
}

// An inner group has no value. No record has a path that isn't a Text.
spec fn item(path: [u8], value: Tree?) -> Member<Tree> {
  spec node: Node<Tree> = if value is some(tree) { :field(tree) } else { :group }
  if is_text(path) { Member { path, node } } else { Member { path: "", node } }
}

spec fn laid_out(items: [Member<Tree>]) -> Tree? {
  if object_of(items) returns object { object } else { none }
}
