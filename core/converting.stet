// Checks a record against a converter's schema, works out its new values and lays them out.

part of records

pub type BadRecord =
  | not_an_object
  | unknown_field(Path)
  | wrong_value(Path)
  | no_result(step_id: Text, function: Text)
  | wrong_result(step_id: Text, function: Text)
  | too_deep

// Returns the converted record. A step that calls a function passes its name and arguments to
// `functions`, which returns none if it has no answer. It has to be pure, since two installations
// may call it in different orders, and years apart.
pub fn Converter.convert(
  self,
  record: Tree,
  functions: pure fn(Str, [Tree]) -> Tree? = no_functions,
) -> Tree fails BadRecord {
  // A member that the schema doesn't have is never lost without a word, however deep it is.
  claim if succeeds { has_only_known(record, none, @schema) }

  check_members(record, none, @schema)

  var slots = List<Tree>()
  for input in @inputs {
    value = find(record, input.names) else Tree.null
    if not input.type.holds(value) { fail BadRecord.wrong_value(input.path) }
    slots.push(value)
  }

  @run_writes(edit slots, functions)

  var converted = json.from_members([])
  for output in @outputs {
    value = if output.node is :field(slot) {
      replace(edit slots[slot], :null)
    } else {
      json.from_members([])
    }

    put_member(edit converted, output.names, value)
  }

  converted
}

// Only groups lead to the member, so only its depth can stop it from being written.
fn put_member(edit object: Tree, names: [Text], take value: Tree) fails BadRecord {
  if not object.put_at(names.map(name => name[..]), value) { fail BadRecord.too_deep }
}

// Given the values of the record's fields, adds the value that each step writes.
fn Converter.run_writes(self, edit slots: List<Tree>, functions: pure fn(Str, [Tree]) -> Tree?)
    fails BadRecord {
  proved require slots.size == @inputs.size

  // Each slot that isn't skipped ends up with the value that its content stands for.
  claim if succeeds { slots.size == @contents.size }
  claim every fields: Map<Path, Tree> {
    if succeeds and are_inputs(old slots, @inputs, fields) {
      are_values(slots, @skipped, @contents, fields, functions)
    }
  }

  for at, write in @writes {
    // The slots so far have the values that their contents stand for.
    invariant slots.size == @inputs.size + at
    invariant every fields: Map<Path, Tree> {
      if are_inputs(old slots, @inputs, fields) {
        are_values(slots, @skipped, @contents, fields, functions)
      }
    }

    if @skipped.has(slots.size) {
      slots.push(:null)
      continue
    }

    value = write.value(slots, functions)
    prove every fields: Map<Path, Tree> {
      if are_values(slots, @skipped, @contents, fields, functions) {
        value_of(@contents[slots.size], fields, functions) == value
      }
    } by {
      gives_value(write, value, slots, @skipped, @contents, fields, functions)
    }

    slots.push(value)
  }
}

pub fn no_functions(_name: Str, _arguments: [Tree]) -> Tree? { none }

// A member that the schema doesn't have is refused, since the converted record would lose it.
fn check_members(object: Tree, group: Str?, schema: Schema) fails BadRecord {
  claim succeeds == has_only_known(object, group, schema)

  :object(members) = object else {
    fail if group is some(path) { BadRecord.wrong_value(path) } else { BadRecord.not_an_object }
  }

  for i, name in members.names {
    path = paths.child(group, name)
    entry = schema.get(path) else fail BadRecord.unknown_field(path)
    if entry is :group { check_members(members.values[i], path, schema) }
  }
}

fn find(tree: Tree, names: [Text]) -> read Tree? {
  [name, ..] = names else return tree
  find(try tree.get(name), names[1..])
}

fn Write.value(self, slots: [Tree], functions: pure fn(Str, [Tree]) -> Tree?) -> Tree
    fails BadRecord {
  claim if succeeds { @gives(result, slots, functions) }
  claim if succeeds and @formula is :call(_, _) { @type.admits(result) }

  match @formula {
    :constant(value) => value
    :slot(slot) => slots[slot]
    :call(name, arguments) => {
      value = functions(name, arguments.map(each => each.value(slots)))
        else fail BadRecord.no_result(step_id: @step_id, function: name)
      if not @type.holds(value) {
        fail BadRecord.wrong_result(step_id: @step_id, function: name)
      }

      value
    }
  }
}

fn Argument.value(self, slots: [Tree]) -> Tree fails BadRecord {
  claim if succeeds { identical(@given(slots), some(result)) }

  match self {
    :field(slot) => slots[slot]
    :group(members) => object_of(members.map(each => Member {
      path: each.path,
      node: if each.node is :field(slot) { Node.field(slots[slot]) } else { :group },
    }))
  }
}

// Lays out a group's members as a converted record does.
fn object_of(take members: List<Member<Tree>>) -> Tree fails BadRecord {
  var object = json.from_members([])
  for Member { path, node } in take members {
    value = match take node {
      :field(tree) => tree
      :group => json.from_members([])
    }

    put_member(edit object, paths.names(path), value)
  }

  object
}

BadRecord is Shown {
  fn text(self) -> Text {
    match self {
      :not_an_object => "the record isn't a JSON object"
      :unknown_field(path) => "{path} isn't in the schema"
      :wrong_value(path) => "{path} is missing, or doesn't fit its type"
      :no_result(step_id, function) => "step {step_id}: {function} gave no result"
      :wrong_result(step_id, function) =>
        "step {step_id}: the result of {function} doesn't fit the field's type"
      :too_deep => "the converted record would nest deeper than JSON readers accept"
    }
  }
}
