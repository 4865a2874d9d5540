// Converts records by running a list of steps on them.
//
// Each value that a record holds along the way gets a numbered slot: first its fields as they come
// in, and then each value that a step writes. Moves and drops only change which path names which
// slot, so they're worked out once, and cost nothing for each record. So is which slots a group has
// when it's passed to a function.

part routes, proofs/records

import json { Tree }
import ./histories
import ./meaning { Content, argument, content, has_no_repeats }
import ./paths { Path, Place, is_text, joined, lookup, moved, within }
import ./schemas { BadStep, Schema, entry_for }
import ./steps { Action, Source, Step }
import ./types { Type }

pub type Converter {
  schema: Schema,
  inputs: List<Input>,
  writes: List<Write>,
  outputs: List<Output>,
  skipped: Set<Size>,                  // The slots whose values aren't worked out.
  contents: ProofOnly<List<Content>>,  // What each slot holds, in the terms of the proofs.
}
  claim describes(@contents, @inputs, @writes)
  claim are_unused(@skipped, @inputs.size, @writes, @outputs)

type Input { path: Path, names: List<Text>, type: Type }
type Write { step_id: Text, type: Type, formula: Formula }
type Formula = constant(Tree) | slot(Size) | call(Text, List<Argument>)
type Argument = field(Size) | group(List<Member>)

// A field inside a group that's passed, or a group if it has no slot. Its path starts from there.
type Member { path: Path, slot: Size? }

// What a path names, part of the way through the steps.
type Named = group | field(Size)

// A field of the converted record, or a group if it has no slot.
type Output { path: Path, names: List<Text>, slot: Size? }

pub type BadRecord =
  | not_an_object
  | unknown_field(Path)
  | wrong_value(Path)
  | no_result(step_id: Text, function: Text)
  | wrong_result(step_id: Text, function: Text)
  | too_deep

// Prepares to run these steps on records that have this schema.
pub fn Converter.new(schema: Schema, steps: [Step]) -> Converter fails BadStep {
  // It writes each path that the steps leave, from the slot that has that path's content.
  claim if succeeds { result.follows(schema, steps) }
  claim if succeeds { has_no_repeats(steps) }

  final = schema.after(steps)

  var inputs = List<Input>(), writes = List<Write>(), slots = Map<Path, Named>()
  all_paths = schema.paths()
  for at, path in all_paths {
    invariant every key, named in slots {
      match named {
        :field(slot) =>
          slot < inputs.size and inputs[slot].path == key and schema.at(key) is some(:field(_))
        :group => schema.at(key) is some(:group)
      }
    }

    invariant every key in all_paths[..at] { slots.has(key) }

    if schema.get(path) is some(:field(type)) {
      slots[path] = :field(inputs.size)
      inputs.push(Input { path, names: paths.names(path), type })
    } else {
      slots[path] = :group
    }
  }

  spec var contents = inputs.map(input => Content.original(input.path))
  for at, step in steps {
    invariant describes(contents, inputs, writes)
      and is_placed(slots, contents, schema, steps[..at])

    spec old_slots = slots
    spec old_contents = contents
    spec old_writes = writes
    match step.action {
      :add(path, type, source) | :set(path, type, source) => {
        formula = formula_for(source, slots)
        slots[path] = :field(inputs.size + writes.size)
        writes.push(Write { step_id: step.id, type, formula })
        spec contents = contents + [content(schema, steps[..at + 1], path)]
        proof wrote(schema, steps, at, old_slots, old_contents, writes[writes.size - 1])
        proof one_more_write(
          old_contents,
          inputs,
          old_writes,
          writes[writes.size - 1],
          contents[contents.size - 1],
        )
      }
      :add_group(path) => slots[path] = :group
      :move(from, to) => paths.move_keys(edit slots, from, to)
      :drop(path) => _ = paths.drop_keys(edit slots, path)
    }

    proof stays_placed(schema, steps, at, old_slots, old_contents, slots, contents)
  }

  outputs =
    final.paths().map(path => Output { path, names: paths.names(path), slot: slots[path].slot() })
  skipped = find_skipped(histories.recomputed_ids(steps), inputs.size, writes, outputs)
  Converter { schema, inputs, writes, outputs, skipped, contents: proof_only(contents) }
}

// A step that's recomputed may be given a mix of old and new values along the way, for which its
// function has no answer. So unless the converted record depends on its value, it's skipped, and so
// is whatever reads that value. `first` is the slot of the first write.
fn find_skipped(
  recomputed: Set<Text>,
  first: Size,
  writes: [Write],
  outputs: [Output],
) -> Set<Size> {
  proved require every at, write in writes {
    every slot: Size {
      if write.reads(slot) { slot < first + at }
    }
  }

  claim are_unused(result, first, writes, outputs)

  if recomputed.is_empty() { return Set() }

  var needed = Set.of(outputs.filter_map(output => output.slot))
  for at, write in reverse writes {
    invariant every output in outputs {
      if output.slot is some(slot) { needed.has(slot) }
    }

    invariant every k in at..writes.size {
      every slot: Size {
        if needed.has(first + k) and writes[k].reads(slot) { needed.has(slot) }
      }
    }

    if needed.has(first + at) { needed.extend(write.sources()) }
  }

  var skipped = Set<Size>()
  for at, write in writes {
    invariant every slot in skipped { not needed.has(slot) }
    invariant every k in 0..at {
      skipped.has(first + k) or every slot in skipped { not writes[k].reads(slot) }
    }

    if not needed.has(first + at)
        and (recomputed.has(write.step_id) or write.sources().any(slot => skipped.has(slot))) {
      skipped.add(first + at)
    }
  }

  skipped
}

fn Write.sources(self) -> List<Size> {
  claim every slot: Size { result.has(slot) == @reads(slot) }

  match @formula {
    :constant(_) => []
    :slot(source) => [source]
    :call(_, arguments) => arguments.flat_map(each => each.slots())
  }
}

fn Argument.slots(self) -> List<Size> {
  claim every slot: Size { result.has(slot) == @reads(slot) }

  match self {
    :field(slot) => [slot]
    :group(members) => members.filter_map(each => each.slot)
  }
}

fn Named.slot(self) -> Size? {
  if self is :field(slot) { slot } else { none }
}

fn formula_for(source: Source, slots: Map<Path, Named>) -> Formula {
  claim is_formula(result, source, slots)

  match source {
    :constant(value) => :constant(value)
    :field(path) => :slot(slots[path].slot() else panic("only a field is copied"))
    :call(name, arguments) => :call(name, arguments.map(path => argument_for(path, slots)))
  }
}

fn argument_for(root: Str, slots: Map<Path, Named>) -> Argument {
  claim is_argument(result, root, slots)

  if slots[root] is :field(slot) { return :field(slot) }
  :group(paths.keys_inside(slots, root)
    .map(path => Member { path, slot: slots["{root}.{path}"].slot() }))
}

// Returns the converted record. A step that calls a function passes its name and arguments to
// `functions`, which returns none if it has no answer. It has to be pure, since two installations
// may call it in different orders, and years apart.
pub fn Converter.convert(
  self,
  record: Tree,
  functions: pure fn(Str, [Tree]) -> Tree? = no_functions,
) -> Tree fails BadRecord {
  // A member that the schema doesn't have is never lost without a word, however deep it is.
  claim if succeeds { has_only_known(record, none, @schema) }

  check_members(record, none, @schema)

  var slots = List<Tree>()
  for input in @inputs {
    value = find(record, input.names) else Tree.null
    if not input.type.holds(value) { fail BadRecord.wrong_value(input.path) }
    slots.push(value)
  }

  @run_writes(edit slots, functions)

  var converted = json.from_members([])
  for output in @outputs {
    value = if output.slot is some(slot) {
      replace(edit slots[slot], :null)
    } else {
      json.from_members([])
    }

    put_member(edit converted, output.names, value)
  }

  converted
}

// Only groups lead to the member, so only its depth can stop it from being written.
fn put_member(edit object: Tree, names: [Text], take value: Tree) fails BadRecord {
  if not object.put_at(names.map(name => name[..]), value) { fail BadRecord.too_deep }
}

// Given the values of the record's fields, adds the value that each step writes.
fn Converter.run_writes(self, edit slots: List<Tree>, functions: pure fn(Str, [Tree]) -> Tree?)
    fails BadRecord {
  proved require slots.size == @inputs.size

  // Each slot that isn't skipped ends up with the value that its content stands for.
  claim if succeeds { slots.size == @contents.size }
  claim every fields: Map<Path, Tree> {
    if succeeds and are_inputs(old slots, @inputs, fields) {
      are_values(slots, @skipped, @contents, fields, functions)
    }
  }

  for at, write in @writes {
    // The slots so far have the values that their contents stand for.
    invariant slots.size == @inputs.size + at
    invariant every fields: Map<Path, Tree> {
      if are_inputs(old slots, @inputs, fields) {
        are_values(slots, @skipped, @contents, fields, functions)
      }
    }

    if @skipped.has(slots.size) {
      slots.push(:null)
      continue
    }

    value = write.value(slots, functions)
    prove every fields: Map<Path, Tree> {
      if are_values(slots, @skipped, @contents, fields, functions) {
        value_of(@contents[slots.size], fields, functions) == value
      }
    } by {
      gives_value(write, value, slots, @skipped, @contents, fields, functions)
    }

    slots.push(value)
  }
}

pub fn no_functions(_name: Str, _arguments: [Tree]) -> Tree? { none }

// A member that the schema doesn't have is refused, since the converted record would lose it.
fn check_members(object: Tree, group: Str?, schema: Schema) fails BadRecord {
  claim succeeds == has_only_known(object, group, schema)

  :object(members) = object else {
    fail if group is some(path) { BadRecord.wrong_value(path) } else { BadRecord.not_an_object }
  }

  for i, name in members.names {
    path = paths.child(group, name)
    entry = schema.get(path) else fail BadRecord.unknown_field(path)
    if entry is :group { check_members(members.values[i], path, schema) }
  }
}

fn find(tree: Tree, names: [Text]) -> read Tree? {
  [name, ..] = names else return tree
  find(try tree.get(name), names[1..])
}

fn Write.value(self, slots: [Tree], functions: pure fn(Str, [Tree]) -> Tree?) -> Tree
    fails BadRecord {
  claim if succeeds { @gives(result, slots, functions) }
  claim if succeeds and @formula is :call(_, _) { @type.admits(result) }

  match @formula {
    :constant(value) => value
    :slot(slot) => slots[slot]
    :call(name, arguments) => {
      value = functions(name, arguments.map(each => each.value(slots)))
        else fail BadRecord.no_result(step_id: @step_id, function: name)
      if not @type.holds(value) {
        fail BadRecord.wrong_result(step_id: @step_id, function: name)
      }

      value
    }
  }
}

fn Argument.value(self, slots: [Tree]) -> Tree fails BadRecord {
  claim if succeeds { identical(@given(slots), some(result)) }

  match self {
    :field(slot) => slots[slot]
    :group(members) => object_of(members.map(each => Item {
      path: each.path,
      value: each.slot.map(slot => slots[slot]),
    }))
  }
}

// A member of one record's group. An inner group has no value.
type Item { path: Path, value: Tree? }

// Lays out fields as a converted record does.
fn object_of(take items: List<Item>) -> Tree fails BadRecord {
  var object = json.from_members([])
  for Item { path, value } in take items {
    put_member(edit object, paths.names(path), value else json.from_members([]))
  }

  object
}

BadRecord is Shown {
  fn text(self) -> Text {
    match self {
      :not_an_object => "the record isn't a JSON object"
      :unknown_field(path) => "{path} isn't in the schema"
      :wrong_value(path) => "{path} is missing, or doesn't fit its type"
      :no_result(step_id, function) => "step {step_id}: {function} gave no result"
      :wrong_result(step_id, function) =>
        "step {step_id}: the result of {function} doesn't fit the field's type"
      :too_deep => "the converted record would nest deeper than JSON readers accept"
    }
  }
}

// Whether this is an object whose members are all in the schema, as are those of each group in it.
spec fn has_only_known(object: Tree, group: Str?, schema: Schema) -> Bool {
  object is :object(members) and every i, name in members.names {
    if paths.child(group, name) returns path {
      schema.get(path) is some(entry)
        and (entry is :field(_) or has_only_known(members.values[i], path, schema))
    }
  }
}

// Whether the outputs are just the fields and groups that these steps leave, each with its content.
pub spec fn Converter.follows(self, start: Schema, steps: [Step]) -> Bool {
  (every path: Path {
    (any output in @outputs { output.path == path })
      == (entry_for(start, content(start, steps, path)) is not none)
  })
    and every output in @outputs {
      spec held = content(start, steps, output.path)
      if output.slot is some(slot) {
        @contents.get(slot) == held
      } else {
        entry_for(start, held) is some(:group)
      }
    }
}

// Whether `contents` has an item for each slot, which says where its value comes from.
spec fn describes(contents: [Content], inputs: [Input], writes: [Write]) -> Bool {
  contents.size == inputs.size + writes.size
    and (every at, input in inputs { contents[at] == :original(input.path) })
    and every at, write in writes {
      write.makes(contents[inputs.size + at], contents[..inputs.size + at])
    }
}

spec fn Write.makes(self, held: Content, earlier: [Content]) -> Bool {
  match @formula {
    :constant(value) => held == :constant(@type, value)
    :slot(slot) => slot < earlier.size and held == :copied(@type, earlier[slot])
    :call(name, given) => held is :computed(type, function, arguments)
      and type == @type
      and function == name
      and arguments.size == given.size
      and every k, each in given { each.makes(arguments[k], earlier) }
  }
}

spec fn Argument.makes(self, held: Content, earlier: [Content]) -> Bool {
  match self {
    :field(slot) => slot < earlier.size and held == earlier[slot]
    :group(members) => held is :whole(parts)
      and parts.size == members.size
      and every k, member in members {
        parts[k].path == member.path
          and if member.slot is some(slot) {
            slot < earlier.size and parts[k].held == earlier[slot]
          } else {
            parts[k].held is :group
          }
      }
  }
}

// Whether no output has one of these slots, and only their own writes read them.
spec fn are_unused(slots: Set<Size>, first: Int, writes: [Write], outputs: [Output]) -> Bool {
  (every output in outputs { not (output.slot is some(slot) and slots.has(slot)) })
    and every at, write in writes {
      slots.has(first + at) or every slot in slots { not write.reads(slot) }
    }
}

spec fn Write.reads(self, slot: Int) -> Bool {
  match @formula {
    :constant(_) => false
    :slot(source) => source == slot
    :call(_, given) => any each in given { each.reads(slot) }
  }
}

spec fn Argument.reads(self, slot: Int) -> Bool {
  match self {
    :field(source) => source == slot
    :group(members) => any member in members { member.slot is some(source) and source == slot }
  }
}

spec fn are_inputs(slots: [Tree], inputs: [Input], fields: Map<Path, Tree>) -> Bool {
  every at, input in inputs {
    slots.get(at) is some(value) and lookup(fields, input.path) == value
  }
}

spec fn are_values(
  slots: [Tree],
  skipped: Set<Size>,
  contents: [Content],
  fields: Map<Path, Tree>,
  functions: pure fn(Str, [Tree]) -> Tree?,
) -> Bool {
  slots.size <= contents.size and every at, value in slots {
    skipped.has(at) or value_of(contents[at], fields, functions) == value
  }
}

// The value that a content stands for, if the record began with these fields.
spec fn value_of(
  held: Content,
  fields: Map<Path, Tree>,
  functions: pure fn(Str, [Tree]) -> Tree?,
) -> Tree? {
  match held {
    :nothing | :group => none
    :original(path) => lookup(fields, path)
    :constant(_, value) => value
    :copied(_, inner) => value_of(inner, fields, functions)
    :computed(_, name, arguments) => {
      spec values = arguments.map(each => value_of(each, fields, functions) else Tree.null)
      if is_text(name) and values.size <= 1 << 48 { functions(name, values) } else { none }
    }
    :whole(parts) => {
      spec items = parts.map(each => item(each.path, value_of(each.held, fields, functions)))
      if items.size <= 1 << 48 { laid_out(items) } else { none }
    }
  }
}

// No record has a path that isn't a Text.
spec fn item(path: [u8], value: Tree?) -> Item {
  if is_text(path) { Item { path, value } } else { Item { path: "", value } }
}

spec fn laid_out(items: [Item]) -> Tree? {
  if object_of(items) returns object { object } else { none }
}
