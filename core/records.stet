// Prepares a converter, which runs a list of steps on records.
//
// Each value that a record holds along the way gets a numbered slot: first its fields as they come
// in, and then each value that a step writes. Moves and drops only change which path names which
// slot, so they're worked out once, and cost nothing for each record. So is which slots a group has
// when it's passed to a function.

part skipping, converting, routes, terms/records, proofs/records

import json { Tree }
import ./histories
import ./meaning { Content, argument, content, has_no_repeats }
import ./paths { Path, Place, is_text, joined, lookup, moved, within }
import ./schemas { BadStep, Schema, entry_for }
import ./steps { Action, Source, Step }
import ./types { Type }

pub type Converter {
  schema: Schema,
  inputs: List<Input>,
  writes: List<Write>,
  outputs: List<Output>,
  skipped: Set<Size>,                  // The slots whose values aren't worked out.
  contents: ProofOnly<List<Content>>,  // What each slot holds, in the terms of the proofs.
}
  claim describes(@contents, @inputs, @writes)
  claim are_unused(@skipped, @inputs.size, @writes, @outputs)

type Input { path: Path, names: List<Text>, type: Type }
type Write { step_id: Text, type: Type, formula: Formula }
type Formula = constant(Tree) | slot(Size) | call(Text, List<Argument>)
type Argument = field(Size) | group(List<Member<Size>>)

// What a path names. A field has its slot, or its value once there's a record.
type Node<T> = group | field(T)

// Something inside a group that's passed, by its path from there.
type Member<T> { path: Path, node: Node<T> }

// Something in the converted record.
type Output { path: Path, names: List<Text>, node: Node<Size> }

// Prepares to run these steps on records that have this schema.
pub fn Converter.new(schema: Schema, steps: [Step]) -> Converter fails BadStep {
  // It writes each path that the steps leave, from the slot that has that path's content.
  claim if succeeds { result.follows(schema, steps) }
  claim if succeeds { has_no_repeats(steps) }

  final = schema.after(steps)

  var inputs = List<Input>(), writes = List<Write>(), slots = Map<Path, Node<Size>>()
  all_paths = schema.paths()
  for at, path in all_paths {
    invariant every key, node in slots {
      match node {
        :field(slot) =>
          slot < inputs.size and inputs[slot].path == key and schema.at(key) is some(:field(_))
        :group => schema.at(key) is some(:group)
      }
    }

    invariant every key in all_paths[..at] { slots.has(key) }

    if schema.get(path) is some(:field(type)) {
      slots[path] = :field(inputs.size)
      inputs.push(Input { path, names: paths.names(path), type })
    } else {
      slots[path] = :group
    }
  }

  spec var contents = inputs.map(input => Content.original(input.path))
  for at, step in steps {
    invariant describes(contents, inputs, writes)
      and is_placed(slots, contents, schema, steps[..at])

    spec old_slots = slots
    spec old_contents = contents
    spec old_writes = writes
    match step.action {
      :add(path, type, source) | :set(path, type, source) => {
        formula = formula_for(source, slots)
        slots[path] = :field(inputs.size + writes.size)
        writes.push(Write { step_id: step.id, type, formula })
        spec contents = contents + [content(schema, steps[..at + 1], path)]
        proof wrote(schema, steps, at, old_slots, old_contents, writes[writes.size - 1])
        proof one_more_write(
          old_contents,
          inputs,
          old_writes,
          writes[writes.size - 1],
          contents[contents.size - 1],
        )
      }
      :add_group(path) => slots[path] = :group
      :move(from, to) => paths.move_keys(edit slots, from, to)
      :drop(path) => _ = paths.drop_keys(edit slots, path)
    }

    proof stays_placed(schema, steps, at, old_slots, old_contents, slots, contents)
  }

  outputs = final.paths().map(path => Output { path, names: paths.names(path), node: slots[path] })
  skipped = find_skipped(histories.recomputed_ids(steps), inputs.size, writes, outputs)
  Converter { schema, inputs, writes, outputs, skipped, contents: proof_only(contents) }
}

fn Write.sources(self) -> List<Size> {
  claim every slot: Size { result.has(slot) == @reads(slot) }

  match @formula {
    :constant(_) => []
    :slot(source) => [source]
    :call(_, arguments) => arguments.flat_map(each => each.slots())
  }
}

fn Argument.slots(self) -> List<Size> {
  claim every slot: Size { result.has(slot) == @reads(slot) }

  match self {
    :field(slot) => [slot]
    :group(members) => members.filter_map(each => slot_of(each.node))
  }
}

fn slot_of(node: Node<Size>) -> Size? {
  if node is :field(slot) { slot } else { none }
}

fn formula_for(source: Source, slots: Map<Path, Node<Size>>) -> Formula {
  claim is_formula(result, source, slots)

  match source {
    :constant(value) => :constant(value)
    :field(path) => :slot(slot_of(slots[path]) else panic("only a field is copied"))
    :call(name, arguments) => :call(name, arguments.map(path => argument_for(path, slots)))
  }
}

fn argument_for(root: Str, slots: Map<Path, Node<Size>>) -> Argument {
  claim is_argument(result, root, slots)

  if slots[root] is :field(slot) { return :field(slot) }
  :group(paths.keys_inside(slots, root).map(path => Member { path, node: slots["{root}.{path}"] }))
}
