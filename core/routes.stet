// Checks that two lists of steps make the same records, without running them on any.

part of records

// Whether both lists are valid, and leave each field computed in the same way from the same
// original fields.
pub fn routes_agree(start: Schema, one: [Step], other: [Step]) -> Bool {
  claim if result {
    has_no_repeats(one) and has_no_repeats(other) and same_fields(start, one, other)
  }

  a = Converter(start, one) catch _ { return false }
  b = Converter(start, other) catch _ { return false }
  if a.outputs.size != b.outputs.size { return false }

  // A slot only comes from earlier ones, so each pair is looked at after those that it needs.
  var equal = Set<(Size, Size)>()
  for (i, j) in pairs_to_compare(a, b).sorted() {
    invariant are_equal(equal, a, b)

    if is_made_alike(a, i, b, j, equal) { equal.add((i, j)) }
  }

  for at, output in a.outputs {
    invariant every k in 0..at { is_same_output(a, b, k) }

    if output.path != b.outputs[at].path { return false }
    if not are_alike(output.node, b.outputs[at].node, equal) { return false }
  }

  true
}

// The slots of the two converters' outputs, side by side, and of all that those come from.
fn pairs_to_compare(a: Converter, b: Converter) -> List<(Size, Size)> {
  var found = Set<(Size, Size)>()
  var pending = zip(
    a.outputs.filter_map(each => slot_of(each.node)),
    b.outputs.filter_map(each => slot_of(each.node)),
  )
  while pending.pop() is some((i, j)) {
    if found.has((i, j)) { continue }
    found.add((i, j))
    pending += zip(a.sources_of(i), b.sources_of(j))
  }

  found.keys()
}

fn zip(one: [Size], other: [Size]) -> List<(Size, Size)> {
  List.filled_by(min(one.size, other.size), at => (one[at], other[at]))
}

fn Converter.sources_of(self, slot: Size) -> List<Size> {
  @writes.get(slot - @inputs.size)?.sources() else []
}

// Whether two slots hold one original field, or are made in one way from slots that are equal.
fn is_made_alike(a: Converter, i: Size, b: Converter, j: Size, equal: Set<(Size, Size)>) -> Bool {
  claim if result and are_equal(equal, a, b) { is_same_slot(a, i, b, j) }

  if i < a.inputs.size or j < b.inputs.size {
    return i < a.inputs.size and j < b.inputs.size and a.inputs[i].path == b.inputs[j].path
  }

  (one, other) = (a.writes[i - a.inputs.size], b.writes[j - b.inputs.size])
  proof same_calls(a, i, b, j, equal)
  one.type == other.type and match (one.formula, other.formula) {
    (:constant(value), :constant(other_value)) => value == other_value
    (:slot(slot), :slot(other_slot)) => equal.has((slot, other_slot))
    (:call(name, arguments), :call(other_name, others)) => name == other_name
      and arguments.size == others.size
      and every k, each in arguments { each.is_like(others[k], equal) }
    else => false
  }
}

fn Argument.is_like(self, other: Argument, equal: Set<(Size, Size)>) -> Bool {
  match (self, other) {
    (:field(i), :field(j)) => equal.has((i, j))
    (:group(members), :group(others)) => members.size == others.size
      and every k, member in members {
        member.path == others[k].path and are_alike(member.node, others[k].node, equal)
      }
    else => false
  }
}

fn are_alike(one: Node<Size>, other: Node<Size>, equal: Set<(Size, Size)>) -> Bool {
  match (one, other) {
    (:field(i), :field(j)) => equal.has((i, j))
    (:group, :group) => true
    else => false
  }
}

// Whether each field that one history leaves has the same content after the other.
pub spec fn same_fields(start: Schema, one: [Step], other: [Step]) -> Bool {
  every path: Path {
    if entry_for(start, content(start, one, path)) is some(:field(_)) {
      content(start, one, path) == content(start, other, path)
    }
  }
}

spec fn is_same_slot(a: Converter, i: Int, b: Converter, j: Int) -> Bool {
  a.contents.get(i) is some(held) and b.contents.get(j) == held
}

spec fn are_equal(slots: Set<(Size, Size)>, a: Converter, b: Converter) -> Bool {
  every pair in slots { is_same_slot(a, pair.0, b, pair.1) }
}

spec fn is_same_output(a: Converter, b: Converter, at: Int) -> Bool {
  a.outputs.get(at) is some(one)
    and b.outputs.get(at) is some(other)
    and one.path == other.path
    and (one.node is :group
      or (one.node is :field(i) and other.node is :field(j) and is_same_slot(a, i, b, j)))
}
