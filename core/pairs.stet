// Decides whether two steps that start from the same schema can run in either order.

part proofs/pairs

import ./meaning {
  Past, alike, argument, builds_on_itself, content, interchangeable, keeps_id, run, still_builds,
}
import ./paths { Place, inside, joined, moved, within }
import ./schemas { Schema }
import ./steps { Action, Step }

// Why two steps conflict.
pub table Reason | explanation: Str {
  dropped        | "one drops what the other uses"
  stale_read     | "one changes a field that the other reads"
  both_write     | "both write to the same path"
  both_move      | "they move the same thing to different places"
  cycle          | "each moves a group into the other"
  same_id        | "they have the same id, but not the same effect"
}

pub type Relation =
  | independent
  | left_leads  // The left step is a move, and the right one follows it.
  | right_leads
  | same         // Whoever has run one of them has no need of the other.
  | left_covers  // The left step drops a group, and the right one drops something inside it.
  | right_covers
  | conflict(Reason)

// Adjusts each step so that it can run after the other, and sets it to none if the other has done
// its work. Steps that conflict are left as they are.
//
// A path inside an argument shows that the argument is a group, unless `may_pass_group` is false.
// Even then it does if the step itself sets a field there.
pub inline fn adjust(edit left: Step?, edit right: Step?, may_pass_group: Bool = true) -> Relation {
  claim result is :conflict(_)
    or not may_pass_group
    or interchangeable(run(old left) + run(right), run(old right) + run(left))
  claim keeps_id(old left, left) and keeps_id(old right, right)
  claim still_builds(old left, left, run(old right))
    and still_builds(old right, right, run(old left))

  // A step is only skipped in favor of one with another id if running both would change nothing.
  claim if old left is some(a) and old right is some(b) and a.id != b.id {
    (right is not none or is_needless_after(b, a)) and (left is not none or is_needless_after(a, b))
  }

  // Two ids that build on a field in the same way could mean one change or two.
  claim if old left is some(a) and old right is some(b) and a.id != b.id {
    if a.action == b.action and builds_on_itself(a.action) { result is :conflict(_) }
  }

  left_step = left else return :independent
  right_step = right else return :independent

  spec a = left_step
  spec b = right_step
  relation = relate(left_step, right_step, may_pass_group)
  match relation {
    :independent | :conflict(_) => {}
    :left_leads => right = following(right_step, left_step.action)
    :right_leads => left = following(left_step, right_step.action)
    :same => {
      left = none
      right = none
    }
    :left_covers => right = none
    :right_covers => left = none
  }

  proof if may_pass_group { either_order(a, b, relation, left, right) }

  // Either step may be the one that's skipped.
  prove if a.id != b.id and right is none { is_needless_after(b, a) } by { needless(a, b) }

  // The same, the other way round.
  prove if a.id != b.id and left is none { is_needless_after(a, b) } by { needless(b, a) }
  relation
}

fn relate(left: Step, right: Step, may_pass_group: Bool) -> Relation {
  claim if drops_a_read(left.action, right.action) or drops_a_read(right.action, left.action) {
    result is :conflict(_)
  }

  a = left.action
  b = right.action
  if left.id == right.id {
    return if a == b { :same } else { :conflict(:same_id) }
  }

  if a == b and not feeds_on_itself(a) { return :same }
  if not disturbs(a, b) and not disturbs(b, a) { return :independent }

  if covers(a, b) { return :left_covers }
  if covers(b, a) { return :right_covers }
  if (may_pass_group or sets_a_member(a) or sets_a_member(b))
      and (moves_a_member(a, b) or moves_a_member(b, a)) {
    return :conflict(reason(a, b))
  }

  if leads(a, b) { return :left_leads }
  if leads(b, a) { return :right_leads }
  :conflict(reason(a, b))
}

// Two such steps, as in `price = double(price)`, might be meant as one change or as two.
pub fn feeds_on_itself(action: Action) -> Bool {
  claim if builds_on_itself(action) { result }

  (action.writes() is some(path) and action.reads().any(each => each == path))
    or sets_a_member(action)
}

fn sets_a_member(action: Action) -> Bool {
  action is :set(path, _, _) and action.passes_holder_of(path)
}

// Whether `action` writes or removes anything that `other` uses.
fn disturbs(action: Action, other: Action) -> Bool {
  (action.writes() is some(written) and touches(other, written))
    or (action.removes() is some(removed) and touches(other, removed))
}

fn touches(action: Action, path: Str) -> Bool { action.any_path(each => paths.overlap(each, path)) }

fn covers(action: Action, other: Action) -> Bool {
  action is :drop(outer) and other is :drop(inner) and paths.is_within(inner, outer)
}

// Whether `action` moves or renames something in a group that `other` passes. That changes what the
// function is given, so `other` can't follow it.
fn moves_a_member(action: Action, other: Action) -> Bool {
  action is :move(from, _) and other.passes_holder_of(from)
}

// Whether `action` is a move that `other` can follow, and that `other` leaves as it is. So `other`
// has to keep clear of the destination, and leave what's moved where the move will look for it.
fn leads(action: Action, other: Action) -> Bool {
  :move(from, to) = action else return false
  if other.removes() is some(removed) and paths.is_within(from, removed) { return false }
  if other is :move(_, end) and paths.is_within(from, end) { return false }
  not touches(other, to)
}

fn following(step: Step, leader: Action) -> Step {
  :move(from, to) = leader else panic("only a move leads")
  Step { id: step.id, action: step.action.after_move(from, to) }
}

fn reason(a: Action, b: Action) -> Reason {
  if a is :drop(_) or b is :drop(_) { return :dropped }
  if a.writes() == b.writes() { return :both_write }
  if a is :move(a_from, _) and b is :move(b_from, _) {
    return if a_from == b_from { :both_move } else { :cycle }
  }

  :stale_read
}

// A move can't be made a second time, since nothing is left to move. Nor can an add, which
// matters if its function would then find the new field in a group.
spec fn is_needless_after(step: Step, done: Step) -> Bool {
  ((step.action is :move(_, _) or adds_to_argument(step.action)) and step.action == done.action)
    or interchangeable([done] + [step], [done])
}

spec fn adds_to_argument(action: Action) -> Bool {
  action is :add(path, _, :call(_, arguments)) and any root in arguments { inside(path, root) }
}

spec fn drops_a_read(dropper: Action, reader: Action) -> Bool {
  dropper is :drop(root) and match reader {
    :add(_, _, source) | :set(_, _, source) => match source {
      :constant(_) => false
      :field(path) => within(path, root)
      :call(_, arguments) => any path in arguments { within(path, root) or within(root, path) }
    }
    :move(from, _) => within(from, root)
    :add_group(_) | :drop(_) => false
  }
}
