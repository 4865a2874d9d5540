// Checks the conflicts of random branches against what the model says that their steps did.

import catchup { Conflict, Outcome, Reason, Step }
import ../../core/crossing
import ../../core/losses
import ../helpers/branches { Branch, for_close_branches, for_varied_branches }
import ../helpers/effects { by_birth, changes_input, loses, subjects }
import ../helpers/model { Effect }

test "each read of a field that the other branch drops is named with the drop" (seed: u32) {
  for_varied_branches(seed, (left, right, outcome) => {
    found: List<Conflict> = if outcome is :conflicts(conflicts) { conflicts } else { [] }
    for i, a in left.effects {
      for j, b in right.effects {
        if loses(left, i, right, b) or loses(right, j, left, a) {
          expect found.has(Conflict {
            left: left.steps[i],
            right: right.steps[j],
            reason: :dropped,
          })
        }
      }
    }
  })
}

test "a conflict over a group's name doesn't hide a dropped read inside it" (seed: u32) {
  for_close_branches(seed, ("l", "r"), (left, right, outcome) => {
    :conflicts(found) = outcome else return
    first = found[0]
    a = by_birth(left, left.effects[left.steps.find(first.left) else panic("not a left step")])
    b = by_birth(right, right.effects[right.steps.find(first.right) else panic("not a right step")])
    if first.reason is :dropped and (drops_only_a_read(a, b) or drops_only_a_read(b, a)) {
      expect after_rival_renames(left, right).has((first.left.id, first.right.id, :dropped))
    }
  })
}

test "nor does it make one up" (seed: u32) {
  for_close_branches(seed, ("l", "r"), (left, right, outcome) => {
    if outcome is :merged(_) {
      expect after_rival_renames(left, right) == [("ours", "theirs", :both_move)]
    }
  })
}

// Given that the two conflict, whether it's over what `other` reads, and not where it writes.
fn drops_only_a_read(dropper: Effect, other: Effect) -> Bool {
  not dropper.drops.is_empty()
    and not share(dropper.drops, subjects(Effect { writes: other.writes, placed: other.placed }))
}

// The conflicts if the whole record were a group, which each branch first gave a name of its own.
fn after_rival_renames(left: Branch, right: Branch) -> List<(Text, Text, Reason)> {
  common = model.common_schema()
  to_top = common.paths()
    .filter(path => not path.has('.'))
    .map(path => Step { id: path, action: :move(path, "top.{path}") })
  nested = common.after([Step { id: "top", action: :add_group("top") }] + to_top) catch bad {
    panic("{bad}")
  }

  outcome = catchup.merge(
    nested,
    inside("ours", left.steps),
    inside("theirs", right.steps),
  ) catch bad {
    panic("{bad}")
  }

  :conflicts(found) = outcome else panic("the renames don't conflict")
  found.map(each => (each.left.id, each.right.id, each.reason))
}

fn inside(group: Str, steps: [Step]) -> List<Step> {
  [Step { id: group, action: :move("top", group) }] + steps.map(step => {
    var action = copy step.action
    for name in ["a", "n", "m"] { action = action.after_move(name, "{group}.{name}") }
    Step { id: step.id, action }
  })
}

test "the search for dropped reads never stops branches that could be crossed" (seed: u32) {
  for_varied_branches(seed, expect_no_loss_if_crossed)
  for_close_branches(seed, ("l", "r"), expect_no_loss_if_crossed)
  for_close_branches(seed, ("", ""), expect_no_loss_if_crossed)
}

fn expect_no_loss_if_crossed(left: Branch, right: Branch, _outcome: Outcome) {
  common = model.common_schema() catch problem { panic("{problem}") }
  if not crossing.cross(common, left.steps, right.steps).clashes.is_empty() { return }
  twins = losses.find_twins(common, left.steps, right.steps)
  expect losses.find(common, left.steps, right.steps, twins).is_empty()
}

test "each pair is listed once, in the order of the left branch and then the right" (seed: u32) {
  for_varied_branches(seed, (left, right, outcome) => {
    :conflicts(found) = outcome else return
    listed = found.map(each => (each.left, each.right))
    all_pairs = left.steps.flat_map(a => right.steps.map(b => (a, b)))
    expect not listed.is_empty() and listed == all_pairs.filter(pair => listed.has(pair))
  })
}

test "the first conflict's reason is true of its two steps" (seed: u32) {
  for_varied_branches(seed, (left, right, outcome) => {
    :conflicts(found) = outcome else return
    i = left.steps.find(found[0].left) else panic("that isn't a left step")
    j = right.steps.find(found[0].right) else panic("that isn't a right step")
    expect is_true(found[0].reason, left, i, right, j)
  })
}

// The reasons, as the README's table gives them.
fn is_true(reason: Reason, left: Branch, i: Size, right: Branch, j: Size) -> Bool {
  on_left = left.effects[..=i].map(effect => by_birth(left, effect))
  on_right = right.effects[..=j].map(effect => by_birth(right, effect))
  a = on_left[i]
  b = on_right[j]
  match reason {
    :dropped => share(a.drops, subjects(b)) or share(b.drops, subjects(a))
    :stale_read => changes_input(a, b) or changes_input(b, a)
    :both_write => share(a.writes, b.writes) or (a.placed is not none and a.placed == b.placed)
    :both_move => a.moved is not none and a.moved == b.moved and a.placed != b.placed
    :cycle => a.moved is some(one)
      and b.moved is some(other)
      and one != other
      and holders(one, on_left, on_right).has(other)
      and holders(other, on_left, on_right).has(one)
    :same_id => left.steps[i].id == right.steps[j].id and left.steps[..=i] != right.steps[..=j]
  }
}

fn share(ids: [Text], others: [Text]) -> Bool { ids.any(id => others.has(id)) }

// The groups that would hold something if both branches' moves were made.
fn holders(id: Str, left: [Effect], right: [Effect]) -> List<Text> {
  var found = List<Text>(), inner: Text = id
  while inner != "" {
    // The branch that has moved it more often has made the other's moves too.
    on_left = groups_of(inner, left)
    on_right = groups_of(inner, right)
    groups = if on_left.size > on_right.size { on_left } else { on_right }
    inner = groups[groups.size - 1]
    if found.has(inner) { break }
    found.push(inner)
  }

  found
}

// Each group that something has been in, in order.
fn groups_of(id: Str, effects: [Effect]) -> List<Text> {
  first: Text =
    model.common().nodes.first_where(node => node.id == id)?.parent else id.cut_last('/').0
  [first] + effects.filter(effect => effect.moved == id).filter_map(effect => effect.placed?.0)
}
