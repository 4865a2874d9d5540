// Takes each step of one branch past each step of the other.
//
// Picture a grid, with a row for each left step and a column for each right one. The two steps that
// meet in a cell have each been adjusted for all that the other's branch did earlier, so they start
// from the same schema, and can be compared as a pair.

part proofs/crossing

import ./lanes { Cell }
import ./meaning { Past, alike, interchangeable, keeps_id, run, run_all, still_builds }
import ./pairs { Reason }
import ./schemas { Schema }
import ./steps { Step }

// Two steps that conflict, by their positions in the two branches.
pub data Clash { left: Size, right: Size, reason: Reason }

pub data Crossing {
  // Each branch's steps, as they'd run after all of the other's, or none where the other has done
  // their work. They only mean that if there are no clashes.
  left: List<Step?>,
  right: List<Step?>,
  clashes: List<Clash>,
}

pub fn cross(common: Schema, left: [Step], right: [Step]) -> Crossing {
  claim result.left.size == left.size and result.right.size == right.size
  claim every i, step in left { keeps_id(step, result.left[i]) }
  claim every j, step in right { keeps_id(step, result.right[j]) }
  claim every i, step in left { still_builds(step, result.left[i], right) }
  claim every j, step in right { still_builds(step, result.right[j], left) }
  claim if result.clashes.is_empty() {
    alike(left + run_all(result.right), right + run_all(result.left))
  }

  groups = count_groups(common, left + right)
  var rows = lanes.of(left), columns = lanes.of(right)
  var clashes = List<Clash>(), clean_width = right.size
  for i in 0..rows.size {
    edit row = rows[i]
    for j in 0..columns.size {
      cell = Cell { is_clean: j < clean_width, groups }
      reason = lanes.cross(edit row, edit columns[j], cell) else continue
      clashes.push(Clash { left: i, right: j, reason })
      clean_width = min(clean_width, j)
    }
  }

  Crossing { left: lanes.flatten(rows), right: lanes.flatten(columns), clashes }
}

// The groups that the schema has, and those that the steps add.
fn count_groups(common: Schema, steps: [Step]) -> Int {
  common.paths().count(path => common.get(path) is some(:group))
    + steps.count(step => step.action is :add_group(_))
}

// Sorts clashes by their steps, and keeps one for each pair. A drop is the first choice of reason.
pub fn distinct(clashes: [Clash]) -> List<Clash> {
  claim every clash in result { clashes.has(clash) }
  claim every clash in clashes {
    any kept in result {
      kept.has_steps_of(clash) and Int(kept.reason) <= Int(clash.reason)
    }
  }

  claim every later in 0..result.size {
    every earlier in 0..later { result[earlier].is_before(result[later]) }
  }

  var kept = clashes.sorted_by(clash => (clash.left, clash.right, Int(clash.reason)))
  spec sorted = kept
  proof deduped(sorted)
  kept.dedup_by(clash => (clash.left, clash.right))
  kept
}

pub spec fn Clash.has_steps_of(self, other: Clash) -> Bool {
  @left == other.left and @right == other.right
}

pub spec fn Clash.is_before(self, other: Clash) -> Bool {
  @left < other.left or (@left == other.left and @right < other.right)
}
