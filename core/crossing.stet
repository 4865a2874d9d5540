// Takes each step of one branch past each step of the other.
//
// Picture a grid, with a row for each left step and a column for each right one. The two steps that
// meet in a cell have each been adjusted for all that the other's branch did earlier, so they start
// from the same schema, and can be compared as a pair.

part proofs/crossing

import ./meaning { Past, alike, interchangeable, keeps_id, run, run_all, still_builds }
import ./pairs { Reason }
import ./schemas { Schema }
import ./steps { Step }

// Two steps that conflict, by their positions in the two branches.
pub data Clash { left: Size, right: Size, reason: Reason }

pub data Crossing {
  // Each branch's steps, as they'd run after all of the other's, or none where the other has done
  // their work. They only mean that if there are no clashes.
  left: List<Step?>,
  right: List<Step?>,
  clashes: List<Clash>,
}

pub fn cross(common: Schema, left: [Step], right: [Step]) -> Crossing {
  claim result.left.size == left.size and result.right.size == right.size
  claim every i, step in left { keeps_id(step, result.left[i]) }
  claim every j, step in right { keeps_id(step, result.right[j]) }
  claim every i, step in left { still_builds(step, result.left[i], right) }
  claim every j, step in right { still_builds(step, result.right[j], left) }
  claim if result.clashes.is_empty() {
    alike(left + run_all(result.right), right + run_all(result.left))
  }

  groups = count_groups(common, left + right)
  var rows = List<Step?>(), columns = right.map(step => some(step))
  var clashes = List<Clash>()
  proof none_canceled(right, columns)
  for i, step in left {
    invariant rows.size == i and columns.size == right.size
    invariant every k in 0..i { keeps_id(left[k], rows[k]) }
    invariant every k in 0..i { still_builds(left[k], rows[k], right) }
    invariant every k, other in right {
      keeps_id(other, columns[k]) and still_builds(other, columns[k], left)
    }

    invariant if clashes.is_empty() { alike(left[..i] + run_all(columns), right + run_all(rows)) }

    var row: Step? = step
    spec above = columns
    spec was_clean = clashes.is_empty()
    for j in 0..columns.size {
      invariant every k in j..columns.size { identical(columns[k], above[k]) }
      invariant keeps_id(step, row) and still_builds(step, row, right)
      invariant every k, other in right {
        keeps_id(other, columns[k]) and still_builds(other, columns[k], left)
      }

      invariant if clashes.is_empty() {
        was_clean and is_crossed(left[..i], step, row, above, columns, j)
      }

      spec old_row = row
      spec old_columns = columns
      match pairs.adjust(edit row, edit columns[j]) {
        :conflict(reason) => clashes.push(Clash { left: i, right: j, reason })
        :left_leads => if not clashes.is_empty() and is_tangled(columns[j], groups) {
          columns[j] = none
        }
        :right_leads => if not clashes.is_empty() and is_tangled(row, groups) { row = none }
        :independent | :same | :left_covers | :right_covers => {}
      }

      prove if clashes.is_empty() { is_crossed(left[..i], step, row, above, columns, j + 1) } by {
        next_cell(left[..i], step, old_row, row, above, old_columns, columns, j)
      }
    }

    prove if clashes.is_empty() {
      alike(left[..i + 1] + run_all(columns), right + run_all(rows + [row]))
    } by {
      next_row(left, i, right, rows, row, above, columns)
    }

    rows.push(row)
  }

  Crossing { left: rows, right: columns, clashes }
}

// The groups that the schema has, and those that the steps add.
fn count_groups(common: Schema, steps: [Step]) -> Int {
  common.paths().count(path => common.get(path) is some(:group))
    + steps.count(step => step.action is :add_group(_))
}

// Whether this is a move whose path goes through more groups than exist. After a conflict, two
// steps may not start from the same schema, and following a move can then put a group inside
// itself. Such moves are taken out of the grid, or they'd lengthen each other's paths
// exponentially.
fn is_tangled(step: Step?, groups: Int) -> Bool {
  step?.action is some(:move(from, to)) and max(from.count("."), to.count(".")) > groups
}

// Sorts clashes by their steps, and keeps one for each pair. A drop is the first choice of reason.
pub fn distinct(clashes: [Clash]) -> List<Clash> {
  claim every clash in result { clashes.has(clash) }
  claim every clash in clashes {
    any kept in result {
      kept.has_steps_of(clash) and Int(kept.reason) <= Int(clash.reason)
    }
  }

  claim every later in 0..result.size {
    every earlier in 0..later { result[earlier].is_before(result[later]) }
  }

  var kept = clashes.sorted_by(clash => (clash.left, clash.right, Int(clash.reason)))
  spec sorted = kept
  proof deduped(sorted)
  kept.dedup_by(clash => (clash.left, clash.right))
  kept
}

pub spec fn Clash.has_steps_of(self, other: Clash) -> Bool {
  @left == other.left and @right == other.right
}

pub spec fn Clash.is_before(self, other: Clash) -> Bool {
  @left < other.left or (@left == other.left and @right < other.right)
}
