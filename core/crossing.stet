// Takes each step of one branch past each step of the other.
//
// Picture a grid, with a row for each left step and a column for each right one. The two steps that
// meet in a cell have each been adjusted for all that the other's branch did earlier, so they start
// from the same schema, and can be compared as a pair.

part proofs/crossing

import ./lanes { Cell, End, Lane }
import ./meaning { Past, alike, interchangeable, keeps_id, run, run_all, still_builds }
import ./pairs { Reason }
import ./rulings { BadRuling, Objection, Ruling, Rulings }
import ./schemas { Schema }
import ./settling { Site }
import ./steps { Step }

// Two steps that conflict, by their positions in the two branches.
pub data Clash { left: Size, right: Size, reason: Reason }

pub data Crossing {
  // Each branch's steps, as they'd run after all of the other's, or none where the other has done
  // their work. The steps that rulings made are among them. They only mean that if there are no
  // clashes or refusals.
  left: List<Step?>,
  right: List<Step?>,

  // Where each step left the grid, by its id.
  left_ends: Map<Text, End>,
  right_ends: Map<Text, End>,

  clashes: List<Clash>,
  used: Set<Ruling>,  // The rulings whose steps conflict, even if they were refused.
  refusals: List<Refusal>,
}

// `distance` is the sum of the two steps' positions. Only a nearer refusal can lead to this one.
pub data Refusal { distance: Int, bad: BadRuling }

pub fn Refusal.new(
  left: Size,
  right: Size,
  take ruling: Ruling,
  take objection: Objection,
) -> Refusal {
  Refusal { distance: left + right, bad: BadRuling { ruling, objection } }
}

pub fn cross(
  common: Schema,
  left: [Step],
  right: [Step],
  book: Rulings = rulings.empty(),
) -> Crossing {
  claim result.left.size == left.size and result.right.size == right.size
  claim every i, step in left { keeps_id(step, result.left[i]) }
  claim every j, step in right { keeps_id(step, result.right[j]) }
  claim every i, step in left { still_builds(step, result.left[i], right) }
  claim every j, step in right { still_builds(step, result.right[j], left) }
  claim if result.clashes.is_empty() {
    alike(left + run_all(result.right), right + run_all(result.left))
  }

  groups = count_groups(common, left + right)
  (left_authors, right_authors) = (book.authors(left), book.authors(right))
  var rows = lanes.of(left, book), columns = lanes.of(right, book)
  var clashes = List<Clash>(), clean_width = right.size
  var used = Set<Ruling>(), refusals = List<Refusal>()
  for i in 0..rows.size {
    edit row = rows[i]
    id = left[left_authors[i]].id
    is_named = book.names(id)

    // Only a new name has to be looked up in what came before, and this copy is slow to make.
    has_new_name = book.any_on(id, ruling => ruling is :keep_both(_, _, _))
    above: List<Lane> = if has_new_name { copy columns } else { [] }
    for j in 0..columns.size {
      cell = Cell { left: i, right: j, is_clean: j < clean_width, groups }
      if is_named
          and book.between(id, right[right_authors[j]].id) is some(ruling)
          and ruling.ids().0 != ruling.ids().1 {
        site = Site { cell, common, left: left[..i], right: right[..j], above }
        is_used = (if ruling.ids().0 == id {
          settling.settle(ruling, edit row, edit columns[j], site)
        } else {
          settling.settle(ruling, edit columns[j], edit row, site)
        }) catch objection {
          refusals.push(Refusal(i, j, ruling, objection))
          clean_width = min(clean_width, j)
          true
        }

        if is_used { used.add(ruling) }
      } else if lanes.cross(edit row, edit columns[j], cell) is some(reason) {
        clashes.push(Clash { left: i, right: j, reason })
        clean_width = min(clean_width, j)
      }
    }
  }

  Crossing {
    left: lanes.flatten(rows),
    right: lanes.flatten(columns),
    left_ends: lanes.ends(rows),
    right_ends: lanes.ends(columns),
    clashes,
    used,
    refusals,
  }
}

// The groups that the schema has, and those that the steps add.
fn count_groups(common: Schema, steps: [Step]) -> Int {
  common.paths().count(path => common.get(path) is some(:group))
    + steps.count(step => step.action is :add_group(_))
}

// Sorts clashes by their steps, and keeps one for each pair. A drop is the first choice of reason.
pub fn distinct(clashes: [Clash]) -> List<Clash> {
  claim every clash in result { clashes.has(clash) }
  claim every clash in clashes {
    any kept in result {
      kept.has_steps_of(clash) and Int(kept.reason) <= Int(clash.reason)
    }
  }

  claim every later in 0..result.size {
    every earlier in 0..later { result[earlier].is_before(result[later]) }
  }

  var kept = clashes.sorted_by(clash => (clash.left, clash.right, Int(clash.reason)))
  spec sorted = kept
  proof deduped(sorted)
  kept.dedup_by(clash => (clash.left, clash.right))
  kept
}

pub spec fn Clash.has_steps_of(self, other: Clash) -> Bool {
  @left == other.left and @right == other.right
}

pub spec fn Clash.is_before(self, other: Clash) -> Bool {
  @left < other.left or (@left == other.left and @right < other.right)
}
