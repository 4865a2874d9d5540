// Takes each step of one branch past each step of the other.
//
// Picture a grid, with a row for each left step and a column for each right one. The two steps that
// meet in a cell have each been adjusted for all that the other's branch did earlier, so they start
// from the same schema, and can be compared as a pair.

part proofs/crossing

import ./lanes { Cell, End, Lane, is_plain, only_step }
import ./meaning { Past, alike, interchangeable, keeps_id, run, run_all, still_builds }
import ./pairs { Reason }
import ./refereeing { Referee }
import ./rulings { Refusal, Ruling, Rulings }
import ./schemas { Schema }
import ./steps { Step }

// Two steps that conflict, by their positions in the two branches.
pub data Clash { left: Size, right: Size, reason: Reason }

pub data Crossing {
  // Each branch's steps, as they'd run after all of the other's, or none where the other has done
  // their work. The steps that rulings made are among them. They only mean that if there are no
  // clashes or refusals.
  left: List<Step?>,
  right: List<Step?>,

  // Where each step left the grid, by its id. These are empty if there are no rulings.
  left_ends: Map<Text, End>,
  right_ends: Map<Text, End>,

  // For each row, how many columns it passed with no conflict there or before.
  clean_widths: List<Size>,

  clashes: List<Clash>,
  used: Set<Ruling>,  // The rulings whose steps conflict, even if they were refused.
  refusals: List<Refusal>,
}

pub fn cross(
  common: Schema,
  left: [Step],
  right: [Step],
  book: Rulings = rulings.empty(),
) -> Crossing {
  claim if book.is_empty() {
    is_adjusted(left, result.left, right)
      and is_adjusted(right, result.right, left)
      and result.left_ends.is_empty()
      and result.right_ends.is_empty()
  }

  claim if book.is_empty() and result.clashes.is_empty() {
    alike(left + run_all(result.right), right + run_all(result.left))
  }

  groups = count_groups(common, left + right)
  var rows = lanes.of(common, left, book), columns = lanes.of(common, right, book)
  var referee = Referee.start(common, left, right, book, edit rows, edit columns)
  var clashes = List<Clash>(), clean_width = right.size, clean_widths = List<Size>()

  // Without rulings, each lane holds one step, and the proof follows those.
  spec var row_steps = List<Step?>()
  spec var column_steps = right.map(step => some(step))
  proof none_canceled(right, column_steps)
  for i in 0..rows.size {
    invariant rows.size == left.size and columns.size == right.size
    invariant if book.is_empty() {
      is_adjusted(left[..i], row_steps, right)
        and is_adjusted(right, column_steps, left)
        and (every k in 0..i { is_plain(rows[k], row_steps[k]) })
        and (every k in i..left.size { is_plain(rows[k], left[k]) })
        and every k, lane in columns { is_plain(lane, column_steps[k]) }
    }

    invariant if book.is_empty() and clashes.is_empty() {
      clean_width == right.size
        and alike(left[..i] + run_all(column_steps), right + run_all(row_steps))
    }

    var row = replace(edit rows[i], [])
    referee.start_row(i, columns)
    spec steps_above = column_steps
    spec was_clean = clashes.is_empty()
    for j in 0..columns.size {
      invariant columns.size == right.size
      invariant if book.is_empty() {
        is_plain(row, only_step(row))
          and keeps_id(left[i], only_step(row))
          and still_builds(left[i], only_step(row), right)
          and is_adjusted(right, column_steps, left)
          and (every k, lane in columns { is_plain(lane, column_steps[k]) })
          and every k in j..columns.size { identical(column_steps[k], steps_above[k]) }
      }

      invariant if book.is_empty() and clashes.is_empty() {
        was_clean
          and clean_width == right.size
          and is_crossed(left[..i], left[i], only_step(row), steps_above, column_steps, j)
      }

      spec old_row = only_step(row)
      spec old_steps = column_steps
      cell = Cell { left: i, right: j, is_clean: j < clean_width, groups }
      if referee.ruling_for(cell) is some(ruling) {
        if not referee.carry_out(ruling, edit row, edit columns[j], cell) {
          clean_width = min(clean_width, j)
        }
      } else if lanes.cross(edit row, edit columns[j], cell) is some(reason) {
        clashes.push(Clash { left: i, right: j, reason })
        clean_width = min(clean_width, j)
      }

      spec column_steps = with_step(column_steps, j, only_step(columns[j]))
      prove if book.is_empty() and clashes.is_empty() {
        is_crossed(left[..i], left[i], only_step(row), steps_above, column_steps, j + 1)
      } by {
        next_cell(
          left[..i],
          left[i],
          old_row,
          only_step(row),
          steps_above,
          old_steps,
          column_steps,
          j,
        )
      }
    }

    prove if book.is_empty() and clashes.is_empty() {
      alike(left[..i + 1] + run_all(column_steps), right + run_all(row_steps + [only_step(row)]))
    } by {
      next_row(left, i, right, row_steps, only_step(row), steps_above, column_steps)
    }

    spec row_steps = row_steps + [only_step(row)]
    rows[i] = row
    clean_widths.push(clean_width)
  }

  if not book.is_empty() { referee.finish(edit rows, edit columns) }

  (adjusted_left, adjusted_right) = (lanes.flatten(rows), lanes.flatten(columns))
  prove if book.is_empty() {
    identical(adjusted_left, row_steps) and identical(adjusted_right, column_steps)
  }

  Crossing {
    left: adjusted_left,
    right: adjusted_right,
    left_ends: if book.is_empty() { Map() } else { lanes.ends(rows) },
    right_ends: if book.is_empty() { Map() } else { lanes.ends(columns) },
    clean_widths,
    clashes,
    used: referee.used,
    refusals: referee.refusals,
  }
}

// The groups that the schema has, and those that the steps add.
fn count_groups(common: Schema, steps: [Step]) -> Int {
  common.paths().count(path => common.get(path) is some(:group))
    + steps.count(step => step.action is :add_group(_))
}

// Sorts clashes by their steps, and keeps one for each pair. A drop is the first choice of reason.
pub fn distinct(clashes: [Clash]) -> List<Clash> {
  claim every clash in result { clashes.has(clash) }
  claim every clash in clashes {
    any kept in result {
      kept.has_steps_of(clash) and Int(kept.reason) <= Int(clash.reason)
    }
  }

  claim every later in 0..result.size {
    every earlier in 0..later { result[earlier].is_before(result[later]) }
  }

  var kept = clashes.sorted_by(clash => (clash.left, clash.right, Int(clash.reason)))
  spec sorted = kept
  proof deduped(sorted)
  kept.dedup_by(clash => (clash.left, clash.right))
  kept
}

// Whether each step is still itself, or has been canceled, after crossing `others`.
pub spec fn is_adjusted(steps: [Step], adjusted: [Step?], others: [Step]) -> Bool {
  adjusted.size == steps.size and every at, step in steps {
    keeps_id(step, adjusted[at]) and still_builds(step, adjusted[at], others)
  }
}

pub spec fn Clash.has_steps_of(self, other: Clash) -> Bool {
  @left == other.left and @right == other.right
}

pub spec fn Clash.is_before(self, other: Clash) -> Bool {
  @left < other.left or (@left == other.left and @right < other.right)
}
