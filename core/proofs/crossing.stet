// If each cell of the grid can be crossed either way, then so can the whole grid.

part of crossing

// After `past`, running `step` and then the first `count` of `below` is like running those of
// `above` and then `row`.
spec fn is_crossed(
  past: [Step],
  step: Step,
  row: Step?,
  above: [Step?],
  below: [Step?],
  count: Int,
) -> Bool {
  0 <= count <= above.size
    and above.size == below.size
    and alike(past + [step] + run_all(below[..count]), past + run_all(above[..count]) + run(row))
}

spec fn with_step(steps: [Step?], at: Int, step: Step?) -> [Step?] {
  if 0 <= at < steps.size { steps[..at] + [step] + steps[at + 1..] } else { steps }
}

proof fn none_canceled(steps: [Step], columns: [Step?]) {
  require columns.size == steps.size, every i, step in steps { identical(columns[i], some(step)) }
  claim identical(run_all(columns), steps)
}

proof fn close_square(
  a: [Step],
  b: [Step],
  row: Step?,
  column: Step?,
  new_row: Step?,
  new_column: Step?,
) {
  require alike(a, b + run(row))
  require interchangeable(run(row) + run(new_column), run(column) + run(new_row))
  claim alike(a + run(new_column), b + run(column) + run(new_row))

  if new_column is some(step) { meaning.stays_alike(a, b + run(row), step) }
  spec past = Past { steps: b }
  prove alike(past.steps + (run(row) + run(new_column)), past.steps + (run(column) + run(new_row)))
  prove identical(b + (run(row) + run(new_column)), b + run(row) + run(new_column))
  prove identical(b + (run(column) + run(new_row)), b + run(column) + run(new_row))
  prove alike(a + run(new_column), b + run(row) + run(new_column))
}

proof fn next_cell(
  past: [Step],
  step: Step,
  row: Step?,
  new_row: Step?,
  above: [Step?],
  below: [Step?],
  new_below: [Step?],
  at: Int,
) {
  require is_crossed(past, step, row, above, below, at), at < above.size
  require new_below.size == below.size, identical(new_below[..at], below[..at])
  require interchangeable(run(row) + run(new_below[at]), run(above[at]) + run(new_row))
  claim is_crossed(past, step, new_row, above, new_below, at + 1)

  spec a = past + [step] + run_all(below[..at])
  spec b = past + run_all(above[..at])
  close_square(a, b, row, above[at], new_row, new_below[at])
}

proof fn next_row(
  left: [Step],
  at: Int,
  right: [Step],
  rows: [Step?],
  row: Step?,
  above: [Step?],
  below: [Step?],
) {
  require 0 <= at < left.size
  require alike(left[..at] + run_all(above), right + run_all(rows))
  require is_crossed(left[..at], left[at], row, above, below, above.size)
  claim alike(left[..at + 1] + run_all(below), right + run_all(rows + [row]))

  if row is some(step) {
    meaning.stays_alike(left[..at] + run_all(above), right + run_all(rows), step)
  }
}

proof fn deduped(sorted: [Clash]) {
  require every later in 0..sorted.size {
    every earlier in 0..later {
      sorted[earlier].is_before(sorted[later])
        or (sorted[earlier].has_steps_of(sorted[later])
          and Int(sorted[earlier].reason) <= Int(sorted[later].reason))
    }
  }

  spec kept = sorted.deduped_by(clash => (clash.left, clash.right))
  claim every clash in kept { sorted.has(clash) }
  claim every clash in sorted {
    any each in kept {
      each.has_steps_of(clash) and Int(each.reason) <= Int(clash.reason)
    }
  }

  claim every later in 0..kept.size {
    every earlier in 0..later { kept[earlier].is_before(kept[later]) }
  }

  if not sorted.is_empty() { deduped(sorted[..sorted.size - 1]) }
}
