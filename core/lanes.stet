// What one cell of the grid does to the steps that pass through it.

import ./histories
import ./meaning { interchangeable, keeps_id, run, still_builds }
import ./pairs { Reason }
import ./rulings { Rulings }
import ./schemas { Schema }
import ./steps { Action, Step }

// A step on its way past the other branch.
pub data Piece {
  id: Text,
  step: Step?,                   // This is none once nobody needs to run it.
  is_made: Bool = false,         // A ruling made it, and no author wrote it.
  is_overwritten: Bool = false,  // It sets a field that a later piece of its lane recomputes.
  passes_group: Bool = false,    // One of its arguments was a group where it was written.
  end: End? = none,
}

// Where a piece left the grid, and the id of any piece that did the same work. After a conflict,
// steps may only look the same, so then a piece only gets an End from a ruling.
pub data End { cell: Cell, twin: Text? = none, is_overruled: Bool = false }

pub fn Piece.new(take step: Step) -> Piece { Piece { id: step.id, step } }

pub fn Piece.action(self) -> Action { @step?.action else panic("only a live piece conflicts") }

// Whether two pieces with different ids have the same action.
pub fn Piece.is_like(self, other: Piece) -> Bool {
  @id != other.id and @step is some(step) and other.step?.action == step.action
}

// Whether the piece reads this path, by itself or in a group that it passes.
pub fn Piece.reads(self, path: Str) -> Bool {
  @action().reads().has(path) or @passes_holder_of(path)
}

pub fn Piece.passes_holder_of(self, path: Str) -> Bool {
  @passes_group and @action().passes_holder_of(path)
}

pub fn Piece.set_action(edit self, take action: Action) { @step = Step { id: @id, action } }

// A row or a column of the grid: the steps to run, in order, for one step that an author wrote.
// Those are that step, and any that were made by rulings in which it stands.
pub type Lane = List<Piece>

pub data Cell {
  left: Size,
  right: Size,
  is_clean: Bool,  // Whether all that came before it, on both branches, is free of conflicts.
  groups: Int,     // How many groups the schema and the two branches have between them.
}

// A lane for each step of a history. The steps that rulings made for an earlier catch-up share one
// with the step that they came with, and the lanes after it are left empty.
pub fn of(common: Schema, steps: [Step], book: Rulings) -> List<Lane> {
  claim result.size == steps.size
  claim if book.is_empty() {
    every at, step in steps { is_plain(result[at], step) }
  }

  (listed_as, passers) = (histories.listed_as(steps, book), common.group_passers(steps))
  overwriters: Map<Text, Text> = if book.is_empty() { Map() } else { histories.overwriters(steps) }
  var lanes = List<Lane>(), start = 0
  for at, step in steps {
    if listed_as[at] != listed_as[start] { start = at }
    lanes.push([])
    lanes[start].push(Piece {
      ..Piece(step),
      is_made: book.that_made(step.id) is not none,
      is_overwritten: overwriters.has(step.id),
      passes_group: passers.has(step.id),
    })
  }

  lanes
}

pub fn flatten(lanes: [Lane]) -> List<Step?> {
  claim if every lane in lanes { lane.size == 1 } {
    result.size == lanes.size and every at, lane in lanes { identical(result[at], lane[0].step) }
  }

  var steps = List<Step?>()
  for lane in lanes { steps += lane.map(piece => piece.step) }
  steps
}

pub fn to_run(lane: [Piece]) -> List<Step> { lane.filter_map(piece => piece.step) }

pub fn any_passes_group(lanes: [Lane]) -> Bool {
  lanes.any(lane => lane.any(piece => piece.passes_group))
}

pub fn ends(lanes: [Lane]) -> Map<Text, End> {
  var found = Map<Text, End>()
  for lane in lanes {
    for piece in lane {
      if piece.end is some(end) { found[piece.id] = end }
    }
  }

  found
}

// Takes each piece of one lane past each piece of the other. If any conflict, returns `:dropped` if
// that applies, or else the reason of the nearest two, since the others may follow from theirs.
pub inline fn cross(edit row: Lane, edit column: Lane, cell: Cell) -> Reason? {
  spec a = only_step(old row)
  spec b = only_step(old column)
  spec are_plain = is_plain(old row, a) and is_plain(old column, b)
  claim if are_plain {
    have_met(a, b, row, column, result is none and cell.is_clean)
  }

  var nearest: (Int, Reason)? = none
  for k in 0..row.size {
    invariant if are_plain {
      if k == 0 {
        is_plain(row, a) and is_plain(column, b) and nearest is none
      } else {
        have_met(a, b, row, column, nearest is none and cell.is_clean)
      }
    }

    for l in 0..column.size {
      invariant if are_plain {
        if l == 0 {
          is_plain(row, a) and is_plain(column, b) and nearest is none
        } else {
          have_met(a, b, row, column, nearest is none and cell.is_clean)
        }
      }

      reason =
        meet(edit row[k], edit column[l], cell, has_clashed: nearest is not none) else continue
      distance = if reason is :dropped { -1 } else { k + l }
      if nearest is some((least, its)) and (least, Int(its)) < (distance, Int(reason)) { continue }
      nearest = (distance, reason)
    }
  }

  nearest?.1
}

// Takes two pieces past each other, or leaves them as they are and says why they conflict.
// `has_clashed` says that two others have conflicted in this cell.
pub inline fn meet(
  edit one: Piece,
  edit other: Piece,
  cell: Cell,
  has_clashed: Bool = false,
) -> Reason? {
  claim if not has_clashed
      and is_plain([old one], (old one).step)
      and is_plain([old other], (old other).step) {
    have_met((old one).step, (old other).step, [one], [other], result is none and cell.is_clean)
  }

  if one.step is none or other.step is none { return none }

  // A set that comes after the recomputing doesn't do the same work as one that came before it.
  if (one.is_overwritten or other.is_overwritten) and one.is_like(other) { return :both_write }

  // After a conflict, a field of one branch may have the path of a group of the other.
  either_passes_group = one.passes_group or other.passes_group
  match pairs.adjust(
    edit one.step,
    edit other.step,
    either_passes_group or (cell.is_clean and not has_clashed),
  ) {
    :conflict(reason) => if not follow_ruling(edit one, edit other, cell)
        and not follow_ruling(edit other, edit one, cell) {
      return reason
    }
    :left_leads => if cell.is_tangled(other.step) { other.step = none }
    :right_leads => if cell.is_tangled(one.step) { one.step = none }
    // What clashed may have changed the group for just one of them.
    :same => if cell.is_clean and not (has_clashed and either_passes_group) {
      end_as_one(edit one, edit other, cell)
    }
    :independent | :left_covers | :right_covers => {}
  }

  none
}

// If a ruling moved something that a later step moves or drops, that step finds it in its new
// place, and has the last word. Returns whether it was so.
fn follow_ruling(edit made: Piece, edit later: Piece, cell: Cell) -> Bool {
  if not made.is_made or made.id == later.id { return false }
  :move(from, to) = made.action() else return false
  match later.action() {
    :move(start, end) if start == from and not later.is_made => later.set_action(:move(to, end))
    :drop(root) if root == from => later.set_action(:drop(to))
    else => return false
  }

  made.step = none
  if cell.is_clean { made.end = End { cell } }
  true
}

// Cancels two pieces, since whoever has run one of them has no need of the other.
pub fn end_as_one(edit one: Piece, edit other: Piece, cell: Cell) {
  one = Piece { ..one, step: none, end: End { cell, twin: other.id } }
  other = Piece { ..other, step: none, end: End { cell, twin: one.id } }
}

// Whether this is a move whose path goes through more groups than exist. After a conflict, two
// steps may not start from the same schema, and following a move can then put a group inside
// itself. Such moves are taken out of the grid, or they'd lengthen each other's paths
// exponentially.
fn Cell.is_tangled(self, step: Step?) -> Bool {
  not @is_clean
    and step?.action is some(:move(from, to))
    and max(from.count("."), to.count(".")) > @groups
}

// Whether a lane holds just this step, and no ruling has had a hand in it.
pub spec fn is_plain(lane: [Piece], step: Step?) -> Bool {
  lane.size == 1
    and identical(lane[0].step, step)
    and not lane[0].is_made
    and not lane[0].is_overwritten
}

pub spec fn only_step(lane: [Piece]) -> Step? { lane.first()?.step }

// Whether these lanes are what's left of two steps that have been compared.
pub spec fn have_met(a: Step?, b: Step?, row: [Piece], column: [Piece], can_cross: Bool) -> Bool {
  spec new_a = only_step(row)
  spec new_b = only_step(column)
  is_plain(row, new_a)
    and is_plain(column, new_b)
    and keeps_id(a, new_a)
    and keeps_id(b, new_b)
    and still_builds(a, new_a, run(b))
    and still_builds(b, new_b, run(a))
    and (not can_cross or interchangeable(run(a) + run(new_b), run(b) + run(new_a)))
}
