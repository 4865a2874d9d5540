// Carries out a ruling in the cell where its two steps meet.
//
// `first` is the lane of the step that stands, and `second` is that of the one that gives way. Each
// piece of `second` is taken past all of `first`, which gains whatever an installation that ran
// that piece needs in order to agree with one that ran `first`. Nothing is added to `second`, so a
// ruling never meets its own work.

part recomputing

import ./lanes { Cell, End, Lane, Piece }
import ./pairs { Reason }
import ./paths { Path }
import ./rulings { Objection, Ruling, Task }
import ./schemas { Schema }
import ./steps { Action, Step }

// A cell, and the steps of each branch that come before it. `above` has the columns as they
// enter the cell's row, if the ruling may need a new name.
pub data Site { cell: Cell, common: read Schema, left: [Step], right: [Step], above: [Lane] }

// A piece of `second` that conflicts with the piece of `first` that's at `at`.
data Standoff {
  ruling: read Ruling,
  reason: Reason,
  at: Size,
  entered: [Piece],  // `second` as it entered the cell, up to and including that piece.
  site: read Site,
}

// Whether there's something at `path` where the two pieces meet. After a conflict, the cell has no
// one schema, so only what both branches have there counts.
fn Standoff.is_taken(self, first: [Piece], path: Str) -> Bool {
  Site { cell, common, left, right, above } = @site
  if not cell.is_clean {
    return common.has_after(left, path) and common.has_after(right, path)
  }

  has_run = left
    + above[..right.size].flat_map(lane => lanes.to_run(lane))
    + lanes.to_run(@entered)
    + lanes.to_run(first[..@at])
  common.has_after(has_run, path)
}

// Returns whether there was a conflict to settle.
pub fn settle(ruling: Ruling, edit first: Lane, edit second: Lane, site: Site) -> Bool
    fails Objection {
  entering = copy second
  var is_used = false
  for l in 0..second.size {
    edit piece = second[l]
    (at, reason) = next_conflict(edit first, 0, edit piece, site.cell) else continue
    if reason is :same_id { fail Objection.unfit(reason) }

    is_used = true
    standoff = Standoff { ruling, reason, at, entered: entering[..=l], site }
    match ruling {
      :prefer(_, _) => overrule(ruling, edit first, at, edit piece, site.cell)
      :keep_both(_, _, name) => keep_both(standoff, name, edit first, edit piece)
      :recompute(_, _) => recompute(standoff, edit first, edit piece)
    }
  }

  is_used
}

// Takes `piece` past `lane` from `start` on, until something there conflicts with it.
fn next_conflict(edit lane: Lane, start: Size, edit piece: Piece, cell: Cell) -> (Size, Reason)? {
  for k in start..lane.size {
    if lanes.meet(edit lane[k], edit piece, cell) is some(reason) { return (k, reason) }
  }

  none
}

// Cancels `loser`, and changes `lane` from `at` on so that it leaves no trace of it.
fn overrule(ruling: Ruling, edit lane: Lane, at: Size, edit loser: Piece, cell: Cell)
    fails Objection {
  winner = lane[at].action()
  match loser.action() {
    :drop(root) => {
      needed = winner.reads().filter(path => paths.is_within(path, root))
      fail Objection.lost(needed.first() else root)
    }
    :set(path, _, _) => {
      if loser.is_like(lane[at]) and not loser.is_overwritten and not lane[at].is_overwritten {
        return lanes.end_as_one(edit lane[at], edit loser, cell)
      }

      if not discards(lane[at..], path) { fail Objection.lost(path) }
    }
    :add(path, _, _) | :add_group(path) => if not drops(winner, path) {
      lane.insert(at, made(ruling, :undone, loser, :drop(path)))
    }
    :move(from, to) => match winner {
      :move(start, end) if start == from => lane[at].set_action(:move(to, end))
      :drop(root) if root == from => lane[at].set_action(:drop(to))
      :drop(root) if paths.is_within(from, root) => if not paths.is_within(to, root) {
        lane.insert(at + 1, made(ruling, :undone, loser, :drop(to)))
      }
      else => lane.insert(at, made(ruling, :undone, loser, :move(to, from)))
    }
  }

  loser.step = none
  loser.end = End { cell, is_overruled: true }
}

// Whether these pieces drop or replace a field before any of them reads or moves it.
fn discards(lane: [Piece], field: Str) -> Bool {
  for piece in lane {
    step = piece.step else continue
    if step.action.reads().any(path => paths.is_within(field, path)) { return false }
    if drops(step.action, field) or step.action.writes() == field { return true }
  }

  false
}

fn drops(action: Action, path: Str) -> Bool {
  action is :drop(root) and paths.is_within(path, root)
}

// Whether two actions that conflict each put something new at one path.
fn collide(a: Action, b: Action) -> Bool {
  a.writes() is not none and a.writes() == b.writes() and a is not :set(_, _, _)
}

// Gives a new name to what `piece` puts in place, both in the piece and, by a move that goes into
// `lane`, where it has run.
fn keep_both(standoff: Standoff, name: Str, edit lane: Lane, edit piece: Piece) fails Objection {
  (at, action) = (standoff.at, piece.action())
  if not collide(lane[at].action(), action) { fail Objection.unfit(standoff.reason) }
  if name.is_empty() { fail Objection.empty_name }

  contested = action.writes() else panic("the piece puts something in place")
  path = paths.child(paths.parent(contested), name)
  if path == contested or action.removes() == path or standoff.is_taken(lane, path) {
    fail Objection.taken_name(path)
  }

  lane.insert(at, made(standoff.ruling, :renamed, piece, :move(contested, path)))
  piece.set_action(action.after_move(contested, path))

  // The two can pass each other now, unless the rest of the lane wants the new name too.
  (later, reason) = next_conflict(edit lane, at + 1, edit piece, standoff.site.cell) else return
  is_wanted = lane[later].action().writes() == path
  fail if is_wanted { Objection.taken_name(path) } else { Objection.unfit(reason) }
}

// A step that neither branch wrote, which does something to the work of `subject`.
fn made(ruling: Ruling, task: Task, subject: Piece, take action: Action) -> Piece {
  Piece { ..Piece(Step { id: ruling.id_for(task, subject.id), action }), is_made: true }
}
