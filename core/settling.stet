// Carries out a ruling in the cell where its two steps meet.
//
// `first` is the lane of the step that stands, and `second` is that of the one that gives way. Each
// piece of `second` is taken past all of `first`, which gains whatever an installation that ran
// that piece needs in order to agree with one that ran `first`. Nothing is added to `second`, so a
// ruling never meets its own work.

import ./lanes { Cell, End, Lane, Piece }
import ./pairs { Reason }
import ./paths { Path }
import ./rulings { Objection, Ruling, Task }
import ./steps { Action, Step }

// Returns whether there was a conflict to settle.
pub fn settle(ruling: Ruling, edit first: Lane, edit second: Lane, cell: Cell) -> Bool
    fails Objection {
  var is_used = false
  for l in 0..second.size {
    (k, reason) = next_conflict(edit first, 0, edit second, l, cell) else continue
    if reason is :same_id { fail Objection.unfit(reason) }

    is_used = true
    match ruling {
      :prefer(_, _) => overrule(ruling, edit first, k, edit second[l], cell)
      :keep_both(_, _, _) | :recompute(_, _) => fail Objection.unfit(reason)
    }
  }

  is_used
}

// Takes `second[l]` past the pieces of `first` from `start` on, until one conflicts with it.
fn next_conflict(
  edit first: Lane,
  start: Size,
  edit second: Lane,
  l: Size,
  cell: Cell,
) -> (Size, Reason)? {
  for k in start..first.size {
    if lanes.meet(edit first[k], edit second[l], cell) is some(reason) { return (k, reason) }
  }

  none
}

// Cancels `loser`, and changes `lane` from `at` on so that it leaves no trace of it.
fn overrule(ruling: Ruling, edit lane: Lane, at: Size, edit loser: Piece, cell: Cell)
    fails Objection {
  winner = lane[at].action()
  match loser.action() {
    :drop(root) => {
      needed = winner.reads().filter(path => paths.is_within(path, root))
      fail Objection.lost(needed.first() else root)
    }
    :set(path, _, _) => {
      if winner == loser.action() { return lanes.end_as_one(edit lane[at], edit loser, cell) }
      if not discards(lane[at..], path) { fail Objection.lost(path) }
    }
    :add(path, _, _) | :add_group(path) => if not drops(winner, path) {
      lane.insert(at, made(ruling, :undone, loser, :drop(path)))
    }
    :move(from, to) => match winner {
      :move(start, end) if start == from => lane[at].set_action(:move(to, end))
      :drop(root) if root == from => lane[at].set_action(:drop(to))
      :drop(root) if paths.is_within(from, root) => if not paths.is_within(to, root) {
        lane.insert(at + 1, made(ruling, :undone, loser, :drop(to)))
      }
      else => lane.insert(at, made(ruling, :undone, loser, :move(to, from)))
    }
  }

  loser.step = none
  loser.end = End { cell, is_overruled: true }
}

// Whether these pieces drop or replace a field before any of them reads or moves it.
fn discards(lane: [Piece], field: Str) -> Bool {
  for piece in lane {
    step = piece.step else continue
    if step.action.reads().any(path => paths.is_within(field, path)) { return false }
    if drops(step.action, field) or step.action.writes() == field { return true }
  }

  false
}

fn drops(action: Action, path: Str) -> Bool {
  action is :drop(root) and paths.is_within(path, root)
}

// A step that neither branch wrote, which does something to the work of `subject`.
fn made(ruling: Ruling, task: Task, subject: Piece, take action: Action) -> Piece {
  Piece(Step { id: ruling.id_for(task, subject.id), action })
}
