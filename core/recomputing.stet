// Carries out a ruling to recompute a step.
//
// The piece is taken past the lane as if it had run second. Where it really ran first, the lane
// then ends by running it again. "The field" is the one that the piece writes.

part of settling

// How far the piece got along the lane, and what it conflicted with on the way.
data Passage { obstacles: List<Obstacle>, stopped_at: Size? = none }

// A piece of the lane that conflicts with the recomputed one, in a way that recomputing can mend.
data Obstacle {
  at: Size,
  field: Path,     // The field's path just before this runs.
  changed: Path?,  // Where this changes what the recomputed piece is given.
  need: Need,
}

// What a step needs of the field, which has been written too early.
type Need = nothing | absence | old_value

fn recompute(standoff: Standoff, edit lane: Lane, edit piece: Piece) fails Objection {
  if piece.action() is not :add(_, _, _) | :set(_, _, _) { fail Objection.unfit(standoff.reason) }

  passage = take_past(edit lane, standoff.at, edit piece, standoff.site.cell)
  if objection_to(passage, lane, piece, standoff.reason) is some(objection) { fail objection }

  if first_exposure(passage.obstacles, lane, piece) is some((at, field)) {
    redo_lifted(standoff, edit lane, piece, at, field)
  } else {
    lane.push(redone(standoff.ruling, piece, field_of(piece)))
  }
}

// Takes `piece` past `lane` from `start` on, following its moves, and marks the lane's sets of the
// field as overwritten.
fn take_past(edit lane: Lane, start: Size, edit piece: Piece, cell: Cell) -> Passage {
  var obstacles = List<Obstacle>()
  for at in start..lane.size {
    // A piece that has run too early can't stand in for one of the lane's.
    edit other = lane[at]
    if other.id == piece.id { return Passage { obstacles, stopped_at: at } }
    if not piece.is_like(other) and lanes.meet(edit other, edit piece, cell) is none { continue }

    (action, field) = (other.action(), field_of(piece))
    if not can_get_past(piece, action) { return Passage { obstacles, stopped_at: at } }

    if action.writes() == field { other.is_overwritten = true }
    changed = changed_input(action, piece)
    obstacles.push(Obstacle { at, field, changed, need: need_of(other, piece) })
    if action is :move(from, to) { piece.set_action(piece.action().after_move(from, to)) }
  }

  Passage { obstacles }
}

// Recomputing can't get past a drop, or make room for two new things at one path. The piece can
// follow a move in a group that it passes, as it's given that group again.
fn can_get_past(piece: Piece, action: Action) -> Bool {
  match action {
    :drop(_) => false
    :set(_, _, _) => true
    :add(path, _, _) | :add_group(path) => not paths.overlap(field_of(piece), path)
    :move(_, to) =>
      not paths.overlap(field_of(piece), to) and changed_input(action, piece) is not none
  }
}

// A path at which `action` changes what `piece` is given: a field that it sets, or something that
// it puts in or takes out of a group that's passed.
fn changed_input(action: Action, piece: Piece) -> Path? {
  if action is :move(from, _) and piece.passes_holder_of(from) { return from }
  path = try action.writes()
  is_given = if action is :set(_, _, _) { piece.reads(path) } else { piece.passes_holder_of(path) }
  if is_given { path } else { none }
}

// No function may find the field in a group before `piece` has added it.
fn need_of(reader: Piece, piece: Piece) -> Need {
  field = field_of(piece)
  if reader.action() is :move(_, _) { return :nothing }
  if piece.action() is :add(_, _, _) and reader.passes_holder_of(field) { return :absence }
  if reader.reads(field) { :old_value } else { :nothing }
}

// The first of these that applies is the one that's reported. Only after them does `redo_lifted`
// check that its name is free. `reason` is that of the conflict.
fn objection_to(passage: Passage, lane: [Piece], piece: Piece, reason: Reason) -> Objection? {
  if passage.stopped_at is some(at) {
    return :unfit(if lane[at].id == piece.id { :same_id } else { reason })
  }

  obstacles = passage.obstacles
  if obstacles.all(each => each.changed is none) { return :unfit(reason) }
  if last_lost(obstacles, lane, piece) is some(path) { return :lost(path) }
  if not fits(obstacles, lane, piece) { return :wrong_type(field_of(piece)) }
  none
}

// The path of some data that's gone where `piece` ran first. Of several, it's the one needed last.
fn last_lost(obstacles: [Obstacle], lane: [Piece], piece: Piece) -> Path? {
  // The field's old value is gone, but nothing needs it once the lane has replaced it.
  replaced_at = obstacles.find_where(each => lane[each.at].action().writes() == each.field)
  if replaced_at is none and need_of(piece, piece) is :old_value {
    return path_before_move(obstacles, lane) else field_of(piece)
  }

  for k, obstacle in reverse obstacles {
    // The piece redoes a step that came before this one, on this one's own branch.
    if piece.is_made and not lane[obstacle.at].is_made and obstacle.changed is some(path) {
      return path
    }

    if obstacle.need is :old_value and k <= (replaced_at else k) { return obstacle.field }
  }

  none
}

// The field's path before the last move that an author wrote.
fn path_before_move(obstacles: [Obstacle], lane: [Piece]) -> Path? {
  obstacles.last_where(
    each => lane[each.at].action() is :move(_, _) and not lane[each.at].is_made
  )?.field
}

// A copy's field has to hold the type that the copied one was last given.
fn fits(obstacles: [Obstacle], lane: [Piece], piece: Piece) -> Bool {
  :add(_, type, :field(_)) | :set(_, type, :field(_)) = piece.action() else return true
  for obstacle in reverse obstacles {
    if obstacle.changed is not none and lane[obstacle.at].action() is :set(_, new_type, _) {
      return type.includes(new_type)
    }
  }

  true
}

// The first place in the lane where a function would find the added field in a group, and the
// field's path there. That may be at the end, where `piece` runs again.
fn first_exposure(obstacles: [Obstacle], lane: [Piece], piece: Piece) -> (Size, Path)? {
  if obstacles.first_where(each => each.need is :absence) is some(first) {
    return (first.at, first.field)
  }

  if need_of(piece, piece) is :absence { (lane.size, field_of(piece)) } else { none }
}

// Has the field wait at the top of the record, from `at` until it has been recomputed. `field` is
// its path at that point.
fn redo_lifted(standoff: Standoff, edit lane: Lane, piece: Piece, at: Size, field: Str)
    fails Objection {
  ruling = standoff.ruling
  spare = paths.child(none, ruling.id_for(:lifted, piece.id))
  if standoff.is_taken(lane, spare)
      or lanes.to_run(lane[standoff.at..]).any(step => step.action.writes() == spare) {
    fail Objection.taken_name(spare)
  }

  lane.insert(at, made(ruling, :lifted, piece, :move(field, spare)))
  lane.push(redone(ruling, piece, spare))
  lane.push(made(ruling, :returned, piece, :move(spare, field_of(piece))))
}

fn field_of(piece: Piece) -> Path {
  piece.action().writes() else panic("the piece writes a field")
}

// A step that sets the field at `path` from the source of `subject`.
fn redone(ruling: Ruling, subject: Piece, path: Str) -> Piece {
  :add(_, type, source) | :set(_, type, source) = subject.action() else panic("it has a source")
  Piece {
    ..made(ruling, :redone, subject, :set(path, type, source)),
    passes_group: subject.passes_group,
  }
}
