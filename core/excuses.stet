// Decides whether the rulings let a branch drop a field that the other branch reads.

part of leftovers

// One of a dropped read's two steps, in its branch's history.
data Party { history: [Step], at: Size }

fn Party.step(self) -> read Step { @history[@at] }

// Whether the rulings leave nothing of a loss.
fn is_excused(loss: Clash, left: [Step], right: [Step], book: Rulings, crossed: Crossing) -> Bool {
  claim if is_unruled(left, loss.left, right, loss.right, book) { not result }

  on_left = Party { history: left, at: loss.left }
  on_right = Party { history: right, at: loss.right }
  left_drops = on_left.step().action is :drop(_)
  (reader, drop) = if left_drops { (on_right, on_left) } else { (on_left, on_right) }
  if is_recomputed_without_field(reader.step().id, loss, book, crossed) { return true }

  // Any other reader has to have left the grid by the time that it came to the drop.
  ends = if left_drops { crossed.right_ends } else { crossed.left_ends }
  end = ends.get(reader.step().id) else return false
  ended_at = if left_drops { end.cell.left } else { end.cell.right }
  if ended_at > drop.at { return false }

  // Even then, it takes a ruling that names the reader, or an earlier catch-up.
  is_ruled_on(reader.step().id, book, crossed)
    or has_caught_up(reader, drop, end.twin, ended_at, book)
}

// A step that's recomputed after a field has left its group no longer reads that field. If it still
// did, the grid would have found a conflict by the time that it met the drop.
fn is_recomputed_without_field(reader: Str, loss: Clash, book: Rulings, crossed: Crossing) -> Bool {
  claim if result { book.names(reader) }

  book.any_on(
    reader,
    ruling => ruling is :recompute(id, _) and id == reader and crossed.used.has(ruling),
  ) and loss.right < crossed.clean_widths[loss.left]
}

fn is_ruled_on(id: Str, book: Rulings, crossed: Crossing) -> Bool {
  claim if result { book.names(id) }

  book.any_on(id, ruling => crossed.used.has(ruling))
}

// Whether the histories show that an earlier catch-up dealt with the read. The reader left the grid
// where it met the dropping branch's step `ended_at`, and `twin` did its work, if any step did.
fn has_caught_up(reader: Party, drop: Party, twin: Text?, ended_at: Size, book: Rulings) -> Bool {
  // Only a catch-up puts a ruling's step in a history.
  if [reader, drop].any(each => book.that_made(each.step().id) is not none) { return true }

  has_made_the_read(drop, reader, twin, book) or has_taken_in(reader, drop, ended_at, book)
}

// Whether the dropping branch has run the reader, or has recomputed its twin after a step that the
// reading branch has. The twin may have been given a different group at first, but both have then
// made the same read.
fn has_made_the_read(drop: Party, reader: Party, twin: Text?, book: Rulings) -> Bool {
  if shares_an_id(drop.history, [reader.step()]) { return true }

  id = twin else return false
  recomputed_after = drop.history[..drop.at].filter(
    step => book.between(step.id, id) == Ruling.recompute(id, after: step.id)
  )
  shares_an_id(reader.history, recomputed_after)
}

// Whether the reading branch has run the drop, or any of the ruling's work that ended the reader.
fn has_taken_in(reader: Party, drop: Party, ended_at: Size, book: Rulings) -> Bool {
  shares_an_id(reader.history, [drop.step()] + ruled_work(drop.history, ended_at, book))
}

// The step that stands in a ruling at this point of a history, and the steps that rulings made for
// it. A branch that has one has caught up by that ruling, where any other may just have been
// copied.
fn ruled_work(history: [Step], at: Size, book: Rulings) -> List<Step> {
  claim every step in result { history.has(step) and book.bears_on(step.id) }

  listed_as = histories.listed_as(history, book)
  var found = List<Step>()
  for k in at..history.size {
    if listed_as[k] == listed_as[at] and book.bears_on(history[k].id) { found.push(history[k]) }
  }

  found
}

fn shares_an_id(history: [Step], others: [Step]) -> Bool {
  claim result == any step in others { has_id(history, step.id) }

  positions = steps.positions(history)
  others.any(step => positions.has(step.id))
}
