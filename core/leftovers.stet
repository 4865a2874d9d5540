// Decides which conflicts are left, once the rulings have been carried out in the grid.

part excuses

import ./crossing { Clash, Crossing, Refusal }
import ./lanes { End }
import ./losses { Twins }
import ./meaning { has_id }
import ./rulings { BadRuling, Objection, Ruling, Rulings }
import ./schemas { Schema }
import ./steps { Step }

// The steps that both branches made, once the rulings have been carried out.
pub fn twins(
  common: Schema,
  left: [Step],
  right: [Step],
  book: Rulings,
  crossed: Crossing,
) -> Twins {
  if book.is_empty() { return losses.find_twins(common, left, right) }

  on_left = decided_twins(crossed.left_ends, crossed.used)
  losses.find_twins(common, left, right, on_left, decided_twins(crossed.right_ends, crossed.used))
}

// A step that was given a new name no longer does what one with its old name does.
fn decided_twins(ends: Map<Text, End>, used: Set<Ruling>) -> Map<Text, Text?> {
  var decided = Map<Text, Text?>()
  for ruling in used {
    if ruling is :keep_both(_, id, _) { decided[id] = none }
  }

  for id, end in ends { decided[id] = end.twin }
  decided
}

// `lost` has the reads of dropped fields, and `repeats` has the ids that would be run twice. Both
// were found apart from the grid, so this adds what it makes of their rulings to `crossed`.
pub fn find(
  left: [Step],
  right: [Step],
  book: Rulings,
  lost: [Clash],
  repeats: [Clash],
  edit crossed: Crossing,
) -> List<Clash> fails BadRuling {
  claim if succeeds and book.is_empty() { result == lost + (old crossed).clashes + repeats }
  claim every loss in lost {
    if succeeds and is_unruled(left, loss.left, right, loss.right, book) { result.has(loss) }
  }

  clashes = replace(edit crossed.clashes, [])
  if book.is_empty() { return lost + clashes + repeats }

  (left_authors, right_authors) = (book.authors(left), book.authors(right))
  var found = List<Clash>(), hidden = Set<Ruling>()
  for at, loss in lost {
    invariant every k in 0..at {
      if is_unruled(left, lost[k].left, right, lost[k].right, book) { found.has(lost[k]) }
    }

    if is_excused(loss, left, right, book, crossed) { continue }
    clash = Clash { ..loss, left: left_authors[loss.left], right: right_authors[loss.right] }
    (a, b) = (left[clash.left], right[clash.right])
    ruling = book.between(a.id, b.id) else {
      found.push(clash)
      continue
    }

    // An earlier conflict can keep these two from meeting in the grid until it's settled.
    if not crossed.used.has(ruling) and objection_to(ruling, a, b) is some(objection) {
      crossed.refusals.push(Refusal(clash.left, clash.right, ruling, objection))
    }

    hidden.add(ruling)
  }

  crossed.used.add_all(hidden)

  // The grid only passes over a ruling if its steps share an id.
  spec kept = found
  for each in clashes + repeats {
    invariant every loss in kept { found.has(loss) }

    clash = Clash { ..each, left: left_authors[each.left], right: right_authors[each.right] }
    if book.between(left[clash.left].id, right[clash.right].id) is some(ruling) {
      crossed.refusals.push(Refusal(clash.left, clash.right, ruling, :unfit(:same_id)))
    }

    found.push(clash)
  }

  if found.is_empty() and crossed.refusals.is_empty() {
    crossed.refusals = taken_ids(left, crossed.right, book) + taken_ids(right, crossed.left, book)
  }

  nearest = crossed.refusals.min_by(each => (each.distance, "{each.bad}"))
  if nearest is some(refusal) { fail refusal.bad }
  found
}

// Refuses each ruling that made a step whose id the installation would then have run twice.
fn taken_ids(own: [Step], adjusted: [Step?], book: Rulings) -> List<Refusal> {
  var ids = Set.of(own.map(step => step.id)), refusals = List<Refusal>()
  for id in adjusted.filter_map(step => step?.id) {
    if ids.has(id) and book.that_made(id) is some(ruling) {
      refusals.push(Refusal(0, 0, ruling, :taken_id(id)))
    }

    ids.add(id)
  }

  refusals
}

// One of these steps drops what the other reads, so only preferring the drop can settle it.
fn objection_to(ruling: Ruling, a: Step, b: Step) -> Objection? {
  if a.id == b.id { return :unfit(:same_id) }
  :prefer(_, over) = ruling else return :unfit(:dropped)
  loser = if over == a.id { a } else { b }
  if loser.action is :drop(path) { :lost(path) } else { none }
}

// Whether no ruling names the one of these two steps that isn't a drop, and any step that both
// branches have is unrelated: it's neither of the two, and no ruling bears on it.
pub spec fn is_unruled(left: [Step], i: Int, right: [Step], j: Int, book: Rulings) -> Bool {
  left.get(i) is some(a)
    and right.get(j) is some(b)
    and not book.names(if a.action is :drop(_) { b.id } else { a.id })
    and book.that_made(a.id) is none
    and book.that_made(b.id) is none
    and every step in left {
      if has_id(right, step.id) {
        step.id != a.id and step.id != b.id and not book.bears_on(step.id)
      }
    }
}
