// Decides which conflicts are left once the rulings have been carried out in the grid, and which
// rulings are faulty or unused.

part excuses

import ./crossing { Clash, Crossing }
import ./histories
import ./lanes { End }
import ./losses { Twins }
import ./meaning { has_id }
import ./rulings { BadRuling, Objection, Refusal, Ruling, Rulings }
import ./schemas { Schema }
import ./steps { Step }

// The steps that both branches made, once the rulings have been carried out.
pub fn twins(
  common: Schema,
  left: [Step],
  right: [Step],
  book: Rulings,
  crossed: Crossing,
) -> Twins {
  if book.is_empty() { return losses.find_twins(common, left, right) }

  on_left = decided_twins(crossed.left_ends, crossed.used)
  losses.find_twins(common, left, right, on_left, decided_twins(crossed.right_ends, crossed.used))
}

// A step that was given a new name no longer does what one with its old name does.
fn decided_twins(ends: Map<Text, End>, used: Set<Ruling>) -> Map<Text, Text?> {
  var decided = Map<Text, Text?>()
  for ruling in used {
    if ruling is :keep_both(_, id, _) { decided[id] = none }
  }

  for id, end in ends { decided[id] = end.twin }
  decided
}

// Each clash here is between the steps that a conflict would list, and not those that rulings made.
pub data Leftovers {
  clashes: List<Clash>,

  // The dropped reads whose two steps have a ruling. An earlier conflict may have kept those steps
  // from meeting in the grid.
  ruled_losses: List<(Clash, Ruling)> = [],
}

// `lost` has the reads of dropped fields, and `repeats` has the ids that would be run twice. Both
// were found apart from the grid.
pub fn find(
  left: [Step],
  right: [Step],
  book: Rulings,
  lost: [Clash],
  repeats: [Clash],
  crossed: Crossing,
) -> Leftovers {
  claim if book.is_empty() { result.clashes == lost + crossed.clashes + repeats }
  claim every loss in lost {
    if is_unruled(left, loss.left, right, loss.right, book) { result.clashes.has(loss) }
  }

  if book.is_empty() {
    return Leftovers { clashes: lost + crossed.clashes + repeats }
  }

  (on_left, on_right) = (histories.listed_as(left, book), histories.listed_as(right, book))
  var clashes = List<Clash>(), ruled_losses = List<(Clash, Ruling)>()
  for at, loss in lost {
    invariant every k in 0..at {
      if is_unruled(left, lost[k].left, right, lost[k].right, book) { clashes.has(lost[k]) }
    }

    if is_excused(loss, left, right, book, crossed) { continue }
    clash = renumbered(loss, on_left, on_right)
    if book.between(left[clash.left].id, right[clash.right].id) is some(ruling) {
      ruled_losses.push((clash, ruling))
    } else {
      clashes.push(clash)
    }
  }

  others = (crossed.clashes + repeats).map(clash => renumbered(clash, on_left, on_right))
  Leftovers { clashes: clashes + others, ruled_losses }
}

fn renumbered(clash: Clash, on_left: [Size], on_right: [Size]) -> Clash {
  Clash { ..clash, left: on_left[clash.left], right: on_right[clash.right] }
}

// The rulings whose steps don't conflict, in the grid or apart from it.
pub fn Leftovers.unused(self, all: [Ruling], crossed: Crossing) -> List<Ruling> {
  on_losses = Set.of(@ruled_losses.map(((_, ruling)) => ruling))
  rulings.sorted(all.filter(ruling => not crossed.used.has(ruling) and not on_losses.has(ruling)))
}

// Of the faulty rulings, the one whose steps come earliest.
pub fn Leftovers.refusal(
  self,
  left: [Step],
  right: [Step],
  book: Rulings,
  crossed: Crossing,
) -> BadRuling? {
  if book.is_empty() { return none }

  var refusals = crossed.refusals + @refusals_outside_grid(left, right, book, crossed.used)

  // The catch-up lists only mean something once nothing else is wrong.
  if @clashes.is_empty() and refusals.is_empty() {
    refusals = taken_ids(left, crossed.right, book) + taken_ids(right, crossed.left, book)
  }

  refusals.min_by(each => (each.distance, "{each.bad}"))?.bad
}

// Weighs the rulings that the grid didn't carry out, though their steps conflict.
fn Leftovers.refusals_outside_grid(
  self,
  left: [Step],
  right: [Step],
  book: Rulings,
  used: Set<Ruling>,
) -> List<Refusal> {
  var refusals = List<Refusal>()
  for (loss, ruling) in @ruled_losses {
    if used.has(ruling) { continue }
    objection = objection_to(ruling, left[loss.left], right[loss.right]) else continue
    refusals.push(Refusal(loss.left, loss.right, ruling, objection))
  }

  // A clash is only left with a ruling if its steps share an id.
  for clash in @clashes {
    ruling = book.between(left[clash.left].id, right[clash.right].id) else continue
    refusals.push(Refusal(clash.left, clash.right, ruling, :unfit(:same_id)))
  }

  refusals
}

// Refuses each ruling that made a step whose id the installation would then have run twice.
fn taken_ids(own: [Step], adjusted: [Step?], book: Rulings) -> List<Refusal> {
  var ids = Set.of(own.map(step => step.id)), refusals = List<Refusal>()
  for id in adjusted.filter_map(step => step?.id) {
    if ids.has(id) and book.that_made(id) is some(ruling) {
      refusals.push(Refusal(0, 0, ruling, :taken_id(id)))
    }

    ids.add(id)
  }

  refusals
}

// One of these steps drops what the other reads, so only preferring the drop can settle it.
fn objection_to(ruling: Ruling, a: Step, b: Step) -> Objection? {
  if a.id == b.id { return :unfit(:same_id) }
  :prefer(_, over) = ruling else return :unfit(:dropped)
  loser = if over == a.id { a } else { b }
  if loser.action is :drop(path) { :lost(path) } else { none }
}

// Whether no ruling names the one of these two steps that isn't a drop, and any step that both
// branches have is unrelated: it's neither of the two, and no ruling bears on it.
pub spec fn is_unruled(left: [Step], i: Int, right: [Step], j: Int, book: Rulings) -> Bool {
  left.get(i) is some(a)
    and right.get(j) is some(b)
    and not book.names(if a.action is :drop(_) { b.id } else { a.id })
    and book.that_made(a.id) is none
    and book.that_made(b.id) is none
    and every step in left {
      if has_id(right, step.id) {
        step.id != a.id and step.id != b.id and not book.bears_on(step.id)
      }
    }
}
