// Decides which conflicts are left, once the rulings have been carried out in the grid.

import ./crossing { Clash, Crossing, Refusal }
import ./lanes { End }
import ./rulings { BadRuling, Objection, Ruling, Rulings }
import ./steps { Step }

// `lost` has the reads of dropped fields, and `repeats` has the ids that would be run twice. Both
// were found apart from the grid, so this adds what it makes of their rulings to `crossed`.
pub fn find(
  left: [Step],
  right: [Step],
  book: Rulings,
  lost: [Clash],
  repeats: [Clash],
  edit crossed: Crossing,
) -> List<Clash> fails BadRuling {
  if book.is_empty() { return lost + crossed.clashes + repeats }

  var found = List<Clash>()
  for clash in lost.filter(each => not is_excused(each, left, right, crossed)) {
    (a, b) = (left[clash.left], right[clash.right])
    ruling = book.between(a.id, b.id) else {
      found.push(clash)
      continue
    }

    // An earlier conflict can keep these two from meeting in the grid until it's settled.
    if not crossed.used.has(ruling) and objection_to(ruling, a, b) is some(objection) {
      crossed.refusals.push(Refusal(clash.left, clash.right, ruling, objection))
    }

    crossed.used.add(ruling)
  }

  // The grid only passes over a ruling if its steps share an id.
  for clash in crossed.clashes + repeats {
    if book.between(left[clash.left].id, right[clash.right].id) is some(ruling) {
      crossed.refusals.push(Refusal(clash.left, clash.right, ruling, :unfit(:same_id)))
    }

    found.push(clash)
  }

  nearest = crossed.refusals.min_by(each => (each.distance, "{each.bad}"))
  if nearest is some(refusal) { fail refusal.bad }
  found
}

// Whether a ruling had taken the reading step out of the grid by the time that it came to the drop.
fn is_excused(loss: Clash, left: [Step], right: [Step], crossed: Crossing) -> Bool {
  if left[loss.left].action is :drop(_) {
    crossed.right_ends.get(right[loss.right].id) is some(end) and end.cell.left <= loss.left
  } else {
    crossed.left_ends.get(left[loss.left].id) is some(end) and end.cell.right <= loss.right
  }
}

// One of these steps drops what the other reads, so only preferring the drop can settle it.
fn objection_to(ruling: Ruling, a: Step, b: Step) -> Objection? {
  if a.id == b.id { return :unfit(:same_id) }
  :prefer(_, over) = ruling else return :unfit(:dropped)
  loser = if over == a.id { a } else { b }
  if loser.action is :drop(path) { :lost(path) } else { none }
}
