// Takes each step of one branch past each step of the other.
//
// Picture a grid, with a row for each left step and a column for each right one. The two steps that
// meet in a cell have each been adjusted for all that the other's branch did earlier, so they start
// from the same schema, and can be compared as a pair.

import ./pairs { Reason }
import ./steps { Step }

// Two steps that conflict, by their positions in the two branches.
pub data Clash { left: Size, right: Size, reason: Reason }

pub data Crossing {
  // Each branch's steps, as they'd run after all of the other's, or none where the other has done
  // their work. They only mean that if there are no clashes.
  left: List<Step?>,
  right: List<Step?>,
  clashes: List<Clash>,
  left_ids: Map<Text, Text>,  // For each right step that's the same as a left one, that one's id.
}

pub fn cross(left: [Step], right: [Step]) -> Crossing {
  var rows = List<Step?>(), columns = right.map(step => some(step))
  var clashes = List<Clash>(), left_ids = Map<Text, Text>()
  for i, step in left {
    var row: Step? = step
    for j in 0..columns.size {
      match pairs.adjust(edit row, edit columns[j]) {
        :conflict(reason) => clashes.push(Clash { left: i, right: j, reason })
        :same => left_ids[right[j].id] = step.id
        :independent | :left_leads | :right_leads | :left_covers | :right_covers => {}
      }
    }

    rows.push(row)
  }

  Crossing { left: rows, right: columns, clashes, left_ids }
}
