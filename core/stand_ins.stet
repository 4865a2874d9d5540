// Supports one rare kind of history that an earlier version saved.
//
// If a ruling recomputes a step after a set, and so overwrites it, that set isn't the same step as
// a later one with the same action. An earlier version took it to be, and let the later one stand
// in for it. That left a history with the step that overwrites the set, but not the set itself.
// Against such a history, the two sets have to go on counting as one.

import ./histories
import ./lanes { Lane }
import ./rulings { Ruling, Rulings }
import ./steps { Step }

// Before the grid is crossed, finds the sets of `history` that have a stand-in in `other`, and lets
// them count as one with it. Returns their ids, for `restore`.
pub fn admit(edit own: [Lane], history: [Step], other: [Step]) -> Set<Text> {
  var replaced = Set<Text>()
  if not own.any(lane => lane.any(piece => piece.is_overwritten)) { return replaced }

  other_ids = Set.of(other.map(step => step.id))
  for id, overwriter in histories.overwriters(history) {
    if other_ids.has(overwriter) and not other_ids.has(id) { replaced.add(id) }
  }

  for edit lane in own {
    for edit piece in lane {
      if replaced.has(piece.id) { piece.is_overwritten = false }
    }
  }

  replaced
}

// A stand-in was overwritten in its set's place. If a ruling prefers it to that set, its work has
// to be put back there, under a new id. This does so after the grid is crossed, and returns those
// rulings.
pub fn restore(edit own: [Lane], replaced: Set<Text>, book: Rulings) -> List<Ruling> {
  var preferring = Map<Text, Ruling>(), used = List<Ruling>()
  for edit lane in own {
    for edit piece in lane {
      if replaced.has(piece.id) and piece.end?.twin is some(twin) {
        ruling = Ruling.prefer(twin, over: piece.id)
        if book.between(twin, piece.id) == ruling { preferring[twin] = ruling }
      } else if piece.step is some(step) and preferring.get(piece.id) is some(ruling) {
        piece.step = Step { ..step, id: ruling.id_for(:undone, ruling.ids().1) }
        used.push(ruling)
      }
    }
  }

  used
}
