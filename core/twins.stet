// Pairs up the steps that both branches made, whatever their ids.
//
// Two steps are twins if they have the same effect, and each branch has had it equally often
// before. Each branch is followed by itself, so no conflict between them can change the answer.

part of losses

// For each branch, the ids of the steps that have a twin, with a number that only the two share.
pub type Twins { left: Map<Text, Size>, right: Map<Text, Size> }

// What makes two steps twins: an effect and the time that a branch has had it, or that the steps
// with these ids met in the grid as one.
type Mark = effect(Effect, Int) | met(left: Text?, right: Text?)

// Both branches have to fit the schema. A ruling can change a step's effect or take it away, so a
// merge that has rulings passes the steps whose twins, or lack of one, the grid has decided.
pub fn find_twins(
  common: Schema,
  left: [Step],
  right: [Step],
  left_decided: Map<Text, Text?> = Map(),
  right_decided: Map<Text, Text?> = Map(),
) -> Twins {
  left_marks = Map.of_pairs(left_decided.map((id, twin) => (id, Mark.met(left: id, right: twin))))
  right_marks = Map.of_pairs(right_decided.map((id, twin) => (id, Mark.met(left: twin, right: id))))

  var known = Map<Mark, Size>()
  on_left = number_steps(common, left, left_marks, edit known)
  on_right = number_steps(common, right, right_marks, edit known)
  Twins { left: with_twins(on_left, on_right), right: with_twins(on_right, on_left) }
}

// `known` has a number for each mark, and gains new ones.
fn number_steps(
  common: Schema,
  steps: [Step],
  marks: Map<Text, Mark>,
  edit known: Map<Mark, Size>,
) -> Map<Text, Size> {
  var origins = common_origins(common), times = Map<Effect, Int>(), numbers = Map<Text, Size>()
  for step in steps {
    mark: Mark = if marks.get(step.id) is some(given) {
      given
    } else {
      // Only its id can make such a step the same as another, and it changes no field's origin.
      if pairs.feeds_on_itself(step.action) { continue }

      effect = effect_of(step.action, origins)
      times.increment(effect)
      :effect(effect, times[effect])
    }

    next = known.size
    number = known.get_or_insert(mark, next)
    numbers[step.id] = number
    _ = follow(edit origins, step.action, :twin(number))
  }

  numbers
}

fn with_twins(take numbers: Map<Text, Size>, others: Map<Text, Size>) -> Map<Text, Size> {
  shared = Set.of(others.values())
  numbers.retain((_, number) => shared.has(number))
  numbers
}
