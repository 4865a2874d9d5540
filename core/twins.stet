// Pairs up the steps that both branches made, whatever their ids.
//
// Two steps are twins if they have the same effect, and each branch has had it equally often
// before. Each branch is followed by itself, so no conflict between them can change the answer.

part of losses

// For each branch, the ids of the steps that have a twin, with a number that only the two share.
pub type Twins { left: Map<Text, Size>, right: Map<Text, Size> }

// Both branches have to fit the schema.
pub fn find_twins(common: Schema, left: [Step], right: [Step]) -> Twins {
  var known = Map<(Effect, Int), Size>()
  on_left = number_steps(common, left, edit known)
  on_right = number_steps(common, right, edit known)
  Twins { left: with_twins(on_left, on_right), right: with_twins(on_right, on_left) }
}

// `known` has a number for each effect and each time that a branch has had it, and gains new ones.
fn number_steps(
  common: Schema,
  steps: [Step],
  edit known: Map<(Effect, Int), Size>,
) -> Map<Text, Size> {
  var origins = common_origins(common), times = Map<Effect, Int>(), numbers = Map<Text, Size>()
  for step in steps {
    // Only its id can make such a step the same as another, and it changes no field's origin.
    if pairs.feeds_on_itself(step.action) { continue }

    effect = effect_of(step.action, origins)
    times.increment(effect)
    next = known.size
    number = known.get_or_insert((effect, times[effect]), next)
    numbers[step.id] = number
    _ = follow(edit origins, step.action, :twin(number))
  }

  numbers
}

fn with_twins(take numbers: Map<Text, Size>, others: Map<Text, Size>) -> Map<Text, Size> {
  shared = Set.of(others.values())
  numbers.retain((_, number) => shared.has(number))
  numbers
}
