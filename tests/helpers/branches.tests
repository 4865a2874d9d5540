// Random branches, each with the model's account of what its steps did.

import catchup { Action, CatchUp, Outcome, Schema, Step }
import random
import ./action_pools { add_actions, group_actions }
import ./model { Effect, Model }

// A branch's steps, what each one did, and the record that they left.
pub data Branch { steps: List<Step> = [], effects: List<Effect> = [], state: Model }

pub fn Branch.has(self, id: Str) -> Bool { @steps.any(step => step.id == id) }

pub fn Branch.try_step(edit self, take step: Step) {
  if @has(step.id) { return }
  @effects.push(@state.run(step) else return)
  @steps.push(step)
}

pub fn Branch.of(steps: [Step]) -> Branch {
  var branch = Branch { state: model.common() }
  for step in steps { branch.try_step(step) }
  branch
}

pub fn Branch.agrees_with(self, other: Branch) -> Bool {
  @state.description() == other.state.description() and @state.record() == other.state.record()
}

// Adds up to five steps. Some are the other branch's, with or without their ids.
pub fn Branch.grow(edit self, prefix: Str, other: [Step], edit rng: random.Rng) {
  target = @steps.size + rng.below(6)
  while @steps.size < target {
    var step = Step { id: "{prefix}{@steps.size}", action: @state.random_action(edit rng) }
    if rng.below(5) == 0 and rng.choice(other) is some(picked) {
      step = if rng.below(2) == 0 { picked } else { Step { ..step, action: picked.action } }
    }

    @try_step(step)
  }
}

pub fn for_random_branches(seed: u32, check: fn(Branch, Branch, Outcome)) {
  var rng = random.new(seed)
  for _ in 0..20 {
    var left = Branch { state: model.common() }, right = Branch { state: model.common() }
    left.grow("l", [], edit rng)
    right.grow("r", left.steps, edit rng)
    check(left, right, merge(left.steps, right.steps))
  }
}

// With so few actions to choose from, both branches often add a field that one then drops or reads.
// A step's id is its branch's prefix and its position.
pub fn for_close_branches(seed: u32, prefixes: (Str, Str), check: fn(Branch, Branch, Outcome)) {
  var rng = random.new(seed)
  for _ in 0..20 {
    left = close_branch(prefixes.0, edit rng)
    right = close_branch(prefixes.1, edit rng)
    check(left, right, merge(left.steps, right.steps))
  }
}

fn close_branch(prefix: Str, edit rng: random.Rng, actions: [Action] = add_actions) -> Branch {
  var branch = Branch { state: model.common() }
  for _ in 0..rng.below(16) {
    action = actions[rng.below(actions.size)]
    branch.try_step(Step { id: "{prefix}{branch.steps.size}", action })
  }

  branch
}

pub fn for_busy_branches(seed: u32, actions: [Action], check: fn(Branch, Branch, Outcome)) {
  var rng = random.new(seed)
  for _ in 0..20 {
    left = close_branch("l", edit rng, actions)
    right = close_branch("r", edit rng, actions)
    check(left, right, merge(left.steps, right.steps))
  }
}

// Random branches of any steps, and then some that keep passing groups.
pub fn for_varied_branches(seed: u32, check: fn(Branch, Branch, Outcome)) {
  for_random_branches(seed, check)
  for_busy_branches(seed, group_actions, check)
}

pub fn merge(left: [Step], right: [Step]) -> Outcome {
  catchup.merge(model.common_schema(), left, right) catch bad { panic("{bad}") }
}

pub fn Branch.caught_up(self, catch_up: CatchUp) -> Branch {
  var branch = self
  for step in catch_up.steps { branch.try_step(step) }
  expect branch.steps == @steps + catch_up.steps  // Each made sense, and had a new id.
  branch
}

// Adds new work to both branches, and returns just that work.
pub fn work_on(
  edit left: Branch,
  edit right: Branch,
  edit rng: random.Rng,
) -> (List<Step>, List<Step>) {
  left_size = left.steps.size
  right_size = right.steps.size
  left.grow("new-l", [], edit rng)
  right.grow("new-r", left.steps[left_size..], edit rng)
  (left.steps[left_size..], right.steps[right_size..])
}

// After a conflict, how far a move is followed depends on how many groups there have ever been. So
// this gives the schema spare ones, until it has as many as the common schema and these steps.
pub fn with_groups_of(schema: Schema, steps: [Step]) -> Schema {
  ever = model.common().nodes.count(node => node.value is none)
    + steps.count(step => step.action is :add_group(_))
  spare = ever - schema.paths().count(path => schema.get(path) is some(:group))
  schema.after(List.filled_by(spare, i => Step {
    id: "{i}",
    action: :add_group("spare{i}"),
  })) catch bad {
    panic("{bad}")
  }
}
