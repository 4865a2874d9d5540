// Random branches, each with the model's account of what its steps did.

import catchup { Action, CatchUp, Outcome, Step }
import random
import ./model { Effect, Model }

// A branch's steps, what each one did, and the record that they left.
pub data Branch { steps: List<Step> = [], effects: List<Effect> = [], state: Model }

pub fn Branch.has(self, id: Str) -> Bool { @steps.any(step => step.id == id) }

pub fn Branch.try_step(edit self, take step: Step) {
  if @has(step.id) { return }
  @effects.push(@state.run(step) else return)
  @steps.push(step)
}

pub fn Branch.of(steps: [Step]) -> Branch {
  var branch = Branch { state: model.common() }
  for step in steps { branch.try_step(step) }
  branch
}

pub fn Branch.agrees_with(self, other: Branch) -> Bool {
  @state.description() == other.state.description() and @state.record() == other.state.record()
}

// Adds up to five steps. Some are the other branch's, with or without their ids.
pub fn Branch.grow(edit self, prefix: Str, other: [Step], edit rng: random.Rng) {
  target = @steps.size + rng.below(6)
  while @steps.size < target {
    var step = Step { id: "{prefix}{@steps.size}", action: @state.random_action(edit rng) }
    if rng.below(5) == 0 and rng.choice(other) is some(picked) {
      step = if rng.below(2) == 0 { picked } else { Step { ..step, action: picked.action } }
    }

    @try_step(step)
  }
}

pub fn for_random_branches(seed: u32, check: fn(Branch, Branch, Outcome)) {
  var rng = random.new(seed)
  for _ in 0..20 {
    var left = Branch { state: model.common() }, right = Branch { state: model.common() }
    left.grow("l", [], edit rng)
    right.grow("r", left.steps, edit rng)
    check(left, right, merge(left.steps, right.steps))
  }
}

const few_actions: List<Action> = [
  :add("n", :json, :field("a")),
  :add("n", :json, :constant(:null)),
  :add("m", :json, :field("n")),
  :add("m", :json, :field("a")),
  :set("n", :json, :call("f", ["n"])),
  :add_group("m"),
  :move("n", "m"),
  :move("n", "m.n"),
  :move("m", "n"),
  :drop("n"),
  :drop("m"),
  :drop("a"),
]

// With so few actions to choose from, both branches often add a field that one then drops or reads.
// A step's id is its branch's prefix and its position.
pub fn for_close_branches(seed: u32, prefixes: (Str, Str), check: fn(Branch, Branch, Outcome)) {
  var rng = random.new(seed)
  for _ in 0..20 {
    left = close_branch(prefixes.0, edit rng)
    right = close_branch(prefixes.1, edit rng)
    check(left, right, merge(left.steps, right.steps))
  }
}

fn close_branch(prefix: Str, edit rng: random.Rng, actions: [Action] = few_actions) -> Branch {
  var branch = Branch { state: model.common() }
  for _ in 0..rng.below(16) {
    action = actions[rng.below(actions.size)]
    branch.try_step(Step { id: "{prefix}{branch.steps.size}", action })
  }

  branch
}

// Steps that keep changing and reading the same few fields, under the same few names.
pub const busy_actions: List<Action> = [
  :set("a", :json, :constant(:text("0"))),
  :set("a", :json, :call("f", ["a"])),
  :set("a", :json, :call("f", ["ab"])),
  :set("ab", :json, :call("g", ["h.e"])),
  :set("ab", :json, :constant(:null)),
  :set("n", :json, :call("g", ["n", "a"])),
  :set("n", :json, :call("f", ["a"])),
  :set("h.e", :json, :field("n")),
  :add("n", :json, :call("f", ["a"])),
  :add("n", :text, :field("a")),
  :add("m", :json, :call("g", ["n", "a"])),
  :add("m", :json, :call("f", ["ab"])),
  :add("h.n", :json, :field("m")),
  :move("a", "h.n"),
  :move("h.n", "a"),
  :move("ab", "n"),
  :move("n", "ab"),
  :move("h.e", "m"),
  :move("g", "h.n"),
  :move("h", "g.n"),
  :drop("n"),
  :drop("h"),
]

// Steps that keep passing the same few groups, and changing what's in them.
pub const group_actions: List<Action> = [
  :add("n", :json, :call("f", ["g"])),
  :add("g.n", :json, :call("f", ["g"])),
  :add("g.k.n", :json, :call("g", ["g.k", "a"])),
  :add("g.m", :json, :field("g.a")),
  :add("m", :json, :call("g", ["h", "g.n"])),
  :set("a", :json, :call("f", ["g.k"])),
  :set("a", :json, :constant(:null)),
  :set("g.a", :json, :call("f", ["g"])),
  :set("g.a", :json, :constant(:text("0"))),
  :set("g.n", :json, :call("f", ["g"])),
  :set("g.k.d", :json, :call("f", ["g.k.d"])),
  :set("h.e", :json, :call("f", ["g"])),
  :add_group("g.m"),
  :move("g.n", "n"),
  :move("g.k", "h.k"),
  :move("h.k", "g.k"),
  :move("g.a", "g.m"),
  :move("h", "m"),
  :drop("g.n"),
  :drop("g.k"),
]

// Steps that keep setting one field, often just as the other branch does.
pub const set_actions: List<Action> = [
  :set("a", :json, :constant(:text("0"))),
  :set("a", :json, :call("f", ["a"])),
  :set("a", :json, :call("f", ["ab"])),
  :set("ab", :json, :constant(:null)),
  :set("n", :json, :constant(:text("0"))),
  :set("n", :json, :call("f", ["n"])),
  :add("n", :json, :call("f", ["a"])),
  :move("a", "n"),
  :drop("n"),
]

// Steps that keep renaming fields to the same names and back, so that a ruling often does their
// work.
pub const rename_actions: List<Action> = [
  :move("a", "n"),
  :move("n", "a"),
  :move("ab", "n"),
  :move("n", "ab"),
  :move("n", "m"),
  :add("n", :json, :constant(:null)),
  :drop("a"),
  :drop("ab"),
  :drop("m"),
]

pub fn for_busy_branches(seed: u32, actions: [Action], check: fn(Branch, Branch, Outcome)) {
  var rng = random.new(seed)
  for _ in 0..20 {
    left = close_branch("l", edit rng, actions)
    right = close_branch("r", edit rng, actions)
    check(left, right, merge(left.steps, right.steps))
  }
}

// Random branches of any steps, and then some that keep passing groups.
pub fn for_varied_branches(seed: u32, check: fn(Branch, Branch, Outcome)) {
  for_random_branches(seed, check)
  for_busy_branches(seed, group_actions, check)
}

pub fn merge(left: [Step], right: [Step]) -> Outcome {
  catchup.merge(model.common_schema(), left, right) catch bad { panic("{bad}") }
}

pub fn Branch.caught_up(self, catch_up: CatchUp) -> Branch {
  var branch = self
  for step in catch_up.steps { branch.try_step(step) }
  expect branch.steps == @steps + catch_up.steps  // Each made sense, and had a new id.
  branch
}

// Whether one step changes a field that the other reads, or what's in a group that it passes.
pub fn changes_input(a: Effect, b: Effect) -> Bool {
  read = b.reads + b.members
  a.writes.any(id => read.has(id))
    or (a.moved is some(id) and b.members.has(id))
    or (a.placed is some((parent, _)) and read.has(parent))
}

// The fields that a step reads, writes or moves, and the group in which it puts one.
pub fn subjects(effect: Effect) -> List<Text> {
  var ids = effect.reads + effect.members + effect.writes
  if effect.moved is some(id) { ids.push(id) }
  if effect.placed is some((parent, _)) { ids.push(parent) }
  ids
}
