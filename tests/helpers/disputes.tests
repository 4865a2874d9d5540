// Random branches, with random rulings on their conflicts.

import catchup { Action, BadRuling, Conflict, Outcome, Ruling, Step }
import random
import ./action_pools { busy_actions, group_actions }
import ./branches { Branch, for_busy_branches, for_close_branches, for_random_branches }
import ./model

pub type Answer = answered(Outcome) | refused(BadRuling)

pub fn answer(left: [Step], right: [Step], rulings: [Ruling]) -> Answer {
  schema = model.common_schema() catch problem { panic("{problem}") }
  :answered(catchup.merge_with_rulings(schema, left, right, rulings) catch e {
    match e {
      BadRuling(bad) => return :refused(bad)
      catchup.BadBranch(bad) => panic("{bad}")
    }
  })
}

pub data Dispute { left: Branch, right: Branch, rulings: List<Ruling> = [] }

pub fn Dispute.answer(self) -> Answer { answer(@left.steps, @right.steps, @rulings) }

// Each ruling that could be made on a conflict, in a random order.
fn candidates(conflict: Conflict, edit rng: random.Rng) -> List<Ruling> {
  var all = List<Ruling>()
  for (a, b) in [(conflict.left.id, conflict.right.id), (conflict.right.id, conflict.left.id)] {
    name = ["a", "m", "n", "p", "q", "r"][rng.below(6)]
    all += [:prefer(a, b), :keep_both(a, b, name), :recompute(b, a)]
  }

  rng.shuffle(edit all)
  all
}

// Rules on one conflict after another, mostly the first, until none is left or one can't be
// settled. `check` sees each list of rulings that's tried, even those that are refused.
pub fn Dispute.argue(edit self, edit rng: random.Rng, check: fn(Dispute, Answer)) {
  var current = @answer()
  while current is :answered(:conflicts(found)) {
    conflict = found[if rng.below(4) == 0 { rng.below(found.size) } else { 0 }]
    count = @rulings.size
    for ruling in candidates(conflict, edit rng) {
      @rulings.push(ruling)
      current = @answer()
      check(self, current)
      if current is :answered(_) { break }
      @rulings.truncate(count)
    }
  }
}

pub fn for_disputes(seed: u32, check: fn(Dispute, Answer)) {
  var rng = random.new(~seed), all = List<Dispute>()
  for_random_branches(seed, (left, right, _) => all.push(Dispute { left, right }))
  for_close_branches(seed, ("l", "r"), (left, right, _) => all.push(Dispute { left, right }))
  for actions in [busy_actions, group_actions] {
    for_busy_branches(seed, actions, (left, right, _) => all.push(Dispute { left, right }))
  }

  for edit dispute in all { dispute.argue(edit rng, check) }
}

pub fn for_busy_disputes(seed: u32, actions: [Action], check: fn(Dispute, Answer)) {
  var rng = random.new(~seed)
  for_busy_branches(seed, actions, (left, right, _) => {
    var dispute = Dispute { left, right }
    dispute.argue(edit rng, check)
  })
}

pub Dispute is Shown {
  fn text(self) -> Text {
    "{@left.steps.map(step => "{step}")}\n{@right.steps.map(step => "{step}")}\n{@rulings.map(ruling => "{ruling}")}"
  }
}
