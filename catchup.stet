// Merges two branches of migrations to one record schema.
//
// Give `merge` the common schema and both lists of steps. It returns a catch-up list for the
// installations that ran each branch, or the pairs of steps that conflict. To settle those, give
// `merge_with_rulings` a ruling for each.

pub module

import ./core/crossing { Clash }
import ./core/lanes { End }
import ./core/leftovers
import ./core/losses
import ./core/meaning { alike, builds_on_itself, has_id, has_no_repeats, keeps_id, run_all }
import ./core/pairs
import ./core/paths
import ./core/records
import ./core/rulings as ruled { Rulings }
import ./core/schemas
import ./core/steps
import ./core/types

pub type Path = paths.Path
pub type Type = types.Type
pub type Schema = schemas.Schema
pub type Entry = schemas.Entry
pub type Problem = schemas.Problem
pub type BadStep = schemas.BadStep
pub type Source = steps.Source
pub type Action = steps.Action
pub type Step = steps.Step
pub type Reason = pairs.Reason
pub type Ruling = ruled.Ruling
pub type Objection = ruled.Objection
pub type BadRuling = ruled.BadRuling
pub type Converter = records.Converter
pub type BadRecord = records.BadRecord

pub type Outcome = merged(Plan) | conflicts(List<Conflict>)

// `schema` is where both catch-up lists lead. `left` is for an installation that ran the left
// branch. `unused` has the rulings whose steps don't conflict, or aren't there.
pub data Plan { schema: Schema, left: CatchUp, right: CatchUp, unused: List<Ruling> = [] }

pub data CatchUp {
  from: Schema,  // The schema that the installation has now.

  // The other branch's steps that it has to run, adjusted, in their own order, and any steps that
  // rulings made for it.
  steps: List<Step>,

  already_done: List<Text>,    // The ids of others, whose work it did under another id.
  overruled: List<Text> = [],  // The ids of those that rulings overruled.
}

// The steps are as their authors wrote them.
pub data Conflict { left: Step, right: Step, reason: Reason }

pub type Side = left | right

// A branch whose steps can't run on the common schema, even by themselves.
pub data BadBranch { side: Side, cause: BadStep }

// The move that gives a field or a group a new name, and leaves it where it is.
pub fn rename(path: Str, name: Str) -> Action { steps.rename(path, name) }

// Conflicts are listed in the order of their left steps, and then of their right ones.
pub fn merge(common: Schema, left: [Step], right: [Step]) -> Outcome fails BadBranch {
  // Both installations end up with the same types and values at the same paths.
  claim if succeeds and result is :merged(plan) {
    alike(left + plan.left.steps, right + plan.right.steps)
  }

  // Each catch-up list starts from its own branch's schema, and both lead to the plan's.
  claim if succeeds and result is :merged(plan) {
    common.leads_to(left, plan.left.from)
      and common.leads_to(left + plan.left.steps, plan.schema)
      and common.leads_to(right, plan.right.from)
      and common.leads_to(right + plan.right.steps, plan.schema)
  }

  // No step is applied twice.
  claim if succeeds and result is :merged(plan) {
    has_no_repeats(left + plan.left.steps) and has_no_repeats(right + plan.right.steps)
  }

  // No step is left out without a word.
  claim if succeeds and result is :merged(plan) {
    plan.left.accounts_for(right, left)
      and plan.right.accounts_for(left, right)
      and plan.left.overruled.is_empty()
      and plan.right.overruled.is_empty()
  }

  // A step that builds on its field's old value is never taken for another step, and skipped.
  claim if succeeds and result is :merged(plan) {
    plan.left.runs_each_builder(right, left) and plan.right.runs_each_builder(left, right)
  }

  // A drop of something that the other branch reads is a conflict that names both steps.
  // - Which steps with different ids count as one is left to `find_twins`, and is only tested.
  claim if succeeds {
    spec twins = losses.find_twins(common, left, right)
    every i, a in left {
      every j, b in right {
        if losses.is_loss(common, left, right, twins, i, j) {
          result is :conflicts(found)
            and found.has(Conflict { left: a, right: b, reason: :dropped })
        }
      }
    }
  }

  // Each conflict has a step of each branch, as its author wrote it, and no pair is listed twice.
  claim if succeeds and result is :conflicts(found) {
    not found.is_empty() and is_listing(found, left, right)
  }

  merge_with_rulings(common, left, right, []) catch BadRuling(_) { panic("there are no rulings") }
}

// Merges as `merge` does, and settles each conflict that has a ruling. The rulings can be in any
// order. Keep them, and pass them to every later merge of these branches.
pub fn merge_with_rulings(common: Schema, left: [Step], right: [Step], rulings: [Ruling]) -> Outcome
    fails BadBranch | BadRuling {
  // Both installations end up with the same fields, which hold the same values.
  claim if succeeds and result is :merged(plan) {
    common.leads_to(left, plan.left.from)
      and common.leads_to(left + plan.left.steps, plan.schema)
      and common.leads_to(right, plan.right.from)
      and common.leads_to(right + plan.right.steps, plan.schema)
      and records.same_fields(common, left + plan.left.steps, right + plan.right.steps)
  }

  // No id is run twice, and no step is left out without a word.
  claim if succeeds and result is :merged(plan) {
    has_no_repeats(left + plan.left.steps)
      and has_no_repeats(right + plan.right.steps)
      and plan.left.accounts_for(right, left)
      and plan.right.accounts_for(left, right)
  }

  // Until the branches have met, a drop of something that the other reads stays a conflict, unless
  // a ruling names the reading step. An unrelated step that's in both doesn't mean that they have.
  claim if succeeds and Rulings(rulings) returns book {
    spec twins =
      leftovers.twins(common, left, right, book, crossing.cross(common, left, right, book))
    every i, a in left {
      every j, b in right {
        if losses.is_loss(common, left, right, twins, i, j)
            and (rulings.is_empty() or leftovers.is_unruled(left, i, right, j, book)) {
          result is :conflicts(found)
            and found.has(Conflict { left: a, right: b, reason: :dropped })
        }
      }
    }
  }

  claim if succeeds and result is :conflicts(found) {
    not found.is_empty() and is_listing(found, left, right)
  }

  // With no rulings, the rest of what `merge` claims holds too.
  claim if succeeds and rulings.is_empty() and result is :merged(plan) {
    alike(left + plan.left.steps, right + plan.right.steps)
      and plan.left.runs_each_builder(right, left)
      and plan.right.runs_each_builder(left, right)
      and plan.left.overruled.is_empty()
      and plan.right.overruled.is_empty()
  }

  left_schema = common.after(left) catch cause { fail BadBranch { side: :left, cause } }
  right_schema = common.after(right) catch cause { fail BadBranch { side: :right, cause } }
  book = Rulings(rulings)

  crossed = crossing.cross(common, left, right, book)
  twins = leftovers.twins(common, left, right, book, crossed)
  lost = losses.find(common, left, right, twins)
  remaining = leftovers.find(left, right, book, lost, repeats(left, right, crossed), crossed)
  if remaining.refusal(left, right, book, crossed) is some(bad) { fail bad }

  clashes = remaining.clashes
  prove every i in 0..left.size {
    every j in 0..right.size {
      if losses.is_loss(common, left, right, twins, i, j)
          and (rulings.is_empty() or leftovers.is_unruled(left, i, right, j, book)) {
        any clash in clashes {
          clash.left == i and clash.right == j and clash.reason is :dropped
        }
      }
    }
  }

  if not clashes.is_empty() { return :conflicts(conflicts(clashes, left, right)) }

  for_left = catch_up(left_schema, left, right, crossed.right, crossed.right_ends)
  for_right = catch_up(right_schema, right, left, crossed.left, crossed.left_ends)
  prove if rulings.is_empty() {
    has_no_repeats(left + for_left.steps) and has_no_repeats(right + for_right.steps)
  } by {
    meaning.runs_once(left, right, crossed.right)
    meaning.runs_once(right, left, crossed.left)
  }

  (schema, right_result) = (for_left.result(), for_right.result())
  proof schemas.leads_on(common, left, for_left.from, for_left.steps, schema)

  // The same, for the other route.
  proof schemas.leads_on(common, right, for_right.from, for_right.steps, right_result)
  if schema != right_result { panic("both catch-up lists lead to the same schema") }
  proof schemas.leads_to_equal(common, right + for_right.steps, right_result, schema)

  // Without rulings, this is proved of the grid.
  if not rulings.is_empty()
      and not records.routes_agree(common, left + for_left.steps, right + for_right.steps) {
    panic("both catch-up lists lead to the same records")
  }

  unused = remaining.unused(rulings, crossed)
  :merged(Plan { schema, left: for_left, right: for_right, unused })
}

// A step that's in both branches has to cancel out, or someone would run it a second time.
fn repeats(left: [Step], right: [Step], crossed: crossing.Crossing) -> List<Clash> {
  claim if result.is_empty() {
    every step in crossed.left + crossed.right {
      if step is some(kept) { not (has_id(left, kept.id) and has_id(right, kept.id)) }
    }
  }

  to_run = Set.of((crossed.left + crossed.right).filter_map(step => step?.id))
  positions = steps.positions(right)
  var clashes = List<Clash>()
  for i, step in left {
    j = positions.get(step.id) else continue
    if to_run.has(step.id) { clashes.push(Clash { left: i, right: j, reason: :same_id }) }
  }

  clashes
}

fn conflicts(clashes: [Clash], left: [Step], right: [Step]) -> List<Conflict> {
  proved require has_no_repeats(left), has_no_repeats(right)
  claim result.is_empty() == clashes.is_empty() and is_listing(result, left, right)
  claim every clash in clashes {
    if clash.reason is :dropped {
      left.get(clash.left) is some(a)
        and right.get(clash.right) is some(b)
        and result.has(Conflict { left: a, right: b, reason: :dropped })
    }
  }

  crossing.distinct(clashes).map(clash => Conflict {
    left: left[clash.left],
    right: right[clash.right],
    reason: clash.reason,
  })
}

fn catch_up(
  take from: Schema,
  own: [Step],
  other: [Step],
  adjusted: [Step?],
  ends: Map<Text, End>,
) -> CatchUp {
  claim identical(result.from, old from) and identical(result.steps, run_all(adjusted))
  claim result.accounts_for(other, own)
  claim if ends.is_empty() { result.overruled.is_empty() }
  claim every step in adjusted {
    if step is some(kept) { has_id(result.steps, kept.id) }
  }

  to_run = adjusted.filter_map(step => step)
  run_ids = Set.of(own.map(step => step.id) + to_run.map(step => step.id))
  var already_done = List<Text>(), overruled = List<Text>()
  for step in other {
    if run_ids.has(step.id) { continue }
    if ends.get(step.id) is some(end) and end.is_overruled {
      overruled.push(step.id)
    } else {
      already_done.push(step.id)
    }
  }

  CatchUp { from, steps: to_run, already_done, overruled }
}

fn CatchUp.result(self) -> Schema {
  @from.after(@steps) catch _ { panic("a catch-up list fits the schema that it's for") }
}

// Prepares to convert the installation's records.
pub fn CatchUp.converter(self) -> Converter fails BadStep { Converter(@from, @steps) }

Conflict is Shown {
  fn text(self) -> Text { "{@left} conflicts with {@right}: {@reason.explanation}" }
}

BadBranch is Shown {
  fn text(self) -> Text { "{@side.name} branch, {@cause}" }
}

// Whether each of the other branch's steps has been run, will be, or is listed as done or
// overruled.
pub spec fn CatchUp.accounts_for(self, other: [Step], own: [Step]) -> Bool {
  every step in other {
    has_id(own, step.id)
      or has_id(@steps, step.id)
      or @already_done.has(step.id)
      or @overruled.has(step.id)
  }
}

// Whether each of the other branch's steps that builds on its field has been run, or will be.
pub spec fn CatchUp.runs_each_builder(self, other: [Step], own: [Step]) -> Bool {
  every step in other {
    if builds_on_itself(step.action) { has_id(own, step.id) or has_id(@steps, step.id) }
  }
}

// Whether these are pairs of the two branches' steps, in order, with no pair there twice.
pub spec fn is_listing(found: [Conflict], left: [Step], right: [Step]) -> Bool {
  (every each in found { left.has(each.left) and right.has(each.right) })
    and every later in 0..found.size {
      every earlier in 0..later {
        spec a = found[earlier]
        spec b = found[later]
        position(left, a.left) < position(left, b.left)
          or (a.left == b.left and position(right, a.right) < position(right, b.right))
      }
    }
}

spec fn position(steps: [Step], step: Step) -> Int {
  steps.find_where(each => each.id == step.id) else -1
}
