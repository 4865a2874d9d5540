// The rulings that settle conflicts, and the reasons to refuse one.

import json { Json }
import ./pairs { Reason }
import ./paths { Path }

// Each names a conflict's two steps by id, whichever branch each is on.
pub type Ruling =
  | prefer(Text, over: Text)
  | keep_both(Text, Text, name: Text)  // What the second step puts there takes the new name.
  | recompute(Text, after: Text)

pub Ruling is Json

// Why a ruling is refused.
pub type Objection =
  | unfit(Reason)     // It can't settle the conflict that its steps have.
  | wrong_type(Path)  // This field can't hold what it would be copied from.
  | lost(Path)        // It needs data that some installations no longer have.
  | empty_name
  | taken_name(Path)
  | taken_id(Text)  // It needs this id for a step of its own.
  | repeated_pair

pub data BadRuling { ruling: Ruling, objection: Objection }

// `distance` is the sum of the two steps' positions. Only a nearer refusal can lead to this one.
pub data Refusal { distance: Int, bad: BadRuling }

pub fn Refusal.new(
  left: Size,
  right: Size,
  take ruling: Ruling,
  take objection: Objection,
) -> Refusal {
  Refusal { distance: left + right, bad: BadRuling { ruling, objection } }
}

// The step that the ruling leaves as it is, and the one that gives way.
internal fn Ruling.ids(self) -> (Str, Str) {
  match self {
    :prefer(a, b) | :keep_both(a, b, _) | :recompute(b, a) => (a, b)
  }
}

// What a step that a ruling makes does to another step's work. A field is lifted out of its
// group to be redone, and then returned.
internal type Task = undone | renamed | redone | lifted | returned

// The id of such a step, as in "b1/undone-for/a1". The last part has no slash, so no two are alike.
internal fn Ruling.id_for(self, task: Task, subject: Str) -> Text {
  "{subject}/{task.name}-for/{@ids().0.percent_encode()}"
}

// The parts of such an id. `made_for` is the id of the step that stood in the ruling.
internal data MadeId { subject: Str, task: Task, made_for: Text }

// This is none unless the id could be from `id_for`.
internal fn MadeId.parse(id: Str) -> MadeId? {
  (front, encoded) = id.cut_last('/')
  (subject, label) = front.cut_last('/')
  task = try Task.from_name(try (try label).strip_suffix("-for"))
  MadeId { subject, task, made_for: try (try encoded).percent_decode() }
}

// Puts rulings in the order of their ids, whatever order they came in.
pub fn sorted(rulings: [Ruling]) -> List<Ruling> {
  rulings.sorted_by(ruling => {
    (a, b) = ruling.ids()
    (min(a, b), max(a, b), json.encode(ruling))
  })
}

// Each ruling is here twice, under its two ids in either order.
pub type Rulings { by_ids: Map<Text, Map<Text, Ruling>> = Map() }
  claim is_symmetric(@by_ids)

pub fn Rulings.new(rulings: [Ruling]) -> Rulings fails BadRuling {
  claim if succeeds { result.is_empty() == rulings.is_empty() }
  claim every id: Text {
    if succeeds and result.names(id) { is_named(id, rulings) }
  }

  var by_ids = Map<Text, Map<Text, Ruling>>()
  for ruling in sorted(rulings) {
    invariant is_symmetric(by_ids)

    (a, b) = ruling.ids()
    if by_ids.get(a) is some(others) and others.has(b) {
      fail BadRuling { ruling, objection: :repeated_pair }
    }

    by_ids.get_or_insert(a, Map())[b] = ruling
    by_ids.get_or_insert(b, Map())[a] = ruling
  }

  Rulings { by_ids }
}

pub fn empty() -> Rulings { Rulings {} }

pub fn Rulings.is_empty(self) -> Bool { @by_ids.is_empty() }

pub fn Rulings.names(self, id: Str) -> Bool { @by_ids.has(id) }

// The rulings that name this id, by the other id that each names.
pub fn Rulings.on(self, id: Str) -> read Map<Text, Ruling>? { @by_ids.get(id) }

// Whether any ruling that names this id passes the test.
pub fn Rulings.any_on(self, id: Str, passes: fn(Ruling) -> Bool) -> Bool {
  @by_ids.get(id) is some(others) and others.any((_, ruling) => passes(ruling))
}

pub fn Rulings.between(self, id: Str, other_id: Str) -> read Ruling? {
  (try @by_ids.get(id)).get(other_id)
}

// The ruling that makes steps with this id, if it's one of these.
pub fn Rulings.that_made(self, id: Str) -> read Ruling? {
  claim if @is_empty() { result is none }

  MadeId { subject, made_for, .. } = try MadeId.parse(id)

  // The ruling names the subject, or else the step that an earlier ruling made the subject for.
  ruling =
    @between(made_for, subject) else try @between(made_for, (try MadeId.parse(subject)).made_for)
  if ruling.ids().0 == made_for { ruling } else { none }
}

// Whether a ruling names this id, or makes a step with it.
pub fn Rulings.bears_on(self, id: Str) -> Bool { @names(id) or @that_made(id) is not none }

Ruling is Shown {
  fn text(self) -> Text {
    match self {
      :prefer(a, b) => "prefer {a} over {b}"
      :keep_both(a, b, name) => "keep both {a} and {b}, with the name \"{name}\" for {b}'s"
      :recompute(b, a) => "recompute {b} after {a}"
    }
  }
}

Objection is Shown {
  fn text(self) -> Text {
    match self {
      :unfit(reason) => "it doesn't fit their conflict, in which {reason.explanation}"
      :wrong_type(path) => "the new value wouldn't fit the type of {path}"
      :lost(path) => "it needs the data that was in {path}, which some installations have lost"
      :empty_name => "the new name is empty"
      :taken_name(path) => "the new name is taken, since {path} exists"
      :taken_id(id) => "it needs the id {id}, which another step has"
      :repeated_pair => "another ruling names the same two steps"
    }
  }
}

BadRuling is Shown {
  fn text(self) -> Text { "can't {@ruling}: {@objection}" }
}

pub spec fn is_named(id: [u8], rulings: [Ruling]) -> Bool {
  any ruling in rulings { ruling.ids().0 == id or ruling.ids().1 == id }
}

spec fn is_symmetric(by_ids: Map<Text, Map<Text, Ruling>>) -> Bool {
  every _, others in by_ids {
    every other, _ in others { by_ids.has(other) }
  }
}
