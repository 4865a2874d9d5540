// The rulings that settle conflicts, and the reasons to refuse one.

import json { Json }
import ./pairs { Reason }

// Each names a conflict's two steps by id, whichever branch each is on.
pub type Ruling =
  | prefer(Text, over: Text)
  | keep_both(Text, Text, name: Text)  // What the second step puts there takes the new name.
  | recompute(Text, after: Text)

pub Ruling is Json

// Why a ruling is refused.
pub type Objection =
  | unfit(Reason)  // It can't settle the conflict that its steps have.
  | repeated_pair

pub data BadRuling { ruling: Ruling, objection: Objection }

// The step that the ruling leaves as it is, and the one that gives way.
pub fn Ruling.ids(self) -> (Str, Str) {
  match self {
    :prefer(a, b) | :keep_both(a, b, _) | :recompute(b, a) => (a, b)
  }
}

// An order that depends neither on the list that the ruling came in, nor on which branch is left.
pub fn Ruling.sort_key(self) -> (Text, Text, Text) {
  (a, b) = @ids()
  (min(a, b), max(a, b), json.encode(self))
}

// Each ruling is here twice, under its two ids in either order.
pub type Rulings { by_ids: Map<Text, Map<Text, Ruling>> = Map() }

pub fn Rulings.new(rulings: [Ruling]) -> Rulings fails BadRuling {
  var found = Rulings {}
  for ruling in rulings.sorted_by(each => each.sort_key()) {
    (a, b) = ruling.ids()
    if found.between(a, b) is not none { fail BadRuling { ruling, objection: :repeated_pair } }
    found.by_ids.get_or_insert(a, Map())[b] = ruling
    found.by_ids.get_or_insert(b, Map())[a] = ruling
  }

  found
}

pub fn empty() -> Rulings { Rulings {} }

pub fn Rulings.is_empty(self) -> Bool { @by_ids.is_empty() }

pub fn Rulings.names(self, id: Str) -> Bool { @by_ids.has(id) }

pub fn Rulings.between(self, id: Str, other_id: Str) -> read Ruling? {
  (try @by_ids.get(id)).get(other_id)
}

Ruling is Shown {
  fn text(self) -> Text {
    match self {
      :prefer(a, b) => "prefer {a} over {b}"
      :keep_both(a, b, name) => "keep both {a} and {b}, with the name \"{name}\" for {b}'s"
      :recompute(b, a) => "recompute {b} after {a}"
    }
  }
}

Objection is Shown {
  fn text(self) -> Text {
    match self {
      :unfit(reason) => "it doesn't fit their conflict, in which {reason.explanation}"
      :repeated_pair => "another ruling names the same two steps"
    }
  }
}

BadRuling is Shown {
  fn text(self) -> Text { "can't {@ruling}: {@objection}" }
}
