// A plain model of one record, which shares no code with the package. Each field has an identity
// that stays with it wherever it goes, and a value that spells out how it was computed.

import catchup { Action, Schema, Step, Type }
import json { Tree }
import random

// A node with no value is a group. The top of the record is the parent "".
pub data Node { id: Text, parent: Text, name: Text, type: Type = :json, value: Text? = none }
pub data Model { nodes: List<Node> }

// What a step did, in identities.
pub data Effect {
  reads: List<Text> = [],
  writes: List<Text> = [],
  drops: List<Text> = [],
  moved: Text? = none,
  placed: (Text, Text)? = none,  // The parent and the name that it gave to something.
}

pub fn common() -> Model {
  Model {
    nodes: [
      Node { id: "A", parent: "", name: "a", type: :text, value: "A" },
      Node { id: "B", parent: "", name: "ab", type: :text, value: "B" },
      Node { id: "G", parent: "", name: "g" },
      Node { id: "C", parent: "G", name: "a", type: :text, value: "C" },
      Node { id: "K", parent: "G", name: "k" },
      Node { id: "D", parent: "K", name: "d", type: :text, value: "D" },
      Node { id: "H", parent: "", name: "h" },
      Node { id: "E", parent: "H", name: "e", type: :text, value: "E" },
    ],
  }
}

pub fn functions(name: Str, arguments: [Tree]) -> Tree? {
  json.from_text("{name}({arguments.map(value => "{value.as_text() else "?"}").join(",")})")
}

fn Model.node(self, id: Str) -> read Node {
  @nodes.first_where(node => node.id == id) else panic("no such node")
}

fn Model.path_in(self, parent: Str, name: Str) -> Text {
  if parent == "" { name } else { "{@path(@node(parent))}.{name}" }
}

fn Model.path(self, node: Node) -> Text { @path_in(node.parent, node.name) }

fn Model.find(self, path: Str) -> Int? { @nodes.find_where(node => @path(node) == path) }

fn Model.is_under(self, id: Str, root: Str) -> Bool {
  id == root or (id != "" and @is_under(@node(id).parent, root))
}

// The parent and the name of a path at which something new can be put.
fn Model.free_place(self, path: Str) -> (Text, Text)? {
  if @find(path) is not none { return none }
  (group, last) = path.cut_last('.')
  name = last else return ("", path)
  parent = @nodes[try @find(group)]
  if parent.value is none { (parent.id, name) } else { none }
}

// The value that a source gives, and the fields that it reads.
fn Model.evaluate(self, source: catchup.Source) -> (Text, List<Text>)? {
  var values = List<Text>(), ids = List<Text>()
  arguments: List<Text> = match source {
    :constant(value) => return (try value.as_text(), [])
    :field(path) => [path]
    :call(_, paths) => paths
  }

  for path in arguments {
    node = @nodes[try @find(path)]
    values.push(try node.value)
    ids.push(node.id)
  }

  (if source is :call(name, _) { "{name}({values.join(",")})" } else { values[0] }, ids)
}

// Runs a step, or returns none and changes nothing if it makes no sense here.
pub fn Model.run(edit self, step: Step) -> Effect? {
  match step.action {
    :add(path, type, source) => {
      (parent, name) = try @free_place(path)
      (value, reads) = try @evaluate(source)
      @nodes.push(Node { id: step.id, parent, name, type, value })
      Effect { reads, writes: [step.id], placed: (parent, name) }
    }
    :set(path, type, source) => {
      at = try @find(path)
      (value, reads) = try @evaluate(source)
      if @nodes[at].value is none { return none }
      @nodes[at].type = type
      @nodes[at].value = value
      Effect { reads, writes: [@nodes[at].id] }
    }
    :add_group(path) => {
      (parent, name) = try @free_place(path)
      @nodes.push(Node { id: step.id, parent, name })
      Effect { writes: [step.id], placed: (parent, name) }
    }
    :move(from, to) => {
      at = try @find(from)
      (parent, name) = try @free_place(to)
      if @is_under(parent, @nodes[at].id) { return none }
      @nodes[at].parent = parent
      @nodes[at].name = name
      Effect { moved: @nodes[at].id, placed: (parent, name) }
    }
    :drop(path) => {
      root = @nodes[try @find(path)].id
      drops = @nodes.map(node => node.id).filter(id => @is_under(id, root))
      @nodes.retain(node => not drops.has(node.id))
      Effect { drops }
    }
  }
}

pub fn Model.record(self, group: Str = "") -> Tree {
  var object = json.from_members([])
  for node in @nodes.filter(each => each.parent == group).sorted_by(each => each.name) {
    _ = object.put(
      node.name,
      if node.value is some(value) { json.from_text(value) } else { @record(node.id) },
    )
  }

  object
}

// The schema, in the form that a Schema is shown.
pub fn Model.description(self) -> Text {
  @nodes
    .sorted_by(node => @path(node))
    .map(node => if node.value is none {
      "{@path(node)}: group"
    } else {
      "{@path(node)}: {node.type}"
    })
    .join("\n")
}

pub fn common_schema() -> Schema {
  Schema([("a", :text), ("ab", :text), ("g.a", :text), ("g.k.d", :text), ("h.e", :text)])
}

// An action on this model's own paths and a few new names. It may make no sense.
pub fn Model.random_action(self, edit rng: random.Rng) -> Action {
  var existing = @nodes.map(node => @path(node))
  rng.shuffle(edit existing)
  existing.extend(["a", "a", "a"])  // These are for when too little is left.

  groups = @nodes.filter(node => node.value is none).map(node => node.id) + [""]
  fresh = @path_in(groups[rng.below(groups.size)], ["a", "g", "n", "m"][rng.below(4)])
  source: catchup.Source = match rng.below(4) {
    0 => :constant(json.from_text("{rng.below(2)}"))
    1 => :field(existing[1])
    2 => :call("f", [existing[0]])
    else => :call("g", [existing[1], existing[2]])
  }

  type: Type = if source is :field(_) or rng.below(2) == 0 { :json } else { :text }
  match rng.below(8) {
    0 => :add(fresh, type, source)
    1 | 2 => :set(existing[0], type, source)
    3 => :add_group(fresh)
    4 => :drop(existing[0])
    else => :move(existing[0], fresh)
  }
}
