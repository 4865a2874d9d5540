// A plain model of one record, which shares no code with the package. Each field has an identity
// that stays with it wherever it goes, and a value that depends on how it was computed.

import catchup { Action, Schema, Step, Type }
import json { Tree }
import random

// A node with no value is a group. The top of the record is the parent "".
pub data Node { id: Text, parent: Text, name: Text, type: Type = :json, value: Tree? = none }
pub data Model { nodes: List<Node> }

// What a step did, in identities.
pub data Effect {
  reads: List<Text> = [],
  members: List<Text> = [],  // All that's in the groups among those, which it reads too.
  writes: List<Text> = [],
  drops: List<Text> = [],
  drop_root: Text? = none,  // The one of those that the step named.
  moved: Text? = none,
  placed: (Text, Text)? = none,  // The parent and the name that it gave to something.
}

pub fn common() -> Model {
  Model {
    nodes: [
      Node { id: "A", parent: "", name: "a", type: :text, value: parsed(`"A"`) },
      Node { id: "B", parent: "", name: "ab", type: :int, value: parsed("9007199254740993") },
      Node { id: "G", parent: "", name: "g" },
      Node { id: "C", parent: "G", name: "a", type: :optional(:text), value: parsed("null") },
      Node { id: "K", parent: "G", name: "k" },
      Node { id: "D", parent: "K", name: "d", type: :list(:number), value: parsed("[1.50,2]") },
      Node { id: "H", parent: "", name: "h" },
      Node { id: "E", parent: "H", name: "e", type: :json, value: parsed(`{"z":true,"a":{}}`) },
    ],
  }
}

fn parsed(source: Str) -> Tree {
  json.parse(source).tree() catch e { panic("{e}") }
}

// Each type, with which of `samples` it holds. Each sample tells some two types apart.
const samples: List<Text> = [
  "null",
  "true",
  "-7",
  "1.50",
  `"0"`,
  `"9007199254740993"`,
  "[]",
  "[3]",
  "[1e400]",
  `{"b":1,"a":[]}`,
]

table Kind      | type: Type       | holds: Str {
  text          | :text            | "....xx...."
  json          | :json            | "xxxxxxxxxx"
  bool          | :bool            | ".x........"
  int           | :int             | "..x......."
  number        | :number          | "..xx......"
  optional_text | :optional(:text) | "x...xx...."
  optional_int  | :optional(:int)  | "x.x......."
  ints          | :list(:int)      | "......xx.."
  numbers       | :list(:number)   | "......xxx."
}

fn values_of(type: Type) -> List<Text> {
  kind = Kind.all.first_where(each => each.type == type) else panic("the model has no such type")
  samples.filter(sample => kind.holds[samples.find(sample) else panic("not a sample")] == 'x')
}

// A function whose name ends with a kind, as in "f int", returns one of those. Others return a text
// that spells out the call.
pub fn functions(name: Str, arguments: [Tree]) -> Tree? {
  call = "{name}({arguments.map(value => "{value.as_text() else "#{value.json()}"}").join(",")})"
  var hash = 0
  for byte in call.bytes { hash = (hash * 31 + byte) % 1_000_003 }
  match Kind.from_name(name.cut(' ').1 else "") else :text {
    :text | :json => json.from_text(call)
    :bool => :bool(hash % 2 == 0)
    :int => parsed("{hash}")
    :number => parsed("{hash}.50")
    :optional_text => if hash % 4 == 0 { :null } else { json.from_text(call) }
    :optional_int => if hash % 4 == 0 { :null } else { parsed("{hash}") }
    :ints => parsed("[{hash}]")
    :numbers => parsed("[0.5,{hash}]")
  }
}

fn Model.node(self, id: Str) -> read Node {
  @nodes.first_where(node => node.id == id) else panic("no such node")
}

fn Model.path_in(self, parent: Str, name: Str) -> Text {
  if parent == "" { name } else { "{@path(@node(parent))}.{name}" }
}

fn Model.path(self, node: Node) -> Text { @path_in(node.parent, node.name) }

fn Model.find(self, path: Str) -> Int? { @nodes.find_where(node => @path(node) == path) }

fn Model.is_under(self, id: Str, root: Str) -> Bool {
  id == root or (id != "" and @is_under(@node(id).parent, root))
}

// The parent and the name of a path at which something new can be put.
fn Model.free_place(self, path: Str) -> (Text, Text)? {
  if @find(path) is not none { return none }
  (group, last) = path.cut_last('.')
  name = last else return ("", path)
  parent = @nodes[try @find(group)]
  if parent.value is none { (parent.id, name) } else { none }
}

fn Model.value(self, node: Node) -> Tree { node.value else @record(node.id) }

pub fn Model.members(self, roots: [Text]) -> List<Text> {
  roots.flat_map(
    root => @nodes
      .filter(node => @is_under(node.parent, root))
      .sorted_by(node => @path(node))
      .map(node => node.id)
  )
}

// The value that a source gives a field of this type, and the fields that it reads.
fn Model.evaluate(self, source: catchup.Source, type: Type) -> (Tree, List<Text>)? {
  allowed = values_of(type)
  var values = List<Tree>(), ids = List<Text>()
  arguments: List<Text> = match source {
    :constant(value) => return if allowed.has(value.json()) { (value, []) } else { none }
    :field(path) => [path]
    :call(_, paths) => paths
  }

  for path in arguments {
    node = @nodes[try @find(path)]
    if source is :field(_) and not values_of(node.type).all(each => allowed.has(each)) {
      return none
    }

    if source is :field(_) and node.value is none { return none }
    values.push(@value(node))
    ids.push(node.id)
  }

  (if source is :call(name, _) { try functions(name, values) } else { values[0] }, ids)
}

// Runs a step, or returns none and changes nothing if it makes no sense here.
pub fn Model.run(edit self, step: Step) -> Effect? {
  match step.action {
    :add(path, type, source) => {
      (parent, name) = try @free_place(path)
      (value, reads) = try @evaluate(source, type)
      members = @members(reads)
      @nodes.push(Node { id: step.id, parent, name, type, value })
      Effect { reads, members, writes: [step.id], placed: (parent, name) }
    }
    :set(path, type, source) => {
      at = try @find(path)
      (value, reads) = try @evaluate(source, type)
      if @nodes[at].value is none { return none }
      @nodes[at].type = type
      @nodes[at].value = value
      Effect { reads, members: @members(reads), writes: [@nodes[at].id] }
    }
    :add_group(path) => {
      (parent, name) = try @free_place(path)
      @nodes.push(Node { id: step.id, parent, name })
      Effect { writes: [step.id], placed: (parent, name) }
    }
    :move(from, to) => {
      at = try @find(from)
      (parent, name) = try @free_place(to)
      if @is_under(parent, @nodes[at].id) { return none }
      @nodes[at].parent = parent
      @nodes[at].name = name
      Effect { moved: @nodes[at].id, placed: (parent, name) }
    }
    :drop(path) => {
      root = @nodes[try @find(path)].id
      drops = @nodes.map(node => node.id).filter(id => @is_under(id, root))
      @nodes.retain(node => not drops.has(node.id))
      Effect { drops, drop_root: root }
    }
  }
}

// Does again what a step did on its own branch, to the same fields, whatever they're called here.
// Names aren't checked, so two fields may share one for a while. A drop only takes its field out
// of any group, and the rest is left to `drop`.
pub fn Model.replay(edit self, step: Step, effect: Effect) {
  values = effect.reads.map(id => @value(@node(id)))
  if effect.drop_root is some(root) { @nodes[@position(root)].parent = "" }
  if step.action is :add(_, _, _) | :add_group(_) {
    @nodes.push(Node { id: step.id, parent: "", name: "" })
  }

  if effect.placed is some((parent, name)) {
    edit node = @nodes[@position(effect.moved else step.id)]
    node.parent = parent
    node.name = name
  }

  if step.action is :add(_, type, source) | :set(_, type, source) {
    edit node = @nodes[@position(effect.writes[0])]
    node.type = type
    node.value = match source {
      :constant(value) => value
      :field(_) => values[0]
      :call(name, _) => functions(name, values)
    }
  }
}

// A dropped group takes what it holds here, which needn't be what it held on its own branch.
pub fn Model.drop(edit self, root: Str) {
  gone = @nodes.map(node => node.id).filter(id => @is_under(id, root))
  @nodes.retain(node => not gone.has(node.id))
}

fn Model.position(self, id: Str) -> Size {
  @nodes.find_where(node => node.id == id) else panic("no such node")
}

pub fn Model.record(self, group: Str = "") -> Tree {
  var object = json.from_members([])
  for node in @nodes.filter(each => each.parent == group).sorted_by(each => each.name) {
    _ = object.put(node.name, if node.value is some(value) { value } else { @record(node.id) })
  }

  object
}

// The schema, in the form that a Schema is shown.
pub fn Model.description(self) -> Text {
  @nodes
    .sorted_by(node => @path(node))
    .map(node => if node.value is none {
      "{@path(node)}: group"
    } else {
      "{@path(node)}: {node.type}"
    })
    .join("\n")
}

pub fn common_schema() -> Schema {
  Schema([
    ("a", :text),
    ("ab", :int),
    ("g.a", :optional(:text)),
    ("g.k.d", :list(:number)),
    ("h.e", :json),
  ])
}

// An action on this model's own paths and a few new names. It may make no sense.
pub fn Model.random_action(self, edit rng: random.Rng) -> Action {
  var existing = @nodes.map(node => @path(node))
  rng.shuffle(edit existing)
  existing.extend(["a", "a", "a"])  // These are for when too little is left.

  groups = @nodes.filter(node => node.value is none).map(node => node.id) + [""]
  fresh = @path_in(groups[rng.below(groups.size)], ["a", "g", "n", "m"][rng.below(4)])

  // Half are text or JSON, whose values show exactly how they were computed.
  kind = Kind.all[rng.below(if rng.below(2) == 0 { 2 } else { Kind.all.size })]
  type = kind.type
  constants = if rng.below(4) == 0 { samples } else { values_of(type) }
  source: catchup.Source = match rng.below(4) {
    0 => :constant(parsed(constants[rng.below(constants.size)]))
    1 => :field(existing[1])
    2 => :call("f {kind.name}", [existing[0]])
    else => :call("g {kind.name}", [existing[1], existing[2]])
  }

  match rng.below(8) {
    0 => :add(fresh, type, source)
    1 | 2 => :set(existing[0], type, source)
    3 => :add_group(fresh)
    4 => :drop(existing[0])
    else => :move(existing[0], fresh)
  }
}
